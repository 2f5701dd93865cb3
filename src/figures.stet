// The three plain figures: boxes, ovals and diamonds.
import ./areas { Area }
import ./palette { Color, Palette }
import ./positions
import ./script { Line }
import ./stand { Extent, Spot }

pub type Outline = box | oval | diamond
pub data Figure { outline: Outline, area: Area, paint: Color? }

// Whether the middle of the spot is within the outline.
pub fn Figure.covers(self, spot: Spot) -> Bool {
  if not @area.has(spot) { return false }

  // Both offsets from the center are scaled so that the area's edges are at `radius`.
  Extent { width, height } = @area.extent
  across = i128((2 * (spot.x - @area.corner.x) + 1 - width).abs() * height)
  down = i128((2 * (spot.y - @area.corner.y) + 1 - height).abs() * width)
  radius = i128(width * height)
  match @outline {
    :box => true
    :oval => across * across + down * down <= radius * radius
    :diamond => across + down <= radius
  }
}

// Reads the rest of a line such as `oval 20 12 azul at 5 3`.
pub fn read_figure(edit line: Line, outline: Outline, colors: Palette, grid: Extent) -> Figure {
  extent = Extent { width: line.count("a width"), height: line.count("a height") }
  paint = colors.read_paint(edit line)
  corner = positions.read_position(edit line).corner_for(extent, grid)
  Figure { outline, area: Area { corner, extent }, paint }
}
