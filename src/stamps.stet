// A stamp is a letter or a piece of art: a grid of pixels, at a place and a scale.
import ./areas { Area, Point }
import ./moves { Reach }
import ./palette { Color }
import ./script { Count, Line }
import ./stand { Extent, Spot }

// The letters of a line have the same `word` if there's no space between them.
pub type Origin = art | text(letter: Char, word: Int)

// Each pixel covers `scale` seats of `scale` rows, and one that's none is transparent. `name` is
// what a warning calls the stamp.
pub data Stamp {
  name: Text,
  origin: Origin,
  corner: Spot,
  scale: Count,
  pixels: List<List<Color?>>,
}

// What a line of `text` or `art` draws, where art counts as one letter. It has a `reach` if it ends
// with `fit`.
pub data Letters { stamps: List<Stamp>, reach: Reach? }

// The color that it draws at a point, if any.
pub spec fn Stamp.pixel_at(self, x: Int, y: Int) -> Color? {
  row = try @pixels.get((y - @corner.y).floor_div(@scale))
  try row.get((x - @corner.x).floor_div(@scale))
}

// How many of its pixels aren't transparent.
pub spec fn Stamp.ink(self) -> Int { @pixels.sum(row => row.count(pixel => pixel is not none)) }

// There's a square for each of those pixels, and each spot that it draws is in just one.
pub spec fn Stamp.is_made_of(self, blocks: [Area]) -> Bool {
  blocks.size == @ink()
    and (every block in blocks {
      block.extent.width == @scale and block.extent.height == @scale
    })
    and every p: Point {
      blocks.count(block => block.covers(p.x, p.y)) == Int(@pixel_at(p.x, p.y) is not none)
    }
}

pub fn Stamp.color_at(self, spot: Spot) -> Color? {
  claim result == @pixel_at(spot.x, spot.y)

  row = try @pixels.get((spot.y - @corner.y).floor_div(@scale))
  try row.get((spot.x - @corner.x).floor_div(@scale))
}

// A rectangle that has all of its pixels.
pub fn Stamp.bounds(self) -> Area {
  claim every p: Point {
    if @pixel_at(p.x, p.y) is not none { result.covers(p.x, p.y) }
  }

  width = @pixels.map(row => row.size).max() else 0
  Area { corner: @corner, extent: Extent { width: width * @scale, height: @pixels.size * @scale } }
}

// Whether every pixel that isn't transparent is within the grid.
pub fn Stamp.fits(self, grid: Extent) -> Bool {
  // If it's said to fit, then nothing that it draws is cut off.
  claim every spot: Spot {
    if result and @pixel_at(spot.x, spot.y) is not none { grid.has(spot) }
  }

  extent = Extent { width: @scale, height: @scale }
  for y, row in @pixels {
    for x, pixel in row {
      corner = Spot { x: @corner.x + x * @scale, y: @corner.y + y * @scale }
      area = Area { corner, extent }
      if pixel is not none and not area.fits(grid) { return false }
    }
  }

  true
}

// The square that each pixel covers, for those that aren't transparent.
pub fn Stamp.blocks(self) -> List<Area> {
  claim @is_made_of(result)

  var blocks = List<Area>()
  extent = Extent { width: @scale, height: @scale }
  for y, row in @pixels {
    invariant every block in blocks { block.extent == extent }
    invariant blocks.size == @pixels[..y].sum(done => done.count(pixel => pixel is not none))

    for x, pixel in row {
      invariant blocks.size
        == @pixels[..y].sum(done => done.count(each => each is not none))
          + row[..x].count(each => each is not none)
      invariant every p: Point {
        blocks.count(block => block.covers(p.x, p.y)) == Int(
          @pixel_at(p.x, p.y) is not none
            and ((p.y - @corner.y).floor_div(@scale), (p.x - @corner.x).floor_div(@scale)) < (y, x)
        )
      }

      corner = Spot { x: @corner.x + x * @scale, y: @corner.y + y * @scale }

      // The square has just the spots that this pixel stands for.
      prove every p: Point {
        Area { corner, extent }.covers(p.x, p.y)
          == ((p.y - @corner.y).floor_div(@scale) == y and (p.x - @corner.x).floor_div(@scale) == x)
      }

      if pixel is not none { blocks.push(Area { corner, extent }) }
    }
  }

  blocks
}

pub fn read_scale(edit line: Line) -> Count {
  if line.accept("scale") { line.count("a scale") } else { 1 }
}
