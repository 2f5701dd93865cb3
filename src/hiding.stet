// Counts the spots of a letter or art that the other lines of its scene hide.
import ./figures { Area, Shift, Stamp }
import ./picture { Picture }
import ./stand { Extent, Spot }

// How many spots are hidden where a letter or art finally stands, and how many as it was written.
pub data Hidden { now: Int, was: Int }

// Returns none unless fitting has hidden more of this layer.
pub fn by_fitting(drawing: Picture, layer: Size, grid: Extent) -> Hidden? {
  moved = drawing.layers[layer].moved
  :stamp(fitted) = drawing.layers[layer].shape else return none
  if moved == Shift { columns: 0, rows: 0 } { return none }
  now = count_hidden(fitted, drawing, layer, grid)
  if now == 0 { return none }
  corner = Spot { x: fitted.corner.x - moved.columns, y: fitted.corner.y - moved.rows }
  was = count_hidden(Stamp { ..fitted, corner }, drawing, layer, grid)
  if now > was { Hidden { now, was } } else { none }
}

// How many of the stamp's spots would be hidden if it were that layer. Only the part that's on the
// stand is visited, since the scale can be huge.
fn count_hidden(stamp: Stamp, drawing: Picture, layer: Size, grid: Extent) -> Int {
  Area { corner, extent } = stamp.bounds()
  var count = 0
  for y in max(corner.y, 0)..min(corner.y + extent.height, grid.height) {
    for x in max(corner.x, 0)..min(corner.x + extent.width, grid.width) {
      spot = Spot { x, y }
      if stamp.color_at(spot) is some(color) and drawing.hides(layer, spot, color) { count += 1 }
    }
  }

  count
}
