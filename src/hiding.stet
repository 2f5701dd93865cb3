// Counts the spots of a letter or art that the other lines of its scene hide.
part hiding_proofs

import ./areas { Area, Point }
import ./moves { Shift, unmoved }
import ./palette { Color }
import ./picture { Layer, Picture }
import ./stamps { Stamp }
import ./stand { Extent, Spot }

// How many of a layer's spots are hidden where it finally stands, and how many as it was written.
pub data Hidden { layer: Size, now: Int, was: Int }

// A letter or art as it finally stands, with how far it was moved. It's at position `layer` among
// its scene's `layers`.
data StampInScene { stamp: read Stamp, moved: Shift, layer: Size, layers: [Layer] }

// Where a stamp is taken to be. The scene's other layers are always where they finally stand.
type Stage = as_written | fitted

// The letters and art that fitting has hidden more of, in the order in which they're drawn.
pub fn by_fitting(layers: [Layer], grid: Extent) -> List<Hidden> {
  claim every layer, drawn in layers {
    if drawn.shape is :stamp(stamp) {
      letter = StampInScene { stamp, moved: drawn.moved, layer, layers }
      (now, was) = (letter.hidden_spots(:fitted, grid), letter.hidden_spots(:as_written, grid))
      if now > was {
        any each in result { each.layer == layer and each.now == now and each.was == was }
      }
    }
  }

  var found = List<Hidden>()
  if layers.all(drawn => drawn.moved == unmoved) { return found }
  by_row = List.filled_by(grid.height, y => layers_in_row(layers, y))
  for layer, drawn in layers {
    :stamp(stamp) = drawn.shape else continue
    if drawn.moved == unmoved { continue }
    letter = StampInScene { stamp, moved: drawn.moved, layer, layers }
    now = letter.count_hidden(:fitted, by_row, grid)
    if now == 0 { continue }
    was = letter.count_hidden(:as_written, by_row, grid)
    if now > was { found.push(Hidden { layer, now, was }) }
  }

  found
}

// The positions of the layers that may draw in a row. A scene can have thousands of others.
fn layers_in_row(layers: [Layer], y: Int) -> List<Size> {
  claim is_index(result, layers, y)

  var positions = List<Size>()
  for at, drawn in layers {
    if drawn.shape.spans_row(y) { positions.push(at) }
  }

  positions
}

// Only the part that's on the stand is visited, since the scale can be huge.
fn StampInScene.count_hidden(self, stage: Stage, by_row: [List<Size>], grid: Extent) -> Int {
  proved require @layer < @layers.size and by_row.size == max(grid.height, 0)
  proved require every y, in_row in by_row { is_index(in_row, @layers, y) }
  claim result == @hidden_spots(stage, grid)

  // The move that the stamp still has to make, from this stage to where it finally stands.
  to_go = if stage is :as_written { @moved } else { unmoved }
  Area { corner, extent } = @stamp.bounds()
  (left, top) = (corner.x - to_go.columns, corner.y - to_go.rows)

  // So the spots that aren't visited add nothing.
  prove every p: Point {
    if @is_hidden_at(stage, p.x, p.y) {
      left <= p.x < left + extent.width and top <= p.y < top + extent.height
    }
  } by {
    q = Point { x: p.x + to_go.columns, y: p.y + to_go.rows }
    prove @stamp.pixel_at(q.x, q.y) is not none
  }

  var count = 0
  for y in max(top, 0)..min(top + extent.height, grid.height) {
    invariant count == range_list(0, y).sum(done => @hidden_in_row(stage, done, grid.width))

    spec above = count
    for x in max(left, 0)..min(left + extent.width, grid.width) {
      invariant count == above + @hidden_in_row(stage, y, x)

      spot = Spot { x, y }
      if @stamp.color_at(to_go.apply(spot)) is some(color) and @is_hidden(spot, color, by_row[y]) {
        count += 1
      }
    }

    spec end = max(max(left, 0), min(left + extent.width, grid.width))
    prove @hidden_in_row(stage, y, end) == @hidden_in_row(stage, y, grid.width) by {
      if end <= grid.width {
        same_in_row(self, stage, y, end, grid.width)
      } else {
        same_in_row(self, stage, y, 0, end)
        same_in_row(self, stage, y, 0, grid.width)
      }
    }
  }

  prove every y in 0..grid.height {
    if not (top <= y < top + extent.height) { @hidden_in_row(stage, y, grid.width) == 0 }
  }

  count
}

// The other letters of the stamp's own line play no part.
fn StampInScene.is_hidden(self, spot: Spot, color: Color, in_row: [Size]) -> Bool {
  proved require @layer < @layers.size and is_index(in_row, @layers, spot.y)
  claim result == hides(@layers, @layer, spot, color)

  line = @layers[@layer].line
  top = in_row.last_where(at => @layers[at].line != line and @layers[at].shape.covers(spot))
    else return false
  top > @layer or @layers[top].shape.color_at(spot) == color
}
