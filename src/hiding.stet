// Counts the spots of a letter or art that the other lines of its scene hide.
part hiding_proofs

import ./figures { Area, Point, Stamp }
import ./moves { Shift, unmoved }
import ./palette { Color }
import ./picture { Layer }
import ./stand { Extent, Spot }

// How many of a layer's spots are hidden where it finally stands, and how many as it was written.
pub data Hidden { layer: Size, now: Int, was: Int }

// The letters and art that fitting has hidden more of, in the order in which they're drawn.
pub fn by_fitting(layers: [Layer], grid: Extent) -> List<Hidden> {
  claim every layer, drawn in layers {
    if drawn.shape is :stamp(stamp) {
      now = hidden_spots(stamp, unmoved, layer, layers, grid)
      was = hidden_spots(stamp, drawn.moved, layer, layers, grid)
      if now > was {
        any each in result { each.layer == layer and each.now == now and each.was == was }
      }
    }
  }

  var found = List<Hidden>()
  if layers.all(drawn => drawn.moved == unmoved) { return found }
  by_row = List.filled_by(grid.height, y => layers_in_row(layers, y))
  for layer, drawn in layers {
    :stamp(fitted) = drawn.shape else continue
    if drawn.moved == unmoved { continue }
    now = count_hidden(fitted, unmoved, layer, layers, by_row, grid)
    if now == 0 { continue }
    was = count_hidden(fitted, drawn.moved, layer, layers, by_row, grid)
    if now > was { found.push(Hidden { layer, now, was }) }
  }

  found
}

// The positions of the layers that may draw in a row. A scene can have thousands of others.
fn layers_in_row(layers: [Layer], y: Int) -> List<Size> {
  claim is_index(result, layers, y)

  var positions = List<Size>()
  for at, drawn in layers {
    if drawn.shape.spans_row(y) { positions.push(at) }
  }

  positions
}

// How many spots of a layer's stamp would be hidden if a move were `undone`. Only the part that's
// on the stand is visited, since the scale can be huge.
fn count_hidden(
  stamp: Stamp,
  undone: Shift,
  layer: Size,
  layers: [Layer],
  by_row: [List<Size>],
  grid: Extent,
) -> Int {
  proved require layer < layers.size and by_row.size == max(grid.height, 0)
  proved require every y, in_row in by_row { is_index(in_row, layers, y) }
  claim result == hidden_spots(stamp, undone, layer, layers, grid)

  Area { corner, extent } = stamp.bounds()
  (left, top) = (corner.x - undone.columns, corner.y - undone.rows)

  // So the spots that aren't visited add nothing.
  prove every p: Point {
    if is_hidden_at(p.x, p.y, stamp, undone, layer, layers) {
      left <= p.x < left + extent.width and top <= p.y < top + extent.height
    }
  } by {
    q = Point { x: p.x + undone.columns, y: p.y + undone.rows }
    prove stamp.draws_at(q.x, q.y)
  }

  var count = 0
  for y in max(top, 0)..min(top + extent.height, grid.height) {
    invariant count
      == range_list(0, y).sum(done => hidden_in_row(done, grid.width, stamp, undone, layer, layers))

    spec above = count
    for x in max(left, 0)..min(left + extent.width, grid.width) {
      invariant count == above + hidden_in_row(y, x, stamp, undone, layer, layers)

      spot = Spot { x, y }
      if stamp.color_at(undone.apply(spot)) is some(color)
          and is_hidden(spot, color, layer, layers, by_row[y]) {
        count += 1
      }
    }

    spec end = max(max(left, 0), min(left + extent.width, grid.width))
    prove hidden_in_row(y, end, stamp, undone, layer, layers)
        == hidden_in_row(y, grid.width, stamp, undone, layer, layers) by {
      if end <= grid.width {
        same_in_row(y, end, grid.width, stamp, undone, layer, layers)
      } else {
        same_in_row(y, 0, end, stamp, undone, layer, layers)
        same_in_row(y, 0, grid.width, stamp, undone, layer, layers)
      }
    }
  }

  prove every y in 0..grid.height {
    if not (top <= y < top + extent.height) {
      hidden_in_row(y, grid.width, stamp, undone, layer, layers) == 0
    }
  }

  count
}

// The other letters of the layer's own line play no part.
fn is_hidden(spot: Spot, color: Color, layer: Size, layers: [Layer], in_row: [Size]) -> Bool {
  proved require layer < layers.size and is_index(in_row, layers, spot.y)
  claim result == hides(layers, layer, spot, color)

  line = layers[layer].line
  top = in_row.last_where(at => layers[at].line != line and layers[at].shape.covers(spot))
    else return false
  top > layer or layers[top].shape.color_at(spot) == color
}
