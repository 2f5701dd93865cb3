// Counts the spots of a letter or art that the other lines of its scene hide.
import ./figures { Area, Shift, Stamp }
import ./palette { Color }
import ./picture { Layer }
import ./stand { Extent, Spot }

// How many of a layer's spots are hidden where it finally stands, and how many as it was written.
pub data Hidden { layer: Size, now: Int, was: Int }

const unmoved = Shift { columns: 0, rows: 0 }

// The letters and art that fitting has hidden more of, in the order in which they're drawn.
pub fn by_fitting(layers: [Layer], grid: Extent) -> List<Hidden> {
  var found = List<Hidden>()
  if layers.all(drawn => drawn.moved == unmoved) { return found }
  by_row = List.filled_by(grid.height, y => layers_in_row(layers, y))
  for layer, drawn in layers {
    :stamp(fitted) = drawn.shape else continue
    if drawn.moved == unmoved { continue }
    now = count_hidden(fitted, unmoved, layer, layers, by_row, grid)
    if now == 0 { continue }
    was = count_hidden(fitted, drawn.moved, layer, layers, by_row, grid)
    if now > was { found.push(Hidden { layer, now, was }) }
  }

  found
}

// The positions of the layers that may draw in a row. A scene can have thousands of others.
fn layers_in_row(layers: [Layer], y: Int) -> List<Size> {
  var positions = List<Size>()
  for at, drawn in layers {
    if drawn.shape.spans_row(y) { positions.push(at) }
  }

  positions
}

// How many spots of a layer's stamp would be hidden if a move were `undone`. Only the part that's
// on the stand is visited, since the scale can be huge.
fn count_hidden(
  stamp: Stamp,
  undone: Shift,
  layer: Size,
  layers: [Layer],
  by_row: [List<Size>],
  grid: Extent,
) -> Int {
  Area { corner, extent } = stamp.bounds()
  (left, top) = (corner.x - undone.columns, corner.y - undone.rows)
  var count = 0
  for y in max(top, 0)..min(top + extent.height, grid.height) {
    for x in max(left, 0)..min(left + extent.width, grid.width) {
      spot = Spot { x, y }
      if stamp.color_at(undone.apply(spot)) is some(color)
          and is_hidden(spot, color, layer, layers, by_row[y]) {
        count += 1
      }
    }
  }

  count
}

// The other letters of the layer's own line play no part.
fn is_hidden(spot: Spot, color: Color, layer: Size, layers: [Layer], in_row: [Size]) -> Bool {
  line = layers[layer].line
  top = in_row.last_where(at => layers[at].line != line and layers[at].shape.covers(spot))
    else return false
  top > layer or layers[top].shape.color_at(spot) == color
}
