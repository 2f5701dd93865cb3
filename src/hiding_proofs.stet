// What it means for a spot to be hidden, counted over the whole stand with no shortcuts.
part of hiding

// `returns _` leaves out a lookup that overflows, since what's counted has to have a value
// anywhere.
spec fn other_line_draws(layers: [Layer], at: Int, line: Int, spot: Spot) -> Bool {
  layers.get(at) is some(other)
    and other.line != line
    and other.shape.covers(spot) returns _
    and other.shape.covers(spot)
}

// A later line draws at the spot, or the earlier lines already give it this color.
spec fn hides(layers: [Layer], layer: Int, spot: Spot, color: Color) -> Bool {
  opaque
  own = layers.get(layer) else return false
  (any later in layer + 1..layers.size { other_line_draws(layers, later, own.line, spot) })
    or any earlier in 0..layer {
      other_line_draws(layers, earlier, own.line, spot)
        and layers[earlier].shape.color_at(spot) returns _
        and layers[earlier].shape.color_at(spot) == color
        and every at in earlier + 1..layer { not other_line_draws(layers, at, own.line, spot) }
    }
}

spec fn is_hidden_at(
  x: Int,
  y: Int,
  stamp: Stamp,
  undone: Shift,
  layer: Int,
  layers: [Layer],
) -> Bool {
  0 <= x <= Int.max_value()
    and 0 <= y <= Int.max_value()
    and stamp.pixel_at(x + undone.columns, y + undone.rows) is some(color)
    and hides(layers, layer, Spot { x, y }, color)
}

spec fn hidden_in_row(
  y: Int,
  width: Int,
  stamp: Stamp,
  undone: Shift,
  layer: Int,
  layers: [Layer],
) -> Int {
  range_list(0, width).count(x => is_hidden_at(x, y, stamp, undone, layer, layers))
}

spec fn hidden_spots(
  stamp: Stamp,
  undone: Shift,
  layer: Int,
  layers: [Layer],
  grid: Extent,
) -> Int {
  range_list(0, grid.height).sum(y => hidden_in_row(y, grid.width, stamp, undone, layer, layers))
}

// The layer is a letter or art that has more hidden spots than it had as written.
pub spec fn is_hidden_more(layers: [Layer], layer: Int, grid: Extent) -> Bool {
  layers.get(layer) is some(drawn)
    and drawn.shape is :stamp(stamp)
    and hidden_spots(stamp, unmoved, layer, layers, grid)
      > hidden_spots(stamp, drawn.moved, layer, layers, grid)
}

// In order, and with every layer that spans the row.
spec fn is_index(in_row: [Size], layers: [Layer], y: Int) -> Bool {
  (every j in 0..in_row.size {
    in_row[j] < layers.size and every i in 0..j { in_row[i] < in_row[j] }
  })
    and every at, drawn in layers {
      if drawn.shape.spans_row(y) { in_row.has(at) }
    }
}

// A row's count doesn't change over a stretch that has no hidden spot.
proof fn same_in_row(
  y: Int,
  a: Int,
  b: Int,
  stamp: Stamp,
  undone: Shift,
  layer: Int,
  layers: [Layer],
) {
  require every x in min(a, b)..max(a, b) { not is_hidden_at(x, y, stamp, undone, layer, layers) }
  claim hidden_in_row(y, a, stamp, undone, layer, layers)
    == hidden_in_row(y, b, stamp, undone, layer, layers)
  decreases max(a, b) - min(a, b)

  if a != b {
    same_in_row(y, min(a, b), max(a, b) - 1, stamp, undone, layer, layers)
  }
}
