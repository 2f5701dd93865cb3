// What it means for a spot to be hidden, counted over the whole stand with no shortcuts.
part of hiding

// `returns _` leaves out a lookup that overflows, since what's counted has to have a value
// anywhere.
spec fn other_line_draws(layers: [Layer], at: Int, line: Int, spot: Spot) -> Bool {
  layers.get(at) is some(other)
    and other.line != line
    and other.shape.covers(spot) returns _
    and other.shape.covers(spot)
}

// A later line draws at the spot, or the earlier lines already give it this color.
spec fn hides(layers: [Layer], layer: Int, spot: Spot, color: Color) -> Bool {
  opaque
  own = layers.get(layer) else return false
  (any later in layer + 1..layers.size { other_line_draws(layers, later, own.line, spot) })
    or any earlier in 0..layer {
      other_line_draws(layers, earlier, own.line, spot)
        and layers[earlier].shape.color_at(spot) returns _
        and layers[earlier].shape.color_at(spot) == color
        and every at in earlier + 1..layer { not other_line_draws(layers, at, own.line, spot) }
    }
}

spec fn StampInScene.pixel_at(self, stage: Stage, x: Int, y: Int) -> Color? {
  match stage {
    :as_written => @stamp.pixel_at(x + @moved.columns, y + @moved.rows)
    :fitted => @stamp.pixel_at(x, y)
  }
}

spec fn StampInScene.is_hidden_at(self, stage: Stage, x: Int, y: Int) -> Bool {
  0 <= x <= Int.max_value()
    and 0 <= y <= Int.max_value()
    and @pixel_at(stage, x, y) is some(color)
    and hides(@layers, @layer, Spot { x, y }, color)
}

spec fn StampInScene.hidden_in_row(self, stage: Stage, y: Int, width: Int) -> Int {
  range_list(0, width).count(x => @is_hidden_at(stage, x, y))
}

spec fn StampInScene.hidden_spots(self, stage: Stage, grid: Extent) -> Int {
  range_list(0, grid.height).sum(y => @hidden_in_row(stage, y, grid.width))
}

// The layer is a letter or art that has more hidden spots than it had as written.
pub spec fn is_hidden_more(drawing: Picture, layer: Int, grid: Extent) -> Bool {
  drawn = drawing.layers.get(layer) else return false
  :stamp(stamp) = drawn.shape else return false
  letter = StampInScene { stamp, moved: drawn.moved, layer, layers: drawing.layers }
  letter.hidden_spots(:fitted, grid) > letter.hidden_spots(:as_written, grid)
}

// In order, and with every layer that spans the row.
spec fn is_index(in_row: [Size], layers: [Layer], y: Int) -> Bool {
  (every j in 0..in_row.size {
    in_row[j] < layers.size and every i in 0..j { in_row[i] < in_row[j] }
  })
    and every at, drawn in layers {
      if drawn.shape.spans_row(y) { in_row.has(at) }
    }
}

// A row's count doesn't change over a stretch that has no hidden spot.
proof fn same_in_row(letter: StampInScene, stage: Stage, y: Int, a: Int, b: Int) {
  require every x in min(a, b)..max(a, b) { not letter.is_hidden_at(stage, x, y) }
  claim letter.hidden_in_row(stage, y, a) == letter.hidden_in_row(stage, y, b)
  decreases max(a, b) - min(a, b)

  if a != b { same_in_row(letter, stage, y, min(a, b), max(a, b) - 1) }
}
