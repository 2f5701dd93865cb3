// What the organizers have to be told, whatever the words.
part of warnings

spec fn mentions(found: [Warning], line: Int) -> Bool {
  any warning in found { warning.line == line }
}

// Each letter or piece of art that has a pixel beyond the stand is mentioned.
spec fn mentions_overhangs(found: [Warning], layers: [Layer], grid: Extent) -> Bool {
  every drawn in layers {
    every spot: Spot {
      if drawn.shape is :stamp(stamp)
          and stamp.pixel_at(spot.x, spot.y) is not none
          and not grid.has(spot) {
        mentions(found, drawn.line)
      }
    }
  }
}

// So is each that has one in an aisle, on an unusable seat or past the end of a row.
spec fn mentions_losses(found: [Warning], drawing: Picture, seating: Stand) -> Bool {
  every spot: Spot {
    if gaps.stamp_lost_at(drawing, seating, spot) is some(layer) {
      mentions(found, drawing.layers[layer].line)
    }
  }
}

// And each that fitting has hidden more of.
spec fn mentions_hidden(found: [Warning], drawing: Picture, grid: Extent) -> Bool {
  every layer, drawn in drawing.layers {
    if hiding.is_hidden_more(drawing, layer, grid) { mentions(found, drawn.line) }
  }
}
