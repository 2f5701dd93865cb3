// What it means for a spot of a letter or art to be lost, and for the survey to have found it.
part of gaps

spec fn has_fan(seating: Stand, spot: Spot) -> Bool {
  any row in seating.rows {
    any seat in row.seats { seat.is_usable and seat.spot == spot }
  }
}

// The position of the letter or art that's on top at a spot of the stand, if no fan is there.
pub spec fn stamp_lost_at(drawing: Picture, seating: Stand, spot: Spot) -> Size? {
  if not seating.extent.has(spot) or has_fan(seating, spot) { return none }
  layer = try drawing.top_layer_at(spot)
  if drawing.layers[layer].shape is :stamp(_) { layer } else { none }
}

pub spec fn is_surveyed(
  details: Map<Detail, Coverage>,
  drawing: Picture,
  seating: Stand,
  spot: Spot,
) -> Bool {
  layer = stamp_lost_at(drawing, seating, spot) else return true
  details.get(Detail { layer }) is some(coverage) and coverage.losses.size > 0
}
