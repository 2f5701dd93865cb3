// Surveys a picture on the stand, for the spots of each detail that nobody can hold up.
part gaps_proofs

import ./picture { Picture }
import ./stand { Row, Spot, Stand }

// Why a spot of the stand has no fan.
pub type Gap = aisle | unusable | past_row_end

// What's at each column of a row, or none where there's a fan. A row with no seats is a walkway.
fn gaps_in(row: Row, width: Int) -> List<Gap?> {
  claim result.size == max(width, 0)
  claim every x, gap in result {
    if gap is none {
      any seat in row.seats { seat.is_usable and seat.spot.x == x }
    }
  }

  var gaps: List<Gap?> = List.filled(width, some(Gap.aisle))
  if row.seats.first() is some(first) and row.seats.last() is some(last) {
    for x in 0..width {
      if not (first.spot.x <= x <= last.spot.x) { gaps[x] = :past_row_end }
    }
  }

  for seat in row.seats {
    gaps[seat.spot.x] = if seat.is_usable { none } else { :unusable }
  }

  gaps
}

pub data Loss { spot: Spot, gap: Gap }

// How many spots a detail is on top at, and those of them that have no fan.
pub data Coverage { spots: Int = 0, losses: List<Loss> = [] }

// A detail is a whole layer, or one of its stripes.
pub data Detail { layer: Size, stripe: Int = 0 }

pub fn survey(drawing: Picture, seating: Stand) -> Map<Detail, Coverage> {
  claim every spot: Spot { is_surveyed(result, drawing, seating, spot) }

  var details = Map<Detail, Coverage>()
  for y, row in seating.rows {
    for x, ground in gaps_in(row, seating.extent.width) {
      invariant every done: Spot {
        (done.y, done.x) >= (y, x) or is_surveyed(details, drawing, seating, done)
      }

      spot = Spot { x, y }
      layer = drawing.top_layer_at(spot) else continue
      detail = match drawing.layers[layer].shape {
        :stripes(_) if ground == :past_row_end => continue  // Stripes end where the stand does.
        :stripes(stripes) => Detail { layer, stripe: stripes.band_at(spot) }
        :fill(_) | :figure(_) | :stamp(_) => Detail { layer }
      }

      edit coverage = details.get_or_insert(detail, Coverage {})
      coverage.spots += 1
      if ground is some(gap) { coverage.losses.push(Loss { spot, gap }) }
    }
  }

  details
}
