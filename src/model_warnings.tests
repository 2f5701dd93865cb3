// The warnings that README.md and NOTES.md call for, worked out from the model's marks. It calls
// none of the program's code.
import ./model_picture { Mark, Paint }
import ./model_stand { Venue }

table Reason   | words: Str {
  aisle        | "in an aisle"
  unusable     | "on an unusable seat"
  past_row_end | "past the end of a row"
}

// Why nobody can hold up a spot of the stand, or none if somebody can.
fn reason_at(venue: Venue, x: Int, y: Int) -> Reason? {
  ground = venue.rows[y].ground
  match ground.get(x) else :bare {
    :usable(_) => none
    :unusable(_) => :unusable
    :bare => {
      is_seat_before = ground.first_items(x).any(each => each is not :bare)
      is_seat_after = ground[min(x, ground.size)..].any(each => each is not :bare)

      // With seats on neither side, the row is a walkway.
      if is_seat_before == is_seat_after { :aisle } else { :past_row_end }
    }
  }
}

fn is_inside(venue: Venue, x: Int, y: Int) -> Bool {
  0 <= x < venue.width and 0 <= y < venue.height()
}

// What's wrong with a mark, which is partly hidden by those `above` it.
pub fn problems(mark: Mark, above: [Mark], venue: Venue) -> List<Text> {
  var found = List<Text>()
  if (mark.spots.keys() + mark.corners).any(((x, y)) => not is_inside(venue, x, y)) {
    found.push("{mark.name} runs off the edge of the stand")
  }

  var seen = 0, lost = List<(Int, Int, Reason)>()
  for (x, y) in mark.spots.keys().sorted_by(((x, y)) => (y, x)) {
    if not is_inside(venue, x, y) or above.any(other => other.spots.has((x, y))) { continue }
    reason = reason_at(venue, x, y)
    if mark.kind is :stripe and reason == :past_row_end { continue }
    seen += 1
    if reason is some(why) { lost.push((x, y, why)) }
  }

  (column, row, _) = lost.first() else return found
  if mark.kind is :fill or (mark.kind is :stripe | :shape and lost.size < seen - lost.size) {
    return found
  }

  var causes = List<Text>()
  for reason in Reason.all {
    count = lost.count(each => each.2 == reason)
    if count > 0 { causes.push("{count} {reason.words}") }
  }

  found.push(
    "{mark.name} loses {lost.size} of {seen.with_noun("spot", "spots")} ({causes.join(", ")}), "
      + "from row {venue.rows[row].name} column {column + 1}"
  )
  found
}

// What's wrong with a letter or art that has gone from `written` to `fitted`, if anything. The
// other marks are those of the lines before and after its own.
pub fn hiding(written: Mark, fitted: Mark, earlier: [Mark], later: [Mark], venue: Venue) -> Text? {
  var ground = Map<(Int, Int), Paint>()
  for mark in earlier {
    for spot, paint in mark.spots { ground[spot] = paint }
  }

  counts = [written, fitted].map(mark => mark.spots.count(((x, y), paint) => {
    is_inside(venue, x, y)
      and (ground.get((x, y)) == paint or later.any(other => other.spots.has((x, y))))
  }))

  (was, now) = (counts[0], counts[1])
  if now <= was { return none }
  "{fitted.name} has {now.with_noun("spot", "spots")} hidden after fitting (was {was.with_commas()})"
}
