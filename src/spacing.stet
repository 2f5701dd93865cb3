// Finds the best way to move a line's letters sideways, given what each would lose at each place.
// A place is a move counted from the leftmost, so with a reach of 2, place 2 is as written. No
// letter's place is less than that of the one before, or the two would be closer than as written.

// The least is the best, and each field settles the ties of the one before.
pub data Score { lost: i128 = 0, unevenness: Int = 0, movement: Int = 0 }

Score is Ordered

// `losses` has the spots that the letter loses at each place, or none where it may not stand.
// `joins_next` is whether another letter follows it with no space between them.
pub data Letter { losses: List<i128?>, joins_next: Bool }

// `columns` has how far each letter moves.
pub data Spacing { columns: List<Int>, score: Score }

// The best score of a letter at some place together with all those after it, and the place that
// the next one has to take for that.
data Tail { score: Score, next: Size }

// Of equally good spacings, this returns the one whose first letter is furthest left, and so on.
// That's why it works back from the last letter, and then makes its choices from the first.
pub fn best(letters: [Letter], reach: Size) -> Spacing? {
  tails = all_tails(letters, reach)
  first = try best_from(tails[0], 0, false)
  var columns = List<Int>(), place = first.next
  for i in 0..letters.size {
    columns.push(place - reach)
    tail = tails[i][place] else panic("a letter is only sent to a place that has a tail")
    place = tail.next
  }

  Spacing { columns, score: first.score }
}

// Each letter's tail at each place, and then the empty tails that follow the last letter.
fn all_tails(letters: [Letter], reach: Size) -> List<List<Tail?>> {
  empty = List.filled(2 * reach + 1, some(Tail { score: Score {}, next: 0 }))
  var tails = List.filled(letters.size + 1, empty)
  for i in reverse 0..letters.size {
    tails[i] =
      List.filled_by(2 * reach + 1, place => tail_at(letters[i], place, reach, tails[i + 1]))
  }

  tails
}

fn tail_at(letter: Letter, place: Size, reach: Size, following: [Tail?]) -> Tail? {
  lost = try letter.losses[place]
  Tail { score, next } = try best_from(following, place, letter.joins_next)
  movement = score.movement + (place - reach).abs()
  Tail { score: Score { ..score, lost: score.lost + lost, movement }, next }
}

// The leftmost of the best places for a letter, when the one before it is at `previous`.
fn best_from(tails: [Tail?], previous: Size, is_joined: Bool) -> Tail? {
  var best: Tail? = none
  for next in previous..tails.size {
    tail = tails[next] else continue
    added = if is_joined { next - previous } else { 0 }
    score = Score { ..tail.score, unevenness: tail.score.unevenness + added * added }
    if best is some(found) and found.score <= score { continue }
    best = Tail { score, next }
  }

  best
}
