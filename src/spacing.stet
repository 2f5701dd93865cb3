// Finds the best way to move a line's letters sideways, given what each would lose at each place.
// A place is a move counted from the leftmost, so with a reach of 2, place 2 is as written. No
// letter's place is less than that of the one before, or the two would be closer than as written.

// The least is the best, and each field settles the ties of the one before.
pub data Score { lost: i128 = 0, unevenness: Int = 0, movement: Int = 0 }

Score is Ordered

// `losses` has the spots that the letter loses at each place, or none where it may not stand.
// `joins_next` is whether another letter follows it with no space between them.
pub data Letter { losses: List<i128?>, joins_next: Bool }

// `columns` has how far each letter moves.
pub data Spacing { columns: List<Int>, score: Score }

// The best score of a letter at some place together with all those after it, and the place that
// the next one has to take for that.
data Tail { score: Score, next: Size }

// Each letter is within the reach, where it may stand, and no closer to the next than as written.
pub spec fn is_allowed(columns: [Int], letters: [Letter], reach: Int) -> Bool {
  columns.size == letters.size
    and (every i in 0..letters.size { letters[i].losses.get(columns[i] + reach) is some(some(_)) })
    and every i in 1..columns.size { columns[i - 1] <= columns[i] }
}

// What the first `count` letters lose.
pub spec fn lost_by(count: Int, columns: [Int], letters: [Letter], reach: Int) -> Int {
  range_list(0, count).sum(i => lost_at(i, columns, letters, reach))
}

pub spec fn lost_at(i: Int, columns: [Int], letters: [Letter], reach: Int) -> Int {
  letter = letters.get(i) else return 0
  column = columns.get(i) else return 0
  if letter.losses.get(column + reach) is some(some(lost)) { lost } else { 0 }
}

// Of equally good spacings, this returns the one whose first letter is furthest left, and so on.
// That's why it works back from the last letter, and then makes its choices from the first.
pub fn best(letters: [Letter], reach: Size) -> Spacing? {
  proved require every letter in letters { letter.losses.size == 2 * reach + 1 }
  claim if result is some(found) {
    is_allowed(found.columns, letters, reach)
      and found.score.lost == lost_by(letters.size, found.columns, letters, reach)
  }

  claim every other: List<Int> {
    if is_allowed(other, letters, reach) {
      result is some(found) and found.score.lost <= lost_by(letters.size, other, letters, reach)
    }
  }

  tails = all_tails(letters, reach)
  prove every other: List<Int> {
    if is_allowed(other, letters, reach) and letters.size > 0 {
      tails[0][other[0] + reach] is some(tail)
        and tail.score.lost <= lost_by(letters.size, other, letters, reach)
    }
  } by {
    none_loses_fewer(0, other, letters, reach, tails)
  }

  first = try best_from(tails[0], 0, false)
  var columns = List<Int>(), place = first.next
  for i in 0..letters.size {
    invariant columns.size == i and place < 2 * reach + 1
    invariant every j in 0..i { letters[j].losses.get(columns[j] + reach) is some(some(_)) }
    invariant every j in 1..i { columns[j - 1] <= columns[j] }
    invariant i == 0 or columns[i - 1] + reach <= place
    invariant tails[i][place] is some(rest)
      and first.score.lost == rest.score.lost + lost_by(i, columns, letters, reach)

    columns.push(place - reach)
    tail = tails[i][place] else panic("a letter is only sent to a place that has a tail")
    place = tail.next
  }

  Spacing { columns, score: first.score }
}

// Each letter's tail at each place, and then the empty tails that follow the last letter.
fn all_tails(letters: [Letter], reach: Size) -> List<List<Tail?>> {
  proved require every letter in letters { letter.losses.size == 2 * reach + 1 }
  claim are_tails(result, letters, reach)

  empty = List.filled(2 * reach + 1, some(Tail { score: Score {}, next: 0 }))
  var tails = List.filled(letters.size + 1, empty)
  for i in reverse 0..letters.size {
    tails[i] =
      List.filled_by(2 * reach + 1, place => tail_at(letters[i], place, reach, tails[i + 1]))
  }

  tails
}

fn tail_at(letter: Letter, place: Size, reach: Size, following: [Tail?]) -> Tail? {
  claim is_tail(result, letter.losses[place], place, following)

  lost = try letter.losses[place]
  Tail { score, next } = try best_from(following, place, letter.joins_next)
  movement = score.movement + (place - reach).abs()
  Tail { score: Score { ..score, lost: score.lost + lost, movement }, next }
}

// The leftmost of the best places for a letter, when the one before it is at `previous`.
fn best_from(tails: [Tail?], previous: Size, is_joined: Bool) -> Tail? {
  claim is_tail(result, 0, previous, tails)

  var best: Tail? = none
  for next in previous..tails.size {
    tail = tails[next] else continue
    added = if is_joined { next - previous } else { 0 }
    score = Score { ..tail.score, unevenness: tail.score.unevenness + added * added }
    if best is some(found) and found.score <= score { continue }
    best = Tail { score, next }
  }

  best
}

// The tail leads on to one that follows it, and to none of those could it lose fewer spots. `own`
// is what its own letter loses.
spec fn is_tail(tail: Tail?, own: i128?, place: Int, following: [Tail?]) -> Bool {
  lost = own else return tail is none
  (if tail is some(found) {
    found.next >= place
      and following.get(found.next) is some(some(rest))
      and found.score.lost == lost + rest.score.lost
  } else {
    true
  })
    and every next in 0..following.size {
      if next >= place and following[next] is some(rest) {
        tail is some(found) and found.score.lost <= lost + rest.score.lost
      }
    }
}

spec fn are_tails(tails: [List<Tail?>], letters: [Letter], reach: Int) -> Bool {
  tails.size == letters.size + 1
    and (every row in tails { row.size == 2 * reach + 1 })
    and (every letter in letters { letter.losses.size == 2 * reach + 1 })
    and (every tail in tails[letters.size] { tail is some(empty) and empty.score.lost == 0 })
    and every i in 0..letters.size {
      every place in 0..2 * reach + 1 {
        is_tail(tails[i][place], letters[i].losses[place], place, tails[i + 1])
      }
    }
}

proof fn none_loses_fewer(
  i: Int,
  other: [Int],
  letters: [Letter],
  reach: Int,
  tails: [List<Tail?>],
) {
  require are_tails(tails, letters, reach), is_allowed(other, letters, reach), 0 <= i < letters.size
  decreases letters.size - i
  claim tails[i][other[i] + reach] is some(tail)
    and lost_by(i, other, letters, reach) + tail.score.lost
      <= lost_by(letters.size, other, letters, reach)

  prove lost_by(i + 1, other, letters, reach)
    == lost_by(i, other, letters, reach) + lost_at(i, other, letters, reach)

  if i + 1 < letters.size { none_loses_fewer(i + 1, other, letters, reach, tails) }
}
