// Fits a line by trying every layout, one spot at a time. It calls none of the program's code.
import ./model_picture { Mark, Reach }
import ./model_stand { Venue }

// `columns` has a move for each mark that isn't a space.
data Trial { rows: Int, columns: List<Int> }

// `marks` are where the line finally stands, and `report` is what check should say of it.
pub data Fitted { marks: List<Mark>, report: Text }

// `earlier` has the marks of the scene's earlier `text` lines, where they finally stand.
pub fn fit(line: [Mark], reach: Reach, earlier: [Mark], venue: Venue) -> Fitted {
  letters = line.filter(mark => mark.label != " ")
  seated = Set.of(venue.fans.map(fan => (fan.x, fan.y)))
  halo = Set.of(earlier.flat_map(mark => mark.spots.keys().flat_map(spot => around(spot))))
  allowed = all_trials(letters.size, reach).filter(trial => trial.is_allowed(letters, halo))
  winner = allowed.min_by(
    trial => (
      trial.lost(letters, seated),
      trial.unevenness(line),
      trial.columns.sum(columns => columns.abs() + trial.rows.abs()),
      trial.rows,
      copy trial.columns,
    )
  ) else panic("the layout as written is always allowed")

  as_written = Trial { rows: 0, columns: letters.map(_ => 0) }
  moves = List.filled_by(letters.size, i => "{letters[i].label} {signed(winner.columns[i])}")
  Fitted {
    marks: winner.apply(letters),
    report: "rows {signed(winner.rows)}, columns {moves.join(" ")}, "
      + "spots lost {winner.lost(letters, seated).with_commas()} "
      + "(was {as_written.lost(letters, seated).with_commas()})",
  }
}

fn signed(distance: Int) -> Text { "{if distance > 0 { "+" } else { "" }}{distance}" }

fn around(spot: (Int, Int)) -> List<(Int, Int)> {
  List.filled_by(9, i => (spot.0 + i % 3 - 1, spot.1 + i / 3 - 1))
}

fn all_trials(letters: Int, reach: Reach) -> List<Trial> {
  var trials = List.filled_by(2 * reach.rows + 1, i => Trial { rows: reach.rows - i, columns: [] })
  for _ in 0..letters {
    trials = trials.flat_map(trial => List.filled_by(2 * reach.columns + 1, i => {
      Trial { rows: trial.rows, columns: trial.columns + [reach.columns - i] }
    }))
  }

  trials
}

fn Trial.spots(self, letters: [Mark], i: Size) -> List<(Int, Int)> {
  letters[i].spots.keys().map(((x, y)) => (x + @columns[i], y + @rows))
}

fn Trial.apply(self, letters: [Mark]) -> List<Mark> {
  List.filled_by(letters.size, i => {
    spots = letters[i].spots.map(((x, y), paint) => ((x + @columns[i], y + @rows), paint))
    Mark { ..letters[i], spots: Map.of_pairs(spots) }
  })
}

// `halo` has the spots of earlier text, and those that touch them.
fn Trial.is_allowed(self, letters: [Mark], halo: Set<(Int, Int)>) -> Bool {
  if not @columns.is_sorted() { return false }
  for i, columns in @columns {
    has_moved = columns != 0 or @rows != 0
    if has_moved and @spots(letters, i).any(spot => halo.has(spot)) { return false }
  }

  true
}

fn Trial.lost(self, letters: [Mark], seated: Set<(Int, Int)>) -> Int {
  var lost = 0
  for i in 0..letters.size {
    lost += @spots(letters, i).count(spot => not seated.has(spot))
  }

  lost
}

fn Trial.unevenness(self, line: [Mark]) -> Int {
  var sum = 0, i = 0
  for at, mark in line {
    if mark.label == " " { continue }
    if at > 0 and line[at - 1].label != " " { sum += (@columns[i] - @columns[i - 1]).pow(2) }
    i += 1
  }

  sum
}
