import server/scenarios
import ./samples { Files, mistake_in, spellings, stand_of }

// Draws each row with its seats' numbers, a dot for no seat and an x for an unusable one.
fn sketch(layout: Str) -> List<Text> {
  seating = stand_of(layout)
  seating.rows.map(row => {
    var cells: List<Text> = List.filled(seating.extent.width, ".")
    for seat in row.seats {
      cells[seat.spot.x] = if seat.is_usable { "{seat.number}" } else { "x" }
    }

    "{row.name}: {cells.join(" ")}"
  })
}

test "aisles, a walkway and rows of unequal length" {
  expect sketch("rows C-B seats 2 aisle 1 seats 2\nrow walkway gap 5\nrow A gap 1 seats 2")
    == ["C: 1 2 . 3 4", "B: 1 2 . 3 4", "walkway: . . . . .", "A: . 1 2 . ."]
}

test "seats keep the stadium's own numbers" {
  expect sketch("rows 9-10 seats 3-1 aisle 1 seats 20-21 seats 1")
    == ["9: 3 2 1 . 20 21 22", "10: 3 2 1 . 20 21 22"]
}

test "a range's numbers may have leading zeros" {
  expect sketch("rows 09-010 seats 02-01\nunusable rows 010-09 seats 02")
    == ["009: x 1", "010: x 1"]
}

test "a range's names are as long as its longest end that starts with 0, in `unusable` too" {
  (first, last) = (each(1, 9, 10, 101), each(1, 9, 10, 101))
  (from, to) = ("0".repeat(each(0..3)) + "{first}", "0".repeat(each(0..3)) + "{last}")
  length = [from, to].filter(end => end.starts_with("0")).map(end => end.size).max() else 1
  var names = List.filled_by((last - first).abs() + 1, i => (min(first, last) + i).zero_pad(length))
  if first > last { names.reverse() }

  rows = "rows {from}-{to} seats 3\nunusable rows {to}-{from} seats 1\n"
    + names.map(name => "unusable row {name} seats 3\n").join("")
  expect sketch(rows) == names.map(name => "{name}: x 2 x")
}

test "a row with a zero is another row, and a seat with one is the same seat" {
  expect sketch("rows 1-2 seats 02\nrows 01-02 seats 2\nunusable rows 01-1 seats 002")
    == ["1: 1 2", "2: 1 2", "01: 1 x", "02: 1 2"]
  expect sketch("rows 1-2 seats 2\nunusable rows 01-02 seats 1") fails Mistake {
    line: 3,
    message: "there's no row 01 above this line",
  }

  expect sketch("rows 01-02 seats 2\nunusable row 01 seats 03-04") fails Mistake {
    line: 3,
    message: "row 01 has no seat 3",
  }
}

test "a range's rows keep their zeros, and its seats don't" with scenarios {
  layout = """
    rows 10-08 seats 3
    rows 002-01 seats 01-02
    row 1 seats 1
    unusable row 09 seats 1
    unusable rows 09-08 seats 3
    """
  files = Files(layout, "scene Um\nfill verde\nhold 2s\n")
  expect files.output_of("cards a.stand a.show") == """
    CARD 1 (11 seats)
    row 10: 1-3
    row 09: 2
    row 08: 1-2
    row 002: 1-2
    row 001: 1-2
    row 1: 1
    sheet 1: verde/-
      cue 1  0:00  raise  verde  sheet 1
      cue 2  0:02  lower

    """
}

test "unusable seats keep their place and their number" {
  expect sketch("rows 1-2 seats 5\nunusable row 1 seats 1 3-4\nunusable rows 1-2 seats 5")
    == ["1: x 2 x x x", "2: 1 2 3 4 x"]
}

test "`rows` takes two numbers or two capitals around a dash, and nothing else" {
  (first, last) = (each("", "1", "3", "A", "C", "c"), each("", "1", "3", "A", "C", "c"))
  dash = each("", "-", "--")
  are_alike = [["1", "3"], ["A", "C"]].any(kind => kind.has(first) and kind.has(last))
  names: List<Text> = stand_of("rows {first}{dash}{last} seats 1").rows
      .map(row => row.name) catch _ {
    []
  }

  if dash == "-" and are_alike {
    expect names.first() == first and names.last() == last
    expect names.size == if first == last { 1 } else { 3 }
  } else {
    expect names.is_empty()
  }
}

test "however a row's name is spaced, it's the same row" {
  (one, other) = (each(spellings("Box", "1")), each(spellings("Box", "1")))
  expect sketch("row {one} seats 2\nunusable row {other} seats 1") == ["Box 1: x 2"]
  expect sketch("row {one} seats 2\nrow {other} seats 2") fails Mistake {
    line: 3,
    message: "row Box 1 is described twice",
  }
}

test "mistakes name their line" {
  (text, message) = each(
    ("row A seats 1", "row A is described twice"),
    (`row "A " seats 1`, "row A is described twice"),
    ("row B seats 2 seats 2-3", "two seats have the number 2"),
    ("row B", "expected seats, aisle or gap, but the line ends"),
    ("row B seats 0", `expected a count such as 20, or numbers such as 101-120, but found "0"`),
    ("rows 20 seats 30", `expected rows such as 20-1 or A-F, but found "20"`),
    ("rows a-Z seats 1", `expected rows such as 20-1 or A-F, but found "a-Z"`),
    ("unusable row B seats 1", "there's no row B above this line"),
    ("unusable row A seats 3", "row A has no seat 3"),
    ("row B seats 2 stairs 1", `expected seats, aisle or gap, but found "stairs"`),
    ("rows AA-B seats 1", `expected rows such as 20-1 or A-F, but found "AA-B"`),
    ("unusable seats 1", `expected row or rows, but found "seats"`),
    ("unusable row A 1", `expected "seats", but found "1"`),
    ("stand Sul", "the stand already has a name"),
    ("seat 3", `expected stand, row, rows or unusable, but found "seat"`),
  )
  expect mistake_in(layout: "row A seats 2\n{text}") == Mistake { line: 3, message }
}

expect parse("row A seats 1") fails Mistake { line: none, .. }

expect stand_of("row A seats 1\nunusable row A seats 1") fails Mistake {
  line: none,
  message: "the stand has no usable seats",
}
