// The limits on the size of a stand and of a show.
import server/scenarios { CommandResult }
import ./samples { Files, mistake_in }
import ./script { Mistake }

const too_wide = "a row can have at most 2,000 columns"
const too_tall = "a stand can have at most 200 rows"
const too_long = "a show can have at most 10,000 cues"

test "every command refuses a mistyped size, and names its line" with scenarios {
  (layout, showing, refusal) = each(
    ("row A seats 200000000", "hold 2s", "a.stand:2: {too_wide}"),
    ("row A gap 2000000000 seats 1", "hold 2s", "a.stand:2: {too_wide}"),
    (
      "row A gap 0 seats 2",
      "hold 2s",
      `a.stand:2: expected a width from 1 to 2,000, but found "0"`,
    ),
    ("rows 1-200000000 seats 1", "hold 2s", "a.stand:2: {too_tall}"),
    ("rows 200-1 seats 4\nrow walkway gap 4", "hold 2s", "a.stand:3: {too_tall}"),
    (
      "row A seats 4\nunusable row A seats 1-2000000000",
      "hold 2s",
      "a.stand:3: row A has no seat 5",
    ),
    (
      "rows 1-3 seats 4\nunusable rows 1-2000000000 seats 1",
      "hold 2s",
      "a.stand:3: there's no row 4 above this line",
    ),
    ("row A seats 1", "wave right branco width 2000000000 by 1 every 1s", "a.show:9: {too_long}"),
    ("row A seats 1", "wave right branco width 9999 by 1 every 1s", "a.show:9: {too_long}"),
  )
  files = Files(layout, "scene Um\nfill verde\n{showing}")
  for command in ["check", "plan", "preview", "cards", "packing"] {
    expect files.run("{command} a.stand a.show")
      == CommandResult { exit_code: 1, stderr: "mosaic: {refusal}\n" }
  }
}

test "a stand may have exactly 2,000 columns and 200 rows, with any numbers" with scenarios {
  layout = "row A seats 1 aisle 1997 seats 5001-5002\nrows 1199-1001 gap 2000"
  stdout = """
    CARD 1 (3 seats)
    row A: 1, 5001-5002
    sheet 1: verde/-
      cue 1  0:00  raise  verde  sheet 1
      cue 2  0:02  lower

    """
  files = Files(layout, "scene Um\nfill verde\nhold 2s")
  expect files.run("cards a.stand a.show") == CommandResult { stdout }
}

test "a show may have exactly 10,000 cues" with scenarios {
  stdout = """
    CARD 1 (1 seat)
    row A: 1
    sheet 1: verde/branco
      cue 1      0:00    raise    branco  sheet 1
      cue 9999   166:38  flip to  verde   sheet 1
      cue 10000  166:39  lower

    """
  files = Files("row A seats 1", "scene Um\nfill verde\nwave right branco width 9998 by 1 every 1s")
  expect files.run("cards a.stand a.show") == CommandResult { stdout }
}

fn refusal_if(is_over: Bool, line: Int, message: Str) -> Mistake? {
  if is_over { Mistake { line, message } } else { none }
}

// Ways to take up `N` columns.
const stretches: List<Text> = ["seats N", "seats 1-N", "seats N-1", "aisle N", "gap N"]

test "a row is refused exactly if its seats, aisles and gaps come to over 2,000" {
  (before, after, others) = each(
    ("", "", 0),
    ("seats 5001-5007", "", 7),
    ("aisle 1999", "", 1999),
    ("", "gap 7", 7),
    ("gap 1", "seats 9002-9001 aisle 3", 6),
  )
  columns = each(2000, 2001)
  stretch = each(stretches).replace("N", "{columns - others}")
  expect mistake_in(
    layout: "row Z seats 2000\n{each("row A", "rows 1-2")} {before} {stretch} {after}"
  ) == refusal_if(columns > 2000, 3, too_wide)
}

test "a stand is refused at the first line that takes it over 200 rows" {
  (names, added) = each(("row X", 1), ("rows A-Z", 26), ("rows C-A", 3), ("rows 1199-1001", 199))
  rows = each(200, 201)
  layout = "rows 1-{rows - added} seats 1\n{names} {each("seats 1", "gap 1")}"
  expect mistake_in(layout: layout) == refusal_if(rows > 200, 3, too_tall)
  expect mistake_in(layout: "{layout}\nrow Extra seats 1")
    == Mistake { line: if rows > 200 { 3 } else { 4 }, message: too_tall }
}

test "a show is refused at the line that leaves no room for the last of 10,000 cues" {
  (statement, added) = each(
    ("hold 2s", 1),
    ("wipe right by 1 every 1s", 10),
    ("wipe outward by 2 every 1s", 3),
    ("wave left branco width 5 by 4 every 1s", 4),
    ("wave up down width 9000 by 1 every 1s", 9001),
  )
  cues = each(10_000, 10_001)

  // This wave takes a cue more than its width. A `hold` that only lengthens a cue takes none.
  opening = "wave down branco width {cues - added - 2} by 1 every 1s\nhold 1s\n"
  expect mistake_in("scene Um\n{opening}scene Dois\n{statement}\nhold 1s", "row A seats 10")
    == refusal_if(cues > 10_000, 11, too_long)
}

// These go past 32 bits, past 64 and past 128.
const huge_numbers: List<Text> = [
  "200000000",
  "2147483647",
  "2147483648",
  "9223372036854775807",
  "9223372036854775808",
  "1" + "0".repeat(50),
]

test "a size past a limit gets that limit's refusal, however large the number" {
  huge = each(huge_numbers)
  for stretch in stretches {
    expect mistake_in(layout: "row A seats 5001-5002 {stretch.replace("N", huge)}")
      == Mistake { line: 2, message: too_wide }
  }

  for range in ["1-{huge}", "{huge}-1"] {
    expect mistake_in(layout: "row A seats 1\nrows {range} gap 1")
      == Mistake { line: 3, message: too_tall }
  }

  for stride in [1, 10_000] {
    expect mistake_in("scene Um\nwave up branco width {huge} by {stride} every 1s", "row A seats 1")
      == Mistake { line: 8, message: too_long }
  }
}

test "a huge range in `unusable` is refused for the first row or seat that doesn't exist" {
  huge = each(huge_numbers)
  (statement, message) = each(
    ("row 2 seats 3 1-{huge}", "row 2 has no seat 2001"),
    ("row 2 seats {huge}-1", "row 2 has no seat {huge}"),
    ("rows 1-{huge} seats 1", "there's no row 3 above this line"),
    ("rows {huge}-1 seats 1", "there's no row {huge} above this line"),
    ("rows 2-{huge} seats 1999-{huge}", "row 2 has no seat 2001"),
  )
  expect mistake_in(layout: "rows 1-2 seats 2000\nunusable {statement}")
    == Mistake { line: 3, message }
}

test "a huge range's missing row is named with its zeros" with scenarios {
  scenes = "scene Um\nfill verde\nhold 2s"
  files = Files("rows 02-01 seats 4\nunusable rows 0099999999999999999999-01 seats 1", scenes)
  expect files.run("packing a.stand a.show") == CommandResult {
    exit_code: 1,
    stderr: "mosaic: a.stand:3: there's no row 0099999999999999999999 above this line\n",
  }
}

test "a huge number is good wherever it adds no columns, rows or cues" {
  layout = "rows 2147483647-2147483646 seats 2147483646-2147483647\n"
    + "unusable rows 2147483646-2147483647 seats 2147483647"
  showing = each(
    "stripes diagonal N verde branco\nhold Ns",
    "box N N branco\noval N N verde at N N\ndiamond N N branco\nhold 2s",
    "text GOL branco scale N at N N\nart scale N\nVB\nend\nhold 2s",
    "wipe right by N every Ns",
    "wave right branco width N by N every Ns",
  )
  expect mistake_in("scene Um\n" + showing.replace("N", "2147483647"), layout) is none
}

test "a short range of numbers over 2,147,483,647 is a mistake, but not one of size" {
  range = each("2147483647-2147483648", "{"9".repeat(30)}-{"9".repeat(29)}8")
  expect mistake_in(layout: "row A seats {range}")?.message
    == "expected a count such as 20, or numbers such as 101-120, but found \"{range}\""
  expect mistake_in(layout: "rows {range} seats 1")?.message
    == "expected rows such as 20-1 or A-F, but found \"{range}\""
}

// Between them, these have an `N` at each place whose refusal gives a range.
const ranged_numbers: List<(Text, Text)> = [
  ("row A seats 1\nrow B gap N", "hold 2s"),
  ("row A seats 1\nrows 2-1 aisle N", "hold 2s"),
  ("row A seats 1", "stripes vertical N verde branco\nhold 2s"),
  ("row A seats 1", "box N 1 verde\nhold 2s"),
  ("row A seats 1", "oval 1 N verde\nhold 2s"),
  ("row A seats 1", "diamond 1 1 verde at N 1\nhold 2s"),
  ("row A seats 1", "text I verde at 1 N\nhold 2s"),
  ("row A seats 1", "text I verde scale N\nhold 2s"),
  ("row A seats 1", "text I verde fit N 0\nhold 2s"),
  ("row A seats 1", "art fit 0 N\nV\nend\nhold 2s"),
  ("row A seats 1", "wipe right by N every 1s"),
  ("row A seats 1", "wave right branco width N by N every 1s"),
]

test "a refusal never asks for a number that would be refused in its turn" {
  (layout, showing) = each(ranged_numbers)
  wrong = each("x", "-1", "1.5")
  refusal = mistake_in("scene Um\n" + showing.replace("N", wrong), layout.replace("N", wrong))
    else panic("it was accepted")
  [.., "from", least, "to", most, "but", "found", _] =
    refusal.message.words().list() else panic("the refusal gives a range")
  for number in [least, most] {
    digits = number.replace(",", "")
    expect mistake_in("scene Um\n" + showing.replace("N", digits), layout.replace("N", digits))
      is none
  }
}
