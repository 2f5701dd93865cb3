// The limits on the size of a stand and of a show.
import server/scenarios { CommandResult, run_command, write_file }
import ./main as program

const too_wide = "a row can have at most 2,000 columns"
const too_tall = "a stand can have at most 200 rows"
const too_long = "a show can have at most 10,000 cues"

// With this, a stand's own lines start at 2, and a show's at 7.
const stand_heading = "stand Norte\n"
const show_heading = """
  show Teste
  limit 1s
  color V verde #009c3b
  color B branco #ffffff
  scene Um
  fill verde

  """

fn run_on(command: Str, layout: Str, showing: Str) -> CommandResult {
  write_file("a.stand", stand_heading + layout)
  write_file("a.show", show_heading + showing)
  run_command("{command} a.stand a.show")
}

test "every command refuses a mistyped size, and names its line" with scenarios {
  (layout, showing, refusal) = each(
    ("row A seats 200000000", "hold 2s", "a.stand:2: {too_wide}"),
    ("row A gap 2000000000 seats 1", "hold 2s", "a.stand:2: {too_wide}"),
    ("rows 1-200000000 seats 1", "hold 2s", "a.stand:2: {too_tall}"),
    ("rows 200-1 seats 4\nrow walkway gap 4", "hold 2s", "a.stand:3: {too_tall}"),
    (
      "row A seats 4\nunusable row A seats 1-2000000000",
      "hold 2s",
      "a.stand:3: row A has no seat 5",
    ),
    (
      "rows 1-3 seats 4\nunusable rows 1-2000000000 seats 1",
      "hold 2s",
      "a.stand:3: there's no row 4 above this line",
    ),
    ("row A seats 1", "wave right branco width 2000000000 by 1 every 1s", "a.show:7: {too_long}"),
    ("row A seats 1", "wave right branco width 9999 by 1 every 1s", "a.show:7: {too_long}"),
  )
  scenarios.run(program.main, autostart: false, () => {
    for command in ["check", "plan", "preview", "cards", "packing"] {
      expect run_on(command, layout, showing)
        == CommandResult { exit_code: 1, stderr: "mosaic: {refusal}\n" }
    }
  })
}

test "a stand may have exactly 2,000 columns and 200 rows, with any numbers" with scenarios {
  scenarios.run(program.main, autostart: false, () => {
    layout = "row A seats 1 aisle 1997 seats 5001-5002\nrows 1199-1001 gap 2000"
    stdout = """
      CARD 1 (3 seats)
      row A: 1, 5001-5002
      sheet 1: verde/-
        cue 1  0:00  raise  verde  sheet 1
        cue 2  0:02  lower

      """
    expect run_on("cards", layout, "hold 2s") == CommandResult { stdout }
  })
}

test "a show may have exactly 10,000 cues" with scenarios {
  scenarios.run(program.main, autostart: false, () => {
    stdout = """
      CARD 1 (1 seat)
      row A: 1
      sheet 1: verde/branco
        cue 1      0:00    raise    branco  sheet 1
        cue 9999   166:38  flip to  verde   sheet 1
        cue 10000  166:39  lower

      """
    expect run_on("cards", "row A seats 1", "wave right branco width 9998 by 1 every 1s")
      == CommandResult { stdout }
  })
}
