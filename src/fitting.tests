// These tests run the real main on a simulated machine.
import server/scenarios { CommandResult, run_command, write_file }
import ./main as program
import ./samples { mistake_in, output_of }
import ./script { Mistake }

// The scene's first line is line 6.
const heading = """
  show Teste
  limit 2s
  color V verde #009c3b
  color B branco #ffffff
  scene Um

  """

fn with_files(layout: Str, layers: Str, body: fn()) {
  scenarios.run(program.main, autostart: false, () => {
    write_file("stand", "stand Norte\n{layout}\n")
    write_file("show", "{heading}{layers}\nhold 2s\n")
    body()
  })
}

// `drawn` is the preview's first frame.
fn expect_preview(layout: Str, layers: Str, drawn: Str) {
  lowered = drawn.replace("V", ".").replace("B", ".")
  with_files(layout, layers, () => {
    expect output_of("preview stand show")
      == "cue 1 at 0:00: Um\n{drawn}\n\ncue 2 at 0:02: sheets down\n{lowered}\n"
  })
}

const split_stand = "rows 7-1 seats 5 aisle 2 seats 5"

test "the columns that are added to a word are shared out" with scenarios {
  layout = "rows 7-1 seats 3 aisle 1 seats 5 aisle 1 seats 3"
  expect_preview(
    layout,
    "text III branco at 1 1 fit 3 0",
    """
      BBB .BBB. BBB
      .B. ..B.. .B.
      .B. ..B.. .B.
      .B. ..B.. .B.
      .B. ..B.. .B.
      .B. ..B.. .B.
      BBB .BBB. BBB
      """,
  )
}

test "a letter goes the long way round, to keep clear of earlier text" with scenarios {
  layers = "text ! verde at 3 1\ntext I branco at 5 1 fit 3 0"
  expect_preview("rows 7-1 seats 6 aisle 1 seats 5", layers, """
    ..V... BBB..
    ..V... .B...
    ..V... .B...
    ..V... .B...
    ..V... .B...
    ...... .B...
    ..V... BBB..
    """)
}

test "the cards follow fitted art, which goes up if that's as good" with scenarios {
  with_files("rows 3-1 seats 3\nunusable row 2 seats 2", "art fit 1 1\nB\nend", () => {
    expect output_of("cards stand show") == """
      CARD 1 (7 seats)
      row 3: 1, 3
      row 2: 1, 3
      row 1: 1-3
      Nothing to hold up. Sing!

      CARD 2 (1 seat)
      row 3: 2
      sheet 1: branco/-
        cue 1  0:00  raise  branco  sheet 1
        cue 2  0:02  lower

      """
  })
}

test "the limit on changes goes by the fitted picture" with scenarios {
  with_files(split_stand, "text HI branco\nhold 1s\nscene Dois\ntext HI branco fit 2 0", () => {
    expect run_command("packing stand show") == CommandResult {
      exit_code: 1,
      stderr: "mosaic: show:10: too fast for 6 seats: row 7 seat 2 would change at cue 1 "
        + "and 1s later at cue 2, but the limit is 2s\n",
    }
  })
}

test "a reach past 40 is refused" with scenarios {
  with_files(split_stand, "text HI branco fit 41 0", () => {
    expect run_command("check stand show") == CommandResult {
      exit_code: 1,
      stderr: "mosaic: show:6: expected a reach from 0 to 40, but found \"41\"\n",
    }
  })
}

test "fit takes two whole numbers from 0 to 40, and comes last" {
  (statement, rest) = each(("text A verde", ""), ("art", "\nV\nend"))
  (ending, message) = each(
    ("fit 0 40", ""),
    ("scale 2 at 1 center fit 40 0", ""),
    ("fit", "expected a reach from 0 to 40, but the line ends"),
    ("fit 4", "expected a reach from 0 to 40, but the line ends"),
    ("fit 0 41", `expected a reach from 0 to 40, but found "41"`),
    ("fit -1 0", `expected a reach from 0 to 40, but found "-1"`),
    ("fit 1.5 0", `expected a reach from 0 to 40, but found "1.5"`),
    ("fit 1 center", `expected a reach from 0 to 40, but found "center"`),
    ("fit 1 1 1", `expected the end of the line, but found "1"`),
    ("fit 1 1 at 1 1", `expected the end of the line, but found "at"`),
    ("fit 1 1 scale 2", `expected the end of the line, but found "scale"`),
  )
  expect mistake_in("scene S\n{statement} {ending}{rest}\nhold 2s")
    == if message == "" { none } else { some(Mistake { line: 7, message }) }
}

test "no other statement takes fit" {
  statement = each("fill verde", "box 1 1 verde", "oval 1 1 verde at 1 1", "hold 2s")
  expect mistake_in("scene S\n{statement} fit 1 1\nhold 2s")
    == Mistake { line: 7, message: `expected the end of the line, but found "fit"` }
}
