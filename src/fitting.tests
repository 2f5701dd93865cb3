// These tests run the real main on a simulated machine.
import server/scenarios { CommandResult }
import ./samples { Files, mistake_in, scene_of }
import ./script { Mistake }

// `drawn` is the preview's first frame.
fn expect_preview(layout: Str, layers: Str, drawn: Str) {
  lowered = drawn.replace("V", ".").replace("B", ".")
  files = Files(layout, scene_of(layers))
  expect files.output_of("preview a.stand a.show")
    == "cue 1 at 0:00: Um\n{drawn}\n\ncue 2 at 0:02: sheets down\n{lowered}\n"
}

const equal_halves = "rows 7-1 seats 5 aisle 2 seats 5"

test "the columns that are added to a word are shared out" with scenarios {
  layout = "rows 7-1 seats 3 aisle 1 seats 5 aisle 1 seats 3"
  expect_preview(
    layout,
    "text III branco at 1 1 fit 3 0",
    """
      BBB .BBB. BBB
      .B. ..B.. .B.
      .B. ..B.. .B.
      .B. ..B.. .B.
      .B. ..B.. .B.
      .B. ..B.. .B.
      BBB .BBB. BBB
      """,
  )
}

test "a letter goes the long way round, to keep clear of earlier text" with scenarios {
  layers = "text ! verde at 3 1\ntext I branco at 5 1 fit 3 0"
  expect_preview("rows 7-1 seats 6 aisle 1 seats 5", layers, """
    ..V... BBB..
    ..V... .B...
    ..V... .B...
    ..V... .B...
    ..V... .B...
    ...... .B...
    ..V... BBB..
    """)
}

test "the cards follow fitted art, which goes up if that's as good" with scenarios {
  files = Files("rows 3-1 seats 3\nunusable row 2 seats 2", scene_of("art fit 1 1\nB\nend"))
  expect files.output_of("cards a.stand a.show") == """
    CARD 1 (7 seats)
    row 3: 1, 3
    row 2: 1, 3
    row 1: 1-3
    Nothing to hold up. Sing!

    CARD 2 (1 seat)
    row 3: 2
    sheet 1: branco/-
      cue 1  0:00  raise  branco  sheet 1
      cue 2  0:02  lower

    """
}

test "the limit on changes goes by the fitted picture" with scenarios {
  files =
    Files(equal_halves, scene_of("text HI branco\nhold 0.5s\nscene Dois\ntext HI branco fit 2 0"))
  expect files.run("packing a.stand a.show") == CommandResult {
    exit_code: 1,
    stderr: "mosaic: a.show:12: too fast for 6 seats: row 7 seat 2 would change at cue 1 "
      + "and 0.5s later at cue 2, but the limit is 1s\n",
  }
}

test "a reach past 40 is refused" with scenarios {
  files = Files(equal_halves, scene_of("text HI branco fit 41 0"))
  expect files.run("check a.stand a.show") == CommandResult {
    exit_code: 1,
    stderr: "mosaic: a.show:8: expected a reach from 0 to 40, but found \"41\"\n",
  }
}

test "fit takes two whole numbers from 0 to 40, and comes last" {
  (statement, rest) = each(("text A verde", ""), ("art", "\nV\nend"))
  (ending, message) = each(
    ("fit 0 40", ""),
    ("scale 2 at 1 center fit 40 0", ""),
    ("fit", "expected a reach from 0 to 40, but the line ends"),
    ("fit 4", "expected a reach from 0 to 40, but the line ends"),
    ("fit 0 41", `expected a reach from 0 to 40, but found "41"`),
    ("fit -1 0", `expected a reach from 0 to 40, but found "-1"`),
    ("fit 1.5 0", `expected a reach from 0 to 40, but found "1.5"`),
    ("fit 1 center", `expected a reach from 0 to 40, but found "center"`),
    ("fit 1 1 1", `expected the end of the line, but found "1"`),
    ("fit 1 1 at 1 1", `expected the end of the line, but found "at"`),
    ("fit 1 1 scale 2", `expected the end of the line, but found "scale"`),
  )
  expect mistake_in("scene S\n{statement} {ending}{rest}\nhold 2s")
    == if message == "" { none } else { some(Mistake { line: 8, message }) }
}

test "no other statement takes fit" {
  statement = each("fill verde", "box 1 1 verde", "oval 1 1 verde at 1 1", "hold 2s")
  expect mistake_in("scene S\n{statement} fit 1 1\nhold 2s")
    == Mistake { line: 8, message: `expected the end of the line, but found "fit"` }
}

// All that check prints, for a show of one scene with two different cards.
fn expect_check(layout: Str, layers: Str, seats: Int, sections: Str) {
  files = Files(layout, scene_of(layers))
  expect files.output_of("check a.stand a.show")
    == "SHOW Teste, at Norte\n"
      + "{seats} usable seats, 2 different cards, at least 1s between changes\n\n"
      + "{sections}\n\nCUES to call\n  1  0:00  Um\n  2  0:02  sheets down\n"
}

test "check tells what moved" with scenarios {
  expect_check(equal_halves, "text HI branco fit 2 0", 70, """
    WARNINGS: 0

    FITTED: 1
      line 8: rows 0, columns H -1 I 0, spots lost 0 (was 7)
    """)
}

test "columns are added at a space for nothing" with scenarios {
  layout = "rows 7-1 seats 3 aisle 1 seats 7 aisle 2 seats 3"
  expect_check(layout, `text "II I" branco at 1 1 fit 3 0`, 91, """
    WARNINGS: 0

    FITTED: 1
      line 8: rows 0, columns I 0 I 0 I +2, spots lost 0 (was 9)
    """)
}

test "a line that still loses spots is accepted, with a warning about where it stands"
    with scenarios {
  expect_check("rows 10-1 seats 6 aisle 1 seats 2", "text É branco at 4 2 fit 1 2", 80, """
    WARNINGS: 1
      line 8: in Um, É (character 1 of "É") loses 2 of 20 spots (2 in an aisle), from row 7 column 7

    FITTED: 1
      line 8: rows +2, columns É -1, spots lost 2 (was 5)
    """)
}

// `lines` are those under the heading FITTED.
fn expect_fits(layout: Str, layers: Str, lines: [Str]) {
  files = Files(layout, scene_of(layers))
  expect files.output_of("check a.stand a.show").split_text("\n\n").get(2)
    == "FITTED: {lines.size}\n  {lines.join("\n  ")}"
}

const example_stand: Str = embed "../examples/norte.stand"

test "the words of GALO DOIDO move outward on the example's stand" with scenarios {
  layout = example_stand.replace(`stand "Setor Norte"`, "")
  expect_fits(layout, `text "galo doido" branco scale 2 fit 4 2`, [
    "line 8: rows 0, columns G -2 A -2 L -2 O -2 D +2 O +2 I +2 D +2 O +2, spots lost 0 (was 56)",
  ])
}

test "every fit has a line, even if nothing moved or nothing is drawn" with scenarios {
  layers = "text ! verde fit 0 0\nfill branco\nart fit 9 9\n.\nend\nhold 2s\n"
    + "scene Dois\ntext \" ! \" verde fit 1 1"
  expect_fits(equal_halves, layers, [
    "line 8: rows 0, columns ! 0, spots lost 6 (was 6)",
    "line 10: rows 0, columns art 0, spots lost 0 (was 0)",
    "line 15: rows 0, columns ! -1, spots lost 0 (was 6)",
  ])
}

test "a letter keeps clear of where earlier text finally stands" with scenarios {
  expect_fits(equal_halves, "text ! verde at 6 1 fit 1 0\ntext ! verde at 6 1 fit 3 0", [
    "line 8: rows 0, columns ! -1, spots lost 0 (was 6)",
    "line 9: rows 0, columns ! +2, spots lost 0 (was 6)",
  ])
}

test "art, shapes, later text and other scenes' text are in nobody's way" with scenarios {
  (before, after) = each(
    ("art at 5 1\nV\nend", ""),
    ("\n\nbox 1 7 verde at 5 1", ""),
    ("\n\n", "text ! verde at 5 1"),
    ("text ! verde at 5 1\nhold 2s\nscene Dois", ""),
  )
  expect_fits(equal_halves, "{before}\ntext ! branco at 6 1 fit 3 0\n{after}", [
    "line 11: rows 0, columns ! -1, spots lost 0 (was 6)",
  ])
}

test "earlier text is in the way even where it's off the stand, or painted over" with scenarios {
  layers = "text ! verde at 13 1\nfill verde\nart at 15 1 fit 9 0\nB\nend"
  expect_fits(equal_halves, layers, ["line 10: rows 0, columns art -4, spots lost 0 (was 1)"])
}

test "the largest scale is fitted, and counted exactly" with scenarios {
  expect_fits(equal_halves, "text HH verde scale 2147483647 at 3 2 fit 40 40", [
    "line 8: rows -1, columns H -2 H -2, spots lost 156,797,324,480,502,300,636 (was 156,797,324,480,502,300,658)",
  ])
}

test "a row counts as movement for every letter, so one letter steps aside instead" with scenarios {
  layout = "rows 8-1 seats 8\nunusable row 1 seats 2"
  expect_fits(layout, `text "! !" verde at 2 2 fit 1 1`, [
    "line 8: rows 0, columns ! -1 ! 0, spots lost 0 (was 1)",
  ])
}
