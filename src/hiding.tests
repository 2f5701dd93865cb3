// These tests run the real main on a simulated machine.
import server/scenarios
import ./samples { Files, scene_of }

const wider_on_the_right = "rows 7-1 seats 5 aisle 2 seats 7"

test "whoever prints cards or packing lists is told of a letter that vanishes into a box"
    with scenarios {
  scene = "scene Um\nfill verde\nbox 5 7 branco at 1 1\ntext I branco at 5 1 fit 3 0\nhold 2s\n"
  warning = `in Um, I (character 1 of "I") has 11 spots hidden after fitting (was 2)`
  files = Files(wider_on_the_right, scene)
  stderr = "mosaic: a.show:10: warning: {warning}\n"
  expect files.output_of("cards a.stand a.show", stderr) == """
    CARD 1 (35 seats)
    row 7: 1-5
    row 6: 1-5
    row 5: 1-5
    row 4: 1-5
    row 3: 1-5
    row 2: 1-5
    row 1: 1-5
    sheet 1: branco/verde
      cue 1  0:00  raise  branco  sheet 1
      cue 2  0:02  lower

    CARD 2 (49 seats)
    row 7: 6-12
    row 6: 6-12
    row 5: 6-12
    row 4: 6-12
    row 3: 6-12
    row 2: 6-12
    row 1: 6-12
    sheet 1: branco/verde
      cue 1  0:00  raise  verde  sheet 1
      cue 2  0:02  lower

    """
  expect files.run("packing a.stand a.show").stderr == stderr
  expect files.output_of("plan a.stand a.show").contains("WARNINGS: 1\n  line 10: {warning}\n")
}

test "check tells of more hidden spots than as written, and not of as many" with scenarios {
  scenes = """
    scene Um
    text I branco at 5 1 fit 1 0
    box 1 1 azul at 4 1
    hold 2s
    scene Dois
    text I branco at 5 1 fit 3 0
    box 14 1 azul at 1 4
    hold 2s
    scene Tres
    box 2 7 verde at 4 1
    art at 5 1 fit 1 0
    AV
    end
    hold 2s
    """
  files = Files(wider_on_the_right, scenes)
  expect files.output_of("check a.stand a.show") == """
    SHOW Teste, at Norte
    84 usable seats, 9 different cards, at least 1s between changes

    WARNINGS: 3
      line 8: in Um, I (character 1 of "I") loses 2 of 10 spots (2 in an aisle), from row 7 column 6
      line 8: in Um, I (character 1 of "I") has 1 spot hidden after fitting (was 0)
      line 17: in Tres, the art has 1 spot hidden after fitting (was 0)

    FITTED: 3
      line 8: rows 0, columns I -1, spots lost 2 (was 9)
      line 12: rows 0, columns I -2, spots lost 0 (was 9)
      line 17: rows 0, columns art -1, spots lost 0 (was 1)

    CUES to call
      1  0:00  Um
      2  0:02  Dois
      3  0:04  Tres
      4  0:06  sheets down

    """
}

fn expect_hidden(layout: Str, layers: Str, warnings: [Str]) {
  files = Files(layout, scene_of(layers))
  found = files.output_of("check a.stand a.show").lines().filter(line => line.contains(" hidden "))
  expect found.join("\n") == warnings.map(warning => "  line {warning}").join("\n")
}

test "a later line hides a spot whatever it draws, and an earlier one only by its color"
    with scenarios {
  art = "art at 6 1 fit 1 0\nB\nend"
  warning = "in Um, the art has 1 spot hidden after fitting (was 0)"
  for paint in ["branco", "verde", "down"] {
    expect_hidden(wider_on_the_right, "{art}\nbox 1 1 {paint} at 5 1", ["8: {warning}"])
  }

  expect_hidden(wider_on_the_right, "{art}\nart at 4 1\nV.\nend", [])
  expect_hidden(wider_on_the_right, "box 1 1 branco at 5 1\n{art}", ["9: {warning}"])
  expect_hidden(
    wider_on_the_right,
    "box 1 1 branco at 5 1\nfill {each("verde", "down")}\n{art}",
    [],
  )
}

test "a hidden spot needn't have a seat, but has to be on the stand" with scenarios {
  expect_hidden(wider_on_the_right, "art at 6 1 fit 1 0\nB\nend\nfill verde", [])
  expect_hidden(wider_on_the_right, "art at 15 1 fit 1 0\nB\nend\nbox 9 1 verde at 14 1", [
    "8: in Um, the art has 1 spot hidden after fitting (was 0)",
  ])
}

test "a letter isn't hidden by its own line, even where it was written" with scenarios {
  // The first ! ends up where the second was written.
  layout = "rows 7-1 seats 1 aisle 2 seats 4"
  expect_hidden(layout, "text !! branco at 2 1 fit 2 0\nbox 1 1 verde at 6 1", [
    `8: in Um, ! (character 2 of "!!") has 1 spot hidden after fitting (was 0)`,
  ])
}

test "other lines are taken where they finally stand" with scenarios {
  expect_hidden(wider_on_the_right, "art at 6 1 fit 1 0\nB\nend\nart at 6 1 fit 1 0\nV\nend", [
    "8: in Um, the art has 1 spot hidden after fitting (was 0)",
  ])
}

test "art that stays put gets no warning when a letter moves onto it" with scenarios {
  expect_hidden(wider_on_the_right, "art at 5 1\nV\nend\ntext ! branco at 6 1 fit 1 0", [])
}

test "hidden spots are counted at the largest scale" with scenarios {
  layers = "fill branco\ntext H branco scale 2147483647 at 3 1 fit 40 0"
  expect_hidden("rows 50-1 seats 30", layers, [
    `9: in Um, H (character 1 of "H") has 1,500 spots hidden after fitting (was 1,400)`,
  ])
}
