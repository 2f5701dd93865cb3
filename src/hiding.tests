// These tests run the real main on a simulated machine.
import server/scenarios { run_command }
import ./samples { output_of, with_files }

const split_stand = "rows 7-1 seats 5 aisle 2 seats 7"

test "whoever prints cards or packing lists is told of a letter that vanishes into a box"
    with scenarios {
  scene = "scene Um\nfill verde\nbox 5 7 branco at 1 1\ntext I branco at 5 1 fit 3 0\nhold 2s\n"
  warning = `in Um, I (character 1 of "I") has 11 spots hidden after fitting (was 2)`
  with_files(split_stand, scene, () => {
    stderr = "mosaic: a.show:10: warning: {warning}\n"
    expect output_of("cards a.stand a.show", stderr) == """
      CARD 1 (35 seats)
      row 7: 1-5
      row 6: 1-5
      row 5: 1-5
      row 4: 1-5
      row 3: 1-5
      row 2: 1-5
      row 1: 1-5
      sheet 1: branco/verde
        cue 1  0:00  raise  branco  sheet 1
        cue 2  0:02  lower

      CARD 2 (49 seats)
      row 7: 6-12
      row 6: 6-12
      row 5: 6-12
      row 4: 6-12
      row 3: 6-12
      row 2: 6-12
      row 1: 6-12
      sheet 1: branco/verde
        cue 1  0:00  raise  verde  sheet 1
        cue 2  0:02  lower

      """
    expect run_command("packing a.stand a.show").stderr == stderr
    expect output_of("plan a.stand a.show").contains("WARNINGS: 1\n  line 10: {warning}\n")
  })
}

test "check tells of more hidden spots than as written, and not of as many" with scenarios {
  scenes = """
    scene Um
    text I branco at 5 1 fit 1 0
    box 1 1 azul at 4 1
    hold 2s
    scene Dois
    text I branco at 5 1 fit 3 0
    box 14 1 azul at 1 4
    hold 2s
    scene Tres
    box 2 7 verde at 4 1
    art at 5 1 fit 1 0
    AV
    end
    hold 2s
    """
  with_files(split_stand, scenes, () => {
    expect output_of("check a.stand a.show") == """
      SHOW Teste, at Norte
      84 usable seats, 9 different cards, at least 1s between changes

      WARNINGS: 3
        line 8: in Um, I (character 1 of "I") loses 2 of 10 spots (2 in an aisle), from row 7 column 6
        line 8: in Um, I (character 1 of "I") has 1 spot hidden after fitting (was 0)
        line 17: in Tres, the art has 1 spot hidden after fitting (was 0)

      FITTED: 3
        line 8: rows 0, columns I -1, spots lost 2 (was 9)
        line 12: rows 0, columns I -2, spots lost 0 (was 9)
        line 17: rows 0, columns art -1, spots lost 0 (was 1)

      CUES to call
        1  0:00  Um
        2  0:02  Dois
        3  0:04  Tres
        4  0:06  sheets down

      """
  })
}
