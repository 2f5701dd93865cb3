import server/scenarios
import ./samples { Files, picture_of, scene_of, show_on, stand_of }

fn warnings_for(layers: Str, layout: Str) -> List<Text> {
  seating = stand_of(layout)
  design = show_on(seating, scene_of(layers))
  for_show(design, seating).map(warning => warning.message)
}

const aisle_at_column_9 = "rows 7-1 seats 8 aisle 1 seats 6"

test "a letter's stem falls into an aisle, unless the aisle is between letters" {
  expect warnings_for("text ET verde at 1 1", aisle_at_column_9)
    == [`in Um, T (character 2 of "ET") loses 7 of 11 spots (7 in an aisle), from row 7 column 9`]
  expect warnings_for("text ET verde at 4 1", aisle_at_column_9).is_empty()
}

test "each kind of gap is named" {
  layout = "row B seats 2 aisle 1 seats 1\nrow A gap 1 seats 2\nunusable row B seats 2"
  expect warnings_for("art\nVVVV\nVVVV\nend", layout) == [
    "in Um, the art loses 4 of 8 spots (1 in an aisle, 1 on an unusable seat, "
      + "2 past the end of a row), from row B column 2",
  ]
}

test "a stripe or a figure may cross an aisle, but not lose half of itself" {
  expect warnings_for("fill verde\nbox 3 2 branco at 8 1", aisle_at_column_9).is_empty()
  expect warnings_for("box 2 2 branco at 8 1", aisle_at_column_9)
    == ["in Um, the box loses 2 of 4 spots (2 in an aisle), from row 7 column 9"]
  expect warnings_for("stripes vertical 3 verde branco", aisle_at_column_9).is_empty()
  expect warnings_for("stripes vertical 1 verde branco", aisle_at_column_9)
    == ["in Um, stripe 9 loses 7 of 7 spots (7 in an aisle), from row 7 column 9"]
}

test "stripes are lost on a walkway, but not beyond a short row" {
  expect warnings_for(
    "stripes horizontal 1 verde branco",
    "row B seats 4\nrow W gap 4\nrow A seats 1",
  ) == ["in Um, stripe 2 loses 4 of 4 spots (4 in an aisle), from row W column 1"]
}

test "a frame may lose a whole side, and a flag a stripe that's past the ends of the rows" {
  frame = "fill verde\nbox 12 5 branco at 3 1\nbox 8 3 verde at 5 2"
  expect warnings_for(frame, "rows 5-1 seats 2 aisle 2 seats 12").is_empty()
  expect warnings_for("stripes vertical 4 verde branco amarelo", "rows 2-1 gap 4 seats 8")
    .is_empty()
}

test "what runs off the edge is reported, even if it's only an accent" {
  expect warnings_for("text É verde at 1 1", aisle_at_column_9)
    == [`in Um, É (character 1 of "É") runs off the edge of the stand`]
  expect warnings_for("oval 3 3 verde at 99 1", aisle_at_column_9)
    == ["in Um, the oval runs off the edge of the stand"]
  expect warnings_for("text \"I \" verde at 13 1", aisle_at_column_9).is_empty()
}

test "a large letter that's cut off by one seat or one row is reported" {
  layout = "rows 14-1 seats 10"
  expect warnings_for("text T verde scale 2 at 1 1", layout).is_empty()
  expect warnings_for("text T verde scale 2 at {each("2 1", "1 2")}", layout)
    == [`in Um, T (character 1 of "T") runs off the edge of the stand`]
}

test "a detail that's painted over loses nothing" {
  expect warnings_for("text ET verde at 1 1\nfill branco", aisle_at_column_9).is_empty()
}

test "wherever a letter is put, there's a warning exactly if the fans show less than all of it" {
  letter = each("A", "Ç", "Õ", "!", "L")
  layout = "rows 12-7 seats 6 aisle 1 seats 7\nrows 6-1 gap 1 seats 5 aisle 1 seats 6\nunusable row 6 seats 8"
  seating = stand_of(layout)
  ink = picture_of("text {letter} verde", 20, 20).count("V")
  for column in 1..=15 {
    for row in 1..=13 {
      layers = "text {letter} verde at {column} {row}"
      design = show_on(seating, scene_of(layers))
      shown = seating.usable_seats().count(seat => design.track(seat.spot)[0] is not none)
      expect warnings_for(layers, layout).is_empty() == (shown == ink)
    }
  }
}

test "a line's warnings about the edge come before those about its gaps" with scenarios {
  scenes = "scene Um\ntext IT branco at 1 1 fit 1 0\noval 3 3 verde at 6 1\nhold 2s"
  files =
    Files("rows 7-2 seats 4 aisle 1 seats 2\nrow 1 gap 1 seats 3\nunusable row 4 seats 2", scenes)
  expect files.output_of("check a.stand a.show") == """
    SHOW Teste, at Norte
    38 usable seats, 3 different cards, at least 1s between changes

    WARNINGS: 4
      line 8: in Um, T (character 2 of "IT") runs off the edge of the stand
      line 8: in Um, I (character 1 of "IT") loses 2 of 11 spots (1 on an unusable seat, 1 past the end of a row), from row 4 column 2
      line 8: in Um, T (character 2 of "IT") loses 2 of 5 spots (1 in an aisle, 1 past the end of a row), from row 7 column 5
      line 9: in Um, the oval runs off the edge of the stand

    FITTED: 1
      line 8: rows 0, columns I 0 T 0, spots lost 6 (was 6)

    CUES to call
      1  0:00  Um
      2  0:02  sheets down

    """
}
