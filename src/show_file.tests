import ./samples { frames, mistake_in, show_of, spellings }

test "stripes repeat their colors, and every show ends with the sheets down" {
  expect frames("scene S\nstripes vertical 2 verde branco down\nhold 2s", 7, 1)
    == ["VVBB..V", "......."]
  expect frames("scene S\nstripes horizontal 1 verde branco\nhold 2s", 2, 3)[0] == "VV BB VV"
  expect frames("scene S\nstripes diagonal 2 verde branco\nhold 2s", 4, 2)[0] == "VVBB VBBV"
}

test "a later layer covers an earlier one, and each scene starts empty" {
  expect frames("scene S\nfill verde\nfill branco\nhold 2s\nscene T\nhold 2s", 1, 1)
    == ["B", ".", "."]
}

test "holds add up" {
  expect show_of("scene S\nhold 2s\nhold 1.5s\nscene T\nhold 4s", 1, 1).times() == [0, 3.5, 7.5]
}

test "however a color's name is spaced, it's the same color" {
  (one, other) = (each(spellings("azul", "claro")), each(spellings("azul", "claro")))
  expect frames("color L {one} #8080ff\nscene S\nfill {other}\nhold 2s", 1, 1)[0] == "L"
  expect mistake_in("color L {one} #8080ff\ncolor C {other} #0000ff")
    == Mistake { line: 8, message: "two colors are named azul claro" }
}

test "mistakes name their line" {
  (scenes, line, message) = each(
    ("fill verde", 7, "a `scene` line has to come first"),
    ("hold 2s", 7, "a `scene` line has to come first"),
    ("scene S\nscene T", 7, "this scene is never shown: give it a `hold`"),
    ("scene S\nhold 2s\nscene T", 9, "this scene is never shown: give it a `hold`"),
    (
      "scene S\nhold 2s\nfill verde",
      9,
      "this scene is already showing: start a new one to draw more",
    ),
    ("scene S\nfill roxo", 8, `expected a declared color, but found "roxo"`),
    ("scene S\nfill verde branco", 8, `expected the end of the line, but found "branco"`),
    ("scene S\nstripes vertical 2 verde", 8, "expected a declared color, but the line ends"),
    (
      "scene S\nhold 900000000000000000s\nhold 900000000000000000s",
      9,
      "the show is too long to time",
    ),
    ("show Outro", 7, "the show already has a title"),
    (
      "scene S\nhold 2s\nhodl 2s",
      9,
      `expected a statement such as scene, stripes or hold, but found "hodl"`,
    ),
    (
      "color RR roxo #8000ff",
      7,
      `expected one letter or digit to stand for the color, but found "RR"`,
    ),
    (
      "color . roxo #8000ff",
      7,
      `expected one letter or digit to stand for the color, but found "."`,
    ),
    (
      "color R - #8000ff",
      7,
      "sheets are listed like verde/branco or verde/-, so - can't name a color",
    ),
    ("limit 1s", 7, "the show already has a limit"),
    ("color V vinho #800000", 7, "two colors have the letter V"),
    ("color G verde #008000", 7, "two colors are named verde"),
    (`color R "verde " #ff0000`, 7, "two colors are named verde"),
    ("color D down #008000", 7, `"down" means no sheet, so it can't name a color`),
    (
      "color C a/b #008000",
      7,
      "sheets are listed like verde/branco or verde/-, so a/b can't name a color",
    ),
    ("color R roxo #80f", 7, `expected a color such as #0a7d3b, but found "#80f"`),
  )
  expect mistake_in(scenes) == Mistake { line, message }
}

expect mistake_in("")
  == Mistake { line: none, message: "a line such as `scene Listras` is missing" }

test "the limit has to be declared" {
  expect parse("show S\nscene S\nhold 1s", Extent { width: 1, height: 1 }) fails Mistake {
    line: none,
    message: "a line such as `limit 3s` is missing",
  }
}
