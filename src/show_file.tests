import server/scenarios { CommandResult }
import ./samples { Files, frames, mistake_in, show_of, spellings }

test "stripes repeat their colors, and every show ends with the sheets down" {
  expect frames("scene S\nstripes vertical 2 verde branco down\nhold 2s", 7, 1)
    == ["VVBB..V", "......."]
  expect frames("scene S\nstripes horizontal 1 verde branco\nhold 2s", 2, 3)[0] == "VV BB VV"
  expect frames("scene S\nstripes diagonal 2 verde branco\nhold 2s", 4, 2)[0] == "VVBB VBBV"
}

test "a later layer covers an earlier one, and each scene starts empty" {
  expect frames("scene S\nfill verde\nfill branco\nhold 2s\nscene T\nhold 2s", 1, 1)
    == ["B", ".", "."]
}

test "holds add up" {
  expect show_of("scene S\nhold 2s\nhold 1.5s\nscene T\nhold 4s", 1, 1).times() == [0, 3.5, 7.5]
}

test "however a color's name is spaced, it's the same color" {
  (one, other) = (each(spellings("azul", "claro")), each(spellings("azul", "claro")))
  expect frames("color L {one} #8080ff\nscene S\nfill {other}\nhold 2s", 1, 1)[0] == "L"
  expect mistake_in("color L {one} #8080ff\ncolor C {other} #0000ff")
    == Mistake { line: 8, message: "two colors are named azul claro" }
}

test "mistakes name their line" {
  (scenes, line, message) = each(
    ("fill verde", 7, "a `scene` line has to come first"),
    ("hold 2s", 7, "a `scene` line has to come first"),
    ("scene S\nscene T", 7, "this scene is never shown: give it a `hold`"),
    ("scene S\nhold 2s\nscene T", 9, "this scene is never shown: give it a `hold`"),
    (
      "scene S\nhold 2s\nfill verde",
      9,
      "this scene is already showing: start a new one to draw more",
    ),
    ("scene S\nfill roxo", 8, `expected a declared color, but found "roxo"`),
    ("scene S\nfill verde branco", 8, `expected the end of the line, but found "branco"`),
    ("scene S\nstripes vertical 2 verde", 8, "expected a declared color, but the line ends"),
    (
      "scene S\nhold 900000000000000000s\nhold 900000000000000000s",
      9,
      "the show is too long to time",
    ),
    ("show Outro", 7, "the show already has a title"),
    (
      "scene S\nhold 2s\nhodl 2s",
      9,
      `expected a statement such as scene, stripes or hold, but found "hodl"`,
    ),
    (
      "color RR roxo #8000ff",
      7,
      `expected one letter or digit to stand for the color, but found "RR"`,
    ),
    (
      "color . roxo #8000ff",
      7,
      `expected one letter or digit to stand for the color, but found "."`,
    ),
    (
      "color R - #8000ff",
      7,
      "sheets are listed like verde/branco or verde/-, so - can't name a color",
    ),
    ("limit 1s", 7, "the show already has a limit"),
    ("color V vinho #800000", 7, "two colors have the letter V"),
    ("color G verde #008000", 7, "two colors are named verde"),
    (`color R "verde " #ff0000`, 7, "two colors are named verde"),
    ("color D down #008000", 7, `"down" means no sheet, so it can't name a color`),
    (
      "color C a/b #008000",
      7,
      "sheets are listed like verde/branco or verde/-, so a/b can't name a color",
    ),
    ("color R roxo #80f", 7, `expected a color such as #0a7d3b, but found "#80f"`),
  )
  expect mistake_in(scenes) == Mistake { line, message }
}

test "a time is positive, in tenths of a second" {
  expect parse_seconds(each("0s", "-1s", "2", "1.25s", "s")) is none
}

test "a time has no exponent" with scenarios {
  files = Files("row A seats 2", "scene Um\nfill verde\nhold 1e1s\n")
  stderr = "mosaic: a.show:9: expected a time above zero, such as 3s or 1.5s, but found \"1e1s\"\n"
  expect files.run("check a.stand a.show") == CommandResult { exit_code: 1, stderr }
}

// What a time is in tenths of a second, read a character at a time.
fn tenths_in(number: Str) -> Int? {
  var thousandths = 0, place: Int? = none
  for byte in number.bytes {
    if byte == '.' and place is none {
      place = 100
    } else if place is some(worth) {
      thousandths += worth * (try byte.to_digit(10))
      place = worth / 10
    } else {
      thousandths = thousandths * 10 + 1000 * (try byte.to_digit(10))
    }
  }

  if thousandths > 0 and thousandths % 100 == 0 { thousandths / 100 } else { none }
}

const one_seat = Extent { width: 1, height: 1 }

test "a time has only digits and at most one point, wherever it stands" {
  keys = ["", "0", "5", ".", "e", "E", "+", "-", "_", ",", "s"]
  number = "{each(keys)}{each(keys)}{each(keys)}{each("", "0", "1")}"
  tenths = tenths_in(number)
  expect parse_seconds("{number}s")?.units == tenths

  message = "expected a time above zero, such as 3s or 1.5s, but found \"{number}s\""
  for statement in ["limit", "hold", "wipe up by 1 every", "wave up down width 1 by 1 every"] {
    ending = if statement == "limit" { "hold 1s" } else { "limit 1s" }
    text = "show S\nscene S\n{statement} {number}s\n{ending}"
    if tenths is none {
      expect parse(text, one_seat) fails Mistake { line: 3, message }
    } else {
      expect parse(text, one_seat) succeeds
    }
  }
}

expect mistake_in("")
  == Mistake { line: none, message: "a line such as `scene Listras` is missing" }

test "the limit has to be declared" {
  expect parse("show S\nscene S\nhold 1s", one_seat) fails Mistake {
    line: none,
    message: "a line such as `limit 3s` is missing",
  }
}
