import server/scenarios { CommandResult }
import ./samples { Files }
import ./script { Mistake }
import ./show_file
import ./stand { Extent }

test "a time is positive, in tenths of a second" {
  expect parse_seconds(each("0s", "-1s", "2", "1.25s", "s")) is none
}

test "a time has no exponent" with scenarios {
  files = Files("row A seats 2", "scene Um\nfill verde\nhold 1e1s\n")
  stderr = "mosaic: a.show:9: expected a time above zero, such as 3s or 1.5s, but found \"1e1s\"\n"
  expect files.run("check a.stand a.show") == CommandResult { exit_code: 1, stderr }
}

// What a time is in tenths of a second, read a character at a time.
fn tenths_in(number: Str) -> Int? {
  var thousandths = 0, place: Int? = none
  for byte in number.bytes {
    if byte == '.' and place is none {
      place = 100
    } else if place is some(worth) {
      thousandths += worth * (try byte.to_digit(10))
      place = worth / 10
    } else {
      thousandths = thousandths * 10 + 1000 * (try byte.to_digit(10))
    }
  }

  if thousandths > 0 and thousandths % 100 == 0 { thousandths / 100 } else { none }
}

const one_seat = Extent { width: 1, height: 1 }

test "a time has only digits and at most one point, wherever it stands" {
  keys = ["", "0", "5", ".", "e", "E", "+", "-", "_", ",", "s"]
  number = "{each(keys)}{each(keys)}{each(keys)}{each("", "0", "1")}"
  tenths = tenths_in(number)
  expect parse_seconds("{number}s")?.units == tenths

  message = "expected a time above zero, such as 3s or 1.5s, but found \"{number}s\""
  for statement in ["limit", "hold", "wipe up by 1 every", "wave up down width 1 by 1 every"] {
    ending = if statement == "limit" { "hold 1s" } else { "limit 1s" }
    text = "show S\nscene S\n{statement} {number}s\n{ending}"
    if tenths is none {
      expect show_file.parse(text, one_seat) fails Mistake { line: 3, message }
    } else {
      expect show_file.parse(text, one_seat) succeeds
    }
  }
}
