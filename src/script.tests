test "quotes, comments, blank lines and a byte-order mark" {
  var found = lines("\u{feff}// heading\r\n\r\ntext \"A // B\"\t3 // why\r\n")
  expect found.size == 1
  edit line = found[0]
  expect line.number == 3
  expect not line.accept("fill")
  line.keyword("text")
  expect line.word("the words") == "A // B"
  expect line.count("a scale") == 3
  line.finish()
  expect line.word("more") fails Mistake { line: 3, message: "expected more, but the line ends" }
}

test "a comment needs no space before it" {
  expect lines("scene Gol//draft") == lines("scene Gol")
  expect lines("hold 2s// or 3s") == lines("hold 2s")
}

test "a comment at the end of any line changes nothing" {
  words = ["a", "#00ff00", "1/2", "/b", "ã", "\"a b\"", "\"a//b\""]
  statement = "{each(words)}{each(" ", "\t")}{each(words)}"
  comment = "{each("", " ", "\t")}//{each("", "c", " c d", "/", "\"", " // c")}"
  expect lines(statement + comment) == lines(statement)
  expect lines(statement)[0].words.size == 2
}

test "an accent is the same however it was typed" { expect lines("a\u{303}") == lines("ã") }

expect lines("a \"b") fails Mistake { line: 1, message: "a closing quote is missing" }
expect lines("a \" \"") fails Mistake { line: 1, message: "there's nothing between the quotes" }
expect lines("\na\u{1b}[2J") fails Mistake { line: 2, .. }

test "a count is a whole number from 1 up" {
  expect parse_count(each("0", "-1", "1.5", "", "2147483648", "99999999999999999999")) is none
}
