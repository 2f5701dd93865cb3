// Each digit is what a letter loses at one place, and # is a place where it may not stand. A comma
// is between two letters of a word, and a space between two words.
fn columns_for(line: Str) -> List<Int>? {
  var letters = List<Letter>()
  for word in line.words() {
    parts = word.split(',').list()
    for i, part in parts {
      losses: List<i128?> = part.bytes.map(digit => digit.to_digit(10).map(n => i128(n)))
      letters.push(Letter { losses, joins_next: i + 1 < parts.size })
    }
  }

  best(letters, letters[0].losses.size / 2)?.columns
}

test "the fewest lost spots come first, however uneven the word" {
  expect columns_for("01111,11110") == [-2, 2]
}

test "letters never come closer, even across a space" {
  expect columns_for(each("220,011", "220 011")) == [1, 1]
}

test "added columns are shared out within a word, but left at a space" {
  expect columns_for("11011,00000,11110") == [0, 1, 2]
  expect columns_for("11011 00000,11110") == [0, 2, 2]
  expect columns_for("11011,00000 11110") == [0, 0, 2]
}

test "then the least movement wins, and then the leftmost, from the first letter on" {
  expect columns_for("01101") == [1]
  expect columns_for("010") == [-1]
  expect columns_for("010,010") == [-1, -1]
  expect columns_for("0111111,0001000,1111110") == [-3, -1, 3]
}

test "a letter never takes a place that's barred, and there may be no spacing left" {
  expect columns_for("#9#,011") == [0, 0]
  expect columns_for(each("###", "##0 00#")) is none
}
