// The ranges of a stand file, such as `7-9` for seats, and `10-08` or `A-F` for rows.
import ./script { Count }

// Counts up or down from `first` to `last`, inclusive. A slip can make it too long to list.
pub data Range { first: Int, last: Int }

pub fn Range.size(self) -> Int { (@last - @first).abs() + 1 }

pub fn Range.at(self, i: Int) -> Int { @first + i * (@last - @first).sign() }

// Reads `7`, `7-9` or `9-7`.
pub fn parse_numbers(word: Str, limit: Int) -> Range? {
  (from, to) = word.cut('-')
  numbers_between(from, to else from, limit)
}

// The ends have to be Counts, unless the range has more than `limit` numbers, since then the caller
// has a better reason to refuse it. Such an end is an Amount, so it may be less than what's
// written.
fn numbers_between(from: Str, to: Str, limit: Int) -> Range? {
  range = Range { first: try script.parse_amount(from), last: try script.parse_amount(to) }
  if Count.of(max(range.first, range.last)) is none and range.size() <= limit {
    none
  } else {
    range
  }
}

fn letters_between(from: Str, to: Str) -> Range? {
  [first] = from.bytes else return none
  [last] = to.bytes else return none
  if first is 'A'..='Z' and last is 'A'..='Z' { Range { first, last } } else { none }
}

// The rows that a line is about. Zeros make each name at least `length` long.
pub type RowNames { names: List<Text>, length: Size = 0 }

pub fn RowNames.one(name: Str) -> RowNames { RowNames { names: [name] } }

pub fn RowNames.size(self) -> Size { @names.size }

pub fn RowNames.at(self, i: Size) -> Text { @names[i].pad_start(@length, '0') }

// Reads `20-1`, `10-08` or `A-F`. Numbers are listed only as far as one past the `limit`, which is
// already more rows than a stand can have.
pub fn parse_rows(word: Str, limit: Int) -> RowNames? {
  (from, some(to)) = word.cut('-') else return none  // A lone number would look like a count.
  if letters_between(from, to) is some(codes) {
    return RowNames { names: List.filled_by(codes.size(), i => "{Char(u8(codes.at(i)))}") }
  }

  numbers = try numbers_between(from, to, limit)
  var names: List<Text> = [from]
  for i in 1..min(numbers.size(), limit + 1) { names.push("{numbers.at(i)}") }
  RowNames { names, length: max(length_set_by(from), length_set_by(to)) }
}

fn length_set_by(end: Str) -> Size {
  if end.starts_with("0") { end.size } else { 0 }
}
