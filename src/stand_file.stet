// Reads a stand file. README.md describes its statements.
import ./script { Count, Line, Mistake }
import ./stand { Row, Seat, Spot, Stand }

const max_columns = 2000
const max_rows = 200

spec fn are_laid_out(rows: Map<Text, List<Seat>>) -> Bool {
  rows.size <= max_rows and every y, row in rows.entry_list() {
    stand.is_laid_out(row.value, y) and every seat in row.value { seat.spot.x < max_columns }
  }
}

pub fn parse(text: Str) -> Stand {
  var name: Text? = none, rows = Map<Text, List<Seat>>()
  var lines = script.lines(text)
  loop {
    invariant are_laid_out(rows)

    var line = lines.pop_front() else break
    match line.word("a statement") {
      "stand" => {
        if name is not none { fail line.mistake("the stand already has a name") }
        name = line.word("the stand's name")
      }
      "row" => {
        names = RowNames.one(line.name("the row's name"))
        add_rows(edit rows, names, edit line)
      }
      "rows" => {
        names = read_row_range(edit line)
        add_rows(edit rows, names, edit line)
      }
      "unusable" => mark_unusable(edit rows, edit line)
      other => fail line.unexpected("stand, row, rows or unusable", other)
    }

    line.finish()
  }

  stand_name = name else fail script.missing("stand Norte")
  seating = Stand(stand_name, rows.map((row_name, seats) => Row { name: row_name, seats }))
  if seating.usable_seats().is_empty() {
    fail Mistake { line: none, message: "the stand has no usable seats" }
  }

  seating
}

fn add_rows(edit rows: Map<Text, List<Seat>>, names: RowNames, edit line: Line) {
  proved require are_laid_out(rows)
  claim are_laid_out(rows)

  if rows.size + names.size() > max_rows {
    fail line.mistake("a stand can have at most {max_rows} rows")
  }

  columns = read_columns(edit line)
  for i in 0..names.size() {
    name = names.at(i)
    if rows.has(name) { fail line.mistake("row {name} is described twice") }
    y = rows.size
    rows[name] = columns.map((number, x) => Seat { number, spot: Spot { x, y } })
  }
}

// From left to right, and within the limit.
spec fn go_rightward(columns: Map<Int, Int>) -> Bool {
  entries = columns.entry_list()
  every j in 0..entries.size {
    0 <= entries[j].value < max_columns and every i in 0..j { entries[i].value < entries[j].value }
  }
}

// Reads a layout such as `gap 2 seats 10 aisle 2 seats 101-110`, and returns each seat's column by
// its number.
fn read_columns(edit line: Line) -> Map<Int, Int> {
  claim if succeeds { go_rightward(result) }

  var columns = Map<Int, Int>(), x = 0, last_number = 0
  loop {
    invariant x >= 0 and go_rightward(columns)
    invariant every entry in columns.entry_list() { entry.value < x }

    match line.word("seats, aisle or gap") {
      "aisle" | "gap" => {
        x += line.value("a width from 1 to {max_columns.with_commas()}", script.parse_amount)
        check_columns(x, line)
      }
      "seats" => {
        numbers = line.value("a count such as 20, or numbers such as 101-120", word => {
          count = script.parse_amount(word) else return number_range(word, max_columns)
          Range(last_number + 1, last_number + count)
        })

        check_columns(x + numbers.size(), line)
        for i in 0..numbers.size() {
          invariant x >= 0 and go_rightward(columns)

          number = numbers.at(i)
          if columns.has(number) { fail line.mistake("two seats have the number {number}") }
          columns[number] = x
          x += 1
          last_number = number
        }
      }
      other => fail line.unexpected("seats, aisle or gap", other)
    }

    if line.is_done() { return columns }
  }
}

fn check_columns(count: Int, line: Line) {
  if count > max_columns {
    fail line.mistake("a row can have at most {max_columns.with_commas()} columns")
  }
}

// Reads `row A seats 3 7-9` or `rows A-C seats 3`.
fn mark_unusable(edit rows: Map<Text, List<Seat>>, edit line: Line) {
  proved require are_laid_out(rows)
  claim are_laid_out(rows)

  names: RowNames = match line.word("row or rows") {
    "row" => :one(line.name("the row's name"))
    "rows" => read_row_range(edit line)
    other => fail line.unexpected("row or rows", other)
  }

  line.keyword("seats")
  var ranges: List<Range> = [read_seat_numbers(edit line)]
  while not line.is_done() { ranges.push(read_seat_numbers(edit line)) }
  for i in 0..names.size() {
    invariant are_laid_out(rows)

    name = names.at(i)
    edit seats = rows.get(name) else fail line.mistake("there's no row {name} above this line")
    for numbers in ranges {
      for j in 0..numbers.size() {
        edit seat = seats.first_where(each => each.number == numbers.at(j))
          else fail line.mistake("row {name} has no seat {numbers.digits_at(j)}")
        seat.is_usable = false
      }
    }
  }
}

fn read_seat_numbers(edit line: Line) -> Range {
  line.value("a seat's number, or numbers such as 7-9", word => number_range(word, max_columns))
}

// The rows that a line is about. Numbers are padded with zeros to `length`, and a range of letters
// holds their codes.
type RowNames = one(Text) | numbers(Range, length: Size) | letters(Range)

fn RowNames.size(self) -> Int {
  match self {
    :one(_) => 1
    :numbers(range, _) | :letters(range) => range.size()
  }
}

fn RowNames.at(self, i: Int) -> Text {
  match self {
    :one(name) => name
    :numbers(range, length) => range.digits_at(i).pad_start(length, '0')
    :letters(range) => "{Char(u8(range.at(i)))}"
  }
}

fn read_row_range(edit line: Line) -> RowNames {
  line.value("rows such as 20-1 or A-F", word => {
    if not word.has('-') { return none }  // A lone number would look like a count.
    numbers = number_range(word, max_rows) else return letter_range(word)
    padded_ends = word.split('-').filter(end => end.starts_with("0"))
    RowNames.numbers(numbers, padded_ends.map(end => end.size).max() else 0)
  })
}

// Reads `7`, `7-9` or `9-7`. Its ends have to be Counts, unless it has more than `limit` numbers,
// since then the caller has a better reason to refuse it.
fn number_range(word: Str, limit: Int) -> Range? {
  (from, to) = word.cut('-')
  (first, last) = (try script.parse_amount(from), try script.parse_amount(to else from))
  range = Range { first, last, first_digits: from[from.skip(0, "0")..] }
  if Count.of(max(first, last)) is none and range.size() <= limit { none } else { range }
}

fn letter_range(word: Str) -> RowNames? {
  [first, '-', last] = word.bytes else return none
  if first is not 'A'..='Z' or last is not 'A'..='Z' { return none }
  RowNames.letters(Range(first, last))
}

// Counts up or down from `first` to `last`, inclusive. A slip can make it too long to list, and can
// make its first number too large for `first` to hold exactly.
data Range { first: Int, last: Int, first_digits: Text }

fn Range.new(first: Int, last: Int) -> Range { Range { first, last, first_digits: "{first}" } }

fn Range.size(self) -> Int { (@last - @first).abs() + 1 }

fn Range.at(self, i: Int) -> Int { @first + i * (@last - @first).sign() }

fn Range.digits_at(self, i: Int) -> Text {
  if i == 0 { @first_digits } else { "{@at(i)}" }
}
