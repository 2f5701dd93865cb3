// Reads a stand file. README.md describes its statements.
import ./ranges { Range, RowNames }
import ./script { Line, Mistake }
import ./stand { Row, Seat, Spot, Stand }

const max_columns = 2000
const max_rows = 200

spec fn are_laid_out(rows: Map<Text, List<Seat>>) -> Bool {
  rows.size <= max_rows and every y, row in rows.entry_list() {
    stand.is_laid_out(row.value, y) and every seat in row.value { seat.spot.x < max_columns }
  }
}

pub fn parse(text: Str) -> Stand {
  var name: Text? = none, rows = Map<Text, List<Seat>>()
  var lines = script.lines(text)
  loop {
    invariant are_laid_out(rows)

    var line = lines.pop_front() else break
    if line.accept("stand") {
      if name is not none { fail line.mistake("the stand already has a name") }
      name = line.word("the stand's name")
    } else if line.accept("unusable") {
      mark_unusable(edit rows, edit line)
    } else {
      add_rows(edit rows, edit line)
    }

    line.finish()
  }

  stand_name = name else fail script.missing("stand Norte")
  seating = Stand(stand_name, rows.map((row_name, seats) => Row { name: row_name, seats }))
  if seating.usable_seats().is_empty() {
    fail Mistake { line: none, message: "the stand has no usable seats" }
  }

  seating
}

// Reads `row A` or `rows A-C`. `wanted` has all the words that could stand here.
fn read_row_names(edit line: Line, wanted: Str) -> RowNames {
  match line.word(wanted) {
    "row" => RowNames.one(line.name("the row's name"))
    "rows" => line.value("rows such as 20-1 or A-F", word => ranges.parse_rows(word, max_rows))
    other => fail line.unexpected(wanted, other)
  }
}

// Reads a line such as `rows A-C seats 20`.
fn add_rows(edit rows: Map<Text, List<Seat>>, edit line: Line) {
  proved require are_laid_out(rows)
  claim are_laid_out(rows)

  names = read_row_names(edit line, "stand, row, rows or unusable")
  if rows.size + names.size() > max_rows {
    fail line.mistake("a stand can have at most {max_rows} rows")
  }

  columns = read_columns(edit line)
  for i in 0..names.size() {
    name = names.at(i)
    if rows.has(name) { fail line.mistake("row {name} is described twice") }
    y = rows.size
    rows[name] = columns.map((number, x) => Seat { number, spot: Spot { x, y } })
  }
}

// From left to right, and within the limit.
spec fn go_rightward(columns: Map<Int, Int>) -> Bool {
  entries = columns.entry_list()
  every j in 0..entries.size {
    0 <= entries[j].value < max_columns and every i in 0..j { entries[i].value < entries[j].value }
  }
}

// Reads a layout such as `gap 2 seats 10 aisle 2 seats 101-110`, and returns each seat's column by
// its number.
fn read_columns(edit line: Line) -> Map<Int, Int> {
  claim if succeeds { go_rightward(result) }

  var columns = Map<Int, Int>(), x = 0, last_number = 0
  loop {
    invariant x >= 0 and go_rightward(columns)
    invariant every entry in columns.entry_list() { entry.value < x }

    match line.word("seats, aisle or gap") {
      "aisle" | "gap" => {
        x += line.value("a width from 1 to {max_columns.with_commas()}", script.parse_amount)
        check_columns(x, line)
      }
      "seats" => {
        numbers = line.value("a count such as 20, or numbers such as 101-120", word => {
          count = script.parse_amount(word) else return ranges.parse_numbers(word, max_columns)
          Range { first: last_number + 1, last: last_number + count }
        })

        check_columns(x + numbers.size(), line)
        for i in 0..numbers.size() {
          invariant x >= 0 and go_rightward(columns)

          number = numbers.at(i)
          if columns.has(number) { fail line.mistake("two seats have the number {number}") }
          columns[number] = x
          x += 1
          last_number = number
        }
      }
      other => fail line.unexpected("seats, aisle or gap", other)
    }

    if line.is_done() { return columns }
  }
}

fn check_columns(count: Int, line: Line) {
  if count > max_columns {
    fail line.mistake("a row can have at most {max_columns.with_commas()} columns")
  }
}

// Reads `row A seats 3 7-9` or `rows A-C seats 3`.
fn mark_unusable(edit rows: Map<Text, List<Seat>>, edit line: Line) {
  proved require are_laid_out(rows)
  claim are_laid_out(rows)

  names = read_row_names(edit line, "row or rows")
  line.keyword("seats")
  var listed: List<ListedSeats> = [read_listed_seats(edit line)]
  while not line.is_done() { listed.push(read_listed_seats(edit line)) }
  for i in 0..names.size() {
    invariant are_laid_out(rows)

    name = names.at(i)
    edit seats = rows.get(name) else fail line.mistake("there's no row {name} above this line")
    for ListedSeats { word, numbers } in listed {
      for j in 0..numbers.size() {
        edit seat = seats.first_where(each => each.number == numbers.at(j)) else {
          missing = if j == 0 { first_number_in(word) } else { "{numbers.at(j)}" }
          fail line.mistake("row {name} has no seat {missing}")
        }

        seat.is_usable = false
      }
    }
  }
}

// A word such as `7-9` in an `unusable` line, and the seats that it stands for.
data ListedSeats { word: Text, numbers: Range }

fn read_listed_seats(edit line: Line) -> ListedSeats {
  line.value("a seat's number, or numbers such as 7-9", word => {
    ListedSeats { word, numbers: try ranges.parse_numbers(word, max_columns) }
  })
}

// A slip can make it too large for a Range to hold, and a refusal has to quote it exactly.
fn first_number_in(word: Str) -> Text { word[word.skip(0, "0")..].cut('-').0 }
