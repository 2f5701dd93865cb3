// A stand is a grid as it's seen from the pitch, in which only some spots have a seat.
import ./script { Count, Line, Mistake }

// Counted from 0, at the top left.
pub data Spot { x: Int, y: Int }

// The size of a grid, in seats and rows.
pub data Extent { width: Int, height: Int }

pub spec fn Extent.has(self, spot: Spot) -> Bool { 0 <= spot.x < @width and 0 <= spot.y < @height }

pub data Seat { number: Int, spot: Spot, is_usable: Bool = true }
pub data Row { name: Text, seats: List<Seat> }

// The seats of row `y` are in order from the left, and no two have the same spot or number.
pub spec fn is_laid_out(seats: [Seat], y: Int) -> Bool {
  (every seat in seats { seat.spot.y == y and seat.spot.x >= 0 }) and every j in 0..seats.size {
    every i in 0..j {
      seats[i].spot.x < seats[j].spot.x and seats[i].number != seats[j].number
    }
  }
}

// The rows are in order from the top. A row's name and a number are enough to find a seat.
pub type Stand {
  pub readonly name: Text,
  pub readonly rows: List<Row>,
  pub readonly extent: Extent,
}
  claim @extent.height == @rows.size
  claim every y, row in @rows { is_laid_out(row.seats, y) }
  claim every row in @rows {
    every seat in row.seats { seat.spot.x < @extent.width }
  }
  claim every j in 0..@rows.size {
    every i in 0..j { @rows[i].name != @rows[j].name }
  }
  claim is_centered(@rows, @extent.width)
  claim @rows.size <= 200 and every row in @rows {
    every seat in row.seats { seat.spot.x < 2000 }
  }

// The middle of the picture is the middle of the seats: in a mirror, none is further out.
spec fn is_centered(rows: [Row], width: Int) -> Bool {
  every row in rows {
    every seat in row.seats { spans(rows, width - 1 - seat.spot.x) }
  }
}

spec fn spans(rows: [Row], x: Int) -> Bool {
  (any row in rows {
    any seat in row.seats { seat.spot.x <= x }
  })
    and any row in rows {
      any seat in row.seats { seat.spot.x >= x }
    }
}

spec fn are_laid_out(rows: Map<Text, List<Seat>>) -> Bool {
  every y, row in rows.entry_list() { is_laid_out(row.value, y) }
}

// A row at a time from the top, and from the left in each. So no seat comes twice.
pub spec fn in_walking_order(seats: [Seat]) -> Bool {
  every j in 0..seats.size {
    every i in 0..j {
      (seats[i].spot.y, seats[i].spot.x) < (seats[j].spot.y, seats[j].spot.x)
    }
  }
}

// `seats` has each of the stand's usable seats once, and nothing else.
pub spec fn is_roll_of(seats: [Seat], seating: Stand) -> Bool {
  in_walking_order(seats)
    and (every row in seating.rows {
      every seat in row.seats {
        if seat.is_usable { seats.has(seat) }
      }
    })
    and every seat in seats {
      seat.is_usable
        and 0 <= seat.spot.y < seating.rows.size
        and seating.rows[seat.spot.y].seats.has(seat)
    }
}

pub fn Stand.usable_seats(self) -> List<Seat> {
  claim is_roll_of(result, self)

  @rows.flat_map(row => row.seats.filter(seat => seat.is_usable))
}

pub fn Stand.row_name(self, seat: Seat) -> Str { @rows[seat.spot.y].name }

pub fn parse(text: Str) -> Stand {
  var name: Text? = none, rows = Map<Text, List<Seat>>()
  var lines = script.lines(text)
  loop {
    invariant are_laid_out(rows)

    var line = lines.pop_front() else break
    match line.word("a statement") {
      "stand" => {
        if name is not none { fail line.mistake("the stand already has a name") }
        name = line.word("the stand's name")
      }
      "row" => {
        names: List<Text> = [line.name("the row's name")]
        add_rows(edit rows, names, edit line)
      }
      "rows" => {
        names = read_row_range(edit line)
        add_rows(edit rows, names, edit line)
      }
      "unusable" => mark_unusable(edit rows, edit line)
      other => fail line.unexpected("stand, row, rows or unusable", other)
    }

    line.finish()
  }

  described = rows.map((row_name, seats) => Row { name: row_name, seats })
  stand = Stand {
    name: name else fail script.missing("stand Norte"),
    extent: Extent { width: width_of(described), height: described.size },
    rows: described,
  }

  if stand.usable_seats().is_empty() {
    fail Mistake { line: none, message: "the stand has no usable seats" }
  }

  stand
}

// The picture has as much room to the right of the seats as the file leaves to their left.
fn width_of(rows: [Row]) -> Int {
  proved require every y, row in rows { is_laid_out(row.seats, y) }
  claim every row in rows {
    every seat in row.seats { seat.spot.x < result }
  }

  claim is_centered(rows, result)

  columns = rows.flat_map(row => row.seats.map(seat => seat.spot.x))
  left = columns.min() else return 0
  right = columns.max() else return 0
  right + 1 + left
}

fn add_rows(edit rows: Map<Text, List<Seat>>, names: [Text], edit line: Line) {
  proved require are_laid_out(rows)
  claim are_laid_out(rows)

  columns = read_columns(edit line)
  for name in names {
    if rows.has(name) { fail line.mistake("row {name} is described twice") }
    y = rows.size
    rows[name] = columns.map((number, x) => Seat { number, spot: Spot { x, y } })
  }
}

spec fn go_rightward(columns: Map<Int, Int>) -> Bool {
  entries = columns.entry_list()
  every j in 0..entries.size {
    entries[j].value >= 0 and every i in 0..j { entries[i].value < entries[j].value }
  }
}

// Reads a layout such as `gap 2 seats 10 aisle 2 seats 101-110`, and returns each seat's column by
// its number.
fn read_columns(edit line: Line) -> Map<Int, Int> {
  claim if succeeds { go_rightward(result) }

  var columns = Map<Int, Int>(), x = 0, last_number = 0
  loop {
    invariant x >= 0 and go_rightward(columns)
    invariant every entry in columns.entry_list() { entry.value < x }

    match line.word("seats, aisle or gap") {
      "aisle" | "gap" => x += line.count("a width")
      "seats" => {
        numbers = line.value("a count such as 20, or numbers such as 101-120", word => {
          count = script.parse_count(word) else return number_range(word)
          sequence(last_number + 1, last_number + count)
        })

        for number in numbers {
          invariant x >= 0 and go_rightward(columns)

          if columns.has(number) { fail line.mistake("two seats have the number {number}") }
          columns[number] = x
          x += 1
          last_number = number
        }
      }
      other => fail line.unexpected("seats, aisle or gap", other)
    }

    if line.is_done() { return columns }
  }
}

// Reads `row A seats 3 7-9` or `rows A-C seats 3`.
fn mark_unusable(edit rows: Map<Text, List<Seat>>, edit line: Line) {
  proved require are_laid_out(rows)
  claim are_laid_out(rows)

  names: List<Text> = match line.word("row or rows") {
    "row" => [line.name("the row's name")]
    "rows" => read_row_range(edit line)
    other => fail line.unexpected("row or rows", other)
  }

  line.keyword("seats")
  var numbers = read_seat_numbers(edit line)
  while not line.is_done() { numbers += read_seat_numbers(edit line) }
  for name in names {
    invariant are_laid_out(rows)

    edit seats = rows.get(name) else fail line.mistake("there's no row {name} above this line")
    for number in numbers {
      edit seat = seats.first_where(each => each.number == number)
        else fail line.mistake("row {name} has no seat {number}")
      seat.is_usable = false
    }
  }
}

fn read_seat_numbers(edit line: Line) -> List<Int> {
  line.value("a seat's number, or numbers such as 7-9", number_range)
}

fn read_row_range(edit line: Line) -> List<Text> {
  line.value("rows such as 20-1 or A-F", word => {
    if not word.has('-') { return none }  // A lone number would look like a count.
    numbers = number_range(word) else return letter_range(word)
    numbers.map(number => "{number}")
  })
}

// Reads `7`, `7-9` or `9-7`.
fn number_range(word: Str) -> List<Int>? {
  (first, last) = word.cut('-')
  sequence(try script.parse_count(first), try script.parse_count(last else first))
}

fn letter_range(word: Str) -> List<Text>? {
  [first, '-', last] = word.bytes else return none
  if first is not 'A'..='Z' or last is not 'A'..='Z' { return none }
  sequence(first, last).map(code => "{Char(u8(code))}")
}

// Counts up or down from `first` to `last`, inclusive.
fn sequence(first: Int, last: Int) -> List<Int> {
  List.filled_by((last - first).abs() + 1, i => first + i * (last - first).sign())
}
