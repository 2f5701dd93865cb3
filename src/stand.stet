// A stand is a grid as it's seen from the pitch, in which only some spots have a seat.

// Counted from 0, at the top left.
pub data Spot { x: Int, y: Int }

// The size of a grid, in seats and rows.
pub data Extent { width: Int, height: Int }

pub spec fn Extent.has(self, spot: Spot) -> Bool { 0 <= spot.x < @width and 0 <= spot.y < @height }

pub data Seat { number: Int, spot: Spot, is_usable: Bool = true }
pub data Row { name: Text, seats: List<Seat> }

// The seats of row `y` are in order from the left, and no two have the same spot or number.
pub spec fn is_laid_out(seats: [Seat], y: Int) -> Bool {
  (every seat in seats { seat.spot.y == y and seat.spot.x >= 0 }) and every j in 0..seats.size {
    every i in 0..j {
      seats[i].spot.x < seats[j].spot.x and seats[i].number != seats[j].number
    }
  }
}

// The rows are in order from the top. A row's name and a number are enough to find a seat.
pub type Stand {
  pub readonly name: Text,
  pub readonly rows: List<Row>,
  pub readonly extent: Extent,
}
  claim @extent.height == @rows.size
  claim every y, row in @rows { is_laid_out(row.seats, y) }
  claim every row in @rows {
    every seat in row.seats { seat.spot.x < @extent.width }
  }
  claim every j in 0..@rows.size {
    every i in 0..j { @rows[i].name != @rows[j].name }
  }
  claim is_centered(@rows, @extent.width)
  claim @rows.size <= 200 and every row in @rows {
    every seat in row.seats { seat.spot.x < 2000 }
  }

// The middle of the picture is the middle of the seats: in a mirror, none is further out.
spec fn is_centered(rows: [Row], width: Int) -> Bool {
  every row in rows {
    every seat in row.seats { spans(rows, width - 1 - seat.spot.x) }
  }
}

spec fn spans(rows: [Row], x: Int) -> Bool {
  (any row in rows {
    any seat in row.seats { seat.spot.x <= x }
  })
    and any row in rows {
      any seat in row.seats { seat.spot.x >= x }
    }
}

// A row at a time from the top, and from the left in each. So no seat comes twice.
pub spec fn in_walking_order(seats: [Seat]) -> Bool {
  every j in 0..seats.size {
    every i in 0..j {
      (seats[i].spot.y, seats[i].spot.x) < (seats[j].spot.y, seats[j].spot.x)
    }
  }
}

// `seats` has each of the stand's usable seats once, and nothing else.
pub spec fn is_roll_of(seats: [Seat], seating: Stand) -> Bool {
  in_walking_order(seats)
    and (every row in seating.rows {
      every seat in row.seats {
        if seat.is_usable { seats.has(seat) }
      }
    })
    and every seat in seats {
      seat.is_usable
        and 0 <= seat.spot.y < seating.rows.size
        and seating.rows[seat.spot.y].seats.has(seat)
    }
}

pub fn Stand.new(name: Str, take rows: List<Row>) -> Stand {
  proved require every y, row in rows { is_laid_out(row.seats, y) }
  proved require every j in 0..rows.size {
    every i in 0..j { rows[i].name != rows[j].name }
  }

  proved require rows.size <= 200 and every row in rows {
    every seat in row.seats { seat.spot.x < 2000 }
  }

  Stand { name, extent: Extent { width: width_of(rows), height: rows.size }, rows }
}

pub fn Stand.usable_seats(self) -> List<Seat> {
  claim is_roll_of(result, self)

  @rows.flat_map(row => row.seats.filter(seat => seat.is_usable))
}

pub fn Stand.row_name(self, seat: Seat) -> Str { @rows[seat.spot.y].name }

// The picture has as much room to the right of the seats as the file leaves to their left.
fn width_of(rows: [Row]) -> Int {
  proved require every y, row in rows { is_laid_out(row.seats, y) }
  claim every row in rows {
    every seat in row.seats { seat.spot.x < result }
  }

  claim is_centered(rows, result)

  columns = rows.flat_map(row => row.seats.map(seat => seat.spot.x))
  left = columns.min() else return 0
  right = columns.max() else return 0
  right + 1 + left
}
