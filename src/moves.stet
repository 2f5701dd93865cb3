// The moves that `fit` makes, and how far a line of the show file lets it go.
import ./script { Line }
import ./stand { Spot }

// How far something is moved. Plus is right or down.
pub data Shift { columns: Int, rows: Int }

pub const unmoved = Shift { columns: 0, rows: 0 }

pub fn Shift.apply(self, spot: Spot) -> Spot { Spot { x: spot.x + @columns, y: spot.y + @rows } }

const max_reach = 40

pub type Leeway = Int where 0 <= it <= max_reach

// How far `fit` may move something, to either side and up or down.
pub data Reach { columns: Leeway, rows: Leeway }

pub spec fn Reach.has(self, shift: Shift) -> Bool {
  -@columns <= shift.columns <= @columns and -@rows <= shift.rows <= @rows
}

// Reads `fit 4 2`, if it's there.
pub fn read_reach(edit line: Line) -> Reach? {
  if not line.accept("fit") { return none }
  columns = read_leeway(edit line)
  Reach { columns, rows: read_leeway(edit line) }
}

fn read_leeway(edit line: Line) -> Leeway {
  line.value("a reach from 0 to {max_reach}", word => Leeway.of(try word.parse_digits(10)))
}
