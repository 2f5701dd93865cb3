// Finds the moves that would put a letter on or beside earlier text. It compares whole blocks, so
// the scale doesn't matter, and nor does whether they're on the stand.
import ./figures { Area, Reach, Shift }

// `touches` has an entry for each move within the reach, by row and then by column.
pub type Clearance { reach: Reach, touches: List<List<Bool>> }

pub fn Clearance.new(letter: [Area], earlier: [Area], reach: Reach) -> Clearance {
  var touches = List.filled(2 * reach.rows + 1, List.filled(2 * reach.columns + 1, false))
  for obstacle in earlier {
    for block in letter { mark_contact(edit touches, block, obstacle, reach) }
  }

  Clearance { reach, touches }
}

// The moves at which two blocks touch make a rectangle.
fn mark_contact(edit touches: List<List<Bool>>, block: Area, obstacle: Area, reach: Reach) {
  (across, down) = (obstacle.corner.x - block.corner.x, obstacle.corner.y - block.corner.y)
  left = max(across - block.extent.width, -reach.columns)
  right = min(across + obstacle.extent.width, reach.columns)
  if left > right { return }
  top = max(down - block.extent.height, -reach.rows)
  bottom = min(down + obstacle.extent.height, reach.rows)
  for rows in top..bottom + 1 {
    for columns in left..right + 1 { touches[rows + reach.rows][columns + reach.columns] = true }
  }
}

// A letter may always stay where it's written.
pub fn Clearance.allows(self, shift: Shift) -> Bool {
  shift == Shift { columns: 0, rows: 0 }
    or not @touches[shift.rows + @reach.rows][shift.columns + @reach.columns]
}
