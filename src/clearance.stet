// Finds the moves that would put a letter on or beside earlier text. It compares whole blocks, so
// the scale doesn't matter, and nor does whether they're on the stand.
import ./areas { Area, Point }
import ./moves { Reach, Shift, unmoved }
import ./stamps { Stamp }

// `touches` has an entry for each move within the reach, by row and then by column.
pub type Clearance { reach: Reach, touches: List<List<Bool>> }

pub fn Clearance.new(letter: [Area], earlier: [Area], reach: Reach) -> Clearance {
  claim result.describes(letter, earlier, reach)

  var touches = List.filled(2 * reach.rows + 1, List.filled(2 * reach.columns + 1, false))
  for done, obstacle in earlier {
    for at, block in letter {
      invariant every shift: Shift {
        if reach.has(shift) {
          is_marked(touches, reach, shift)
            == (any_meet(letter, shift, earlier[..done])
              or any each in letter[..at] { meet(each, shift, obstacle) })
        }
      }

      mark_contact(edit touches, block, obstacle, reach)
    }
  }

  Clearance { reach, touches }
}

// The moves at which two blocks touch make a rectangle.
fn mark_contact(edit touches: List<List<Bool>>, block: Area, obstacle: Area, reach: Reach) {
  proved require is_table(touches, reach)
  claim is_table(touches, reach)
  claim every shift: Shift {
    if reach.has(shift) {
      is_marked(touches, reach, shift)
        == (is_marked(old touches, reach, shift) or meet(block, shift, obstacle))
    }
  }

  (across, down) = (obstacle.corner.x - block.corner.x, obstacle.corner.y - block.corner.y)
  left = max(across - block.extent.width, -reach.columns)
  right = min(across + obstacle.extent.width, reach.columns)
  if left > right { return }
  top = max(down - block.extent.height, -reach.rows)
  bottom = min(down + obstacle.extent.height, reach.rows)
  for rows in top..bottom + 1 {
    for columns in left..right + 1 {
      invariant every shift: Shift {
        if reach.has(shift) {
          is_marked(touches, reach, shift)
            == (is_marked(old touches, reach, shift)
              or (meet(block, shift, obstacle) and (shift.rows, shift.columns) < (rows, columns)))
        }
      }

      touches[rows + reach.rows][columns + reach.columns] = true
    }
  }
}

// A letter may always stay where it's written.
pub fn Clearance.allows(self, shift: Shift) -> Bool {
  claim result == ((shift.columns == 0 and shift.rows == 0) or not @bars(shift))

  shift == unmoved or not @touches[shift.rows + @reach.rows][shift.columns + @reach.columns]
}

pub spec fn Clearance.bars(self, shift: Shift) -> Bool { is_marked(@touches, @reach, shift) }

pub spec fn Clearance.describes(self, letter: [Area], earlier: [Area], reach: Reach) -> Bool {
  every shift: Shift {
    if reach.has(shift) { @bars(shift) == any_meet(letter, shift, earlier) }
  }
}

spec fn is_table(touches: [List<Bool>], reach: Reach) -> Bool {
  touches.size == 2 * reach.rows + 1 and every row in touches { row.size == 2 * reach.columns + 1 }
}

spec fn is_marked(touches: [List<Bool>], reach: Reach, shift: Shift) -> Bool {
  touches.get(shift.rows + reach.rows) is some(row)
    and row.get(shift.columns + reach.columns) is some(true)
}

spec fn meet(block: Area, shift: Shift, obstacle: Area) -> Bool {
  -block.extent.width <= block.corner.x + shift.columns - obstacle.corner.x <= obstacle.extent.width
    and -block.extent.height
      <= block.corner.y + shift.rows - obstacle.corner.y
      <= obstacle.extent.height
}

pub spec fn any_meet(letter: [Area], shift: Shift, earlier: [Area]) -> Bool {
  any obstacle in earlier {
    any block in letter { meet(block, shift, obstacle) }
  }
}

// Once it's moved, a spot of the letter is on a spot of the other, or beside it, if only at a
// corner.
pub spec fn comes_near(letter: Stamp, shift: Shift, other: Stamp) -> Bool {
  any a: Point {
    any b: Point {
      letter.pixel_at(a.x, a.y) is not none
        and other.pixel_at(b.x, b.y) is not none
        and are_near(a, shift, b)
    }
  }
}

spec fn are_near(a: Point, shift: Shift, b: Point) -> Bool {
  -1 <= a.x + shift.columns - b.x <= 1 and -1 <= a.y + shift.rows - b.y <= 1
}

pub proof fn blocks_touch_as_spots_do(
  letter: Stamp,
  blocks: [Area],
  shift: Shift,
  other: Stamp,
  obstacles: [Area],
) {
  require letter.is_made_of(blocks), other.is_made_of(obstacles)
  claim any_meet(blocks, shift, obstacles) == comes_near(letter, shift, other)

  prove every obstacle in obstacles {
    every block in blocks {
      if meet(block, shift, obstacle) { comes_near(letter, shift, other) }
    }
  } by {
    a = nearest(block, obstacle.corner.x - shift.columns, obstacle.corner.y - shift.rows)
    b = nearest(obstacle, a.x + shift.columns, a.y + shift.rows)

    // Where two blocks meet, their nearest spots touch.
    prove letter.pixel_at(a.x, a.y) is not none
      and other.pixel_at(b.x, b.y) is not none
      and are_near(a, shift, b)
  }
}

spec fn nearest(area: Area, x: Int, y: Int) -> Point {
  Point {
    x: max(area.corner.x, min(x, area.corner.x + area.extent.width - 1)),
    y: max(area.corner.y, min(y, area.corner.y + area.extent.height - 1)),
  }
}
