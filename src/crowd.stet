// Counts the spots that have no fan to hold them up, in a time that doesn't depend on the scale.
import ./figures { Area, Shift }
import ./stand { Extent, Stand }

// `before[y][x]` is how many fans are both above row `y` and to the left of column `x`.
pub type Crowd { extent: Extent, before: List<List<Int>> }

pub fn Crowd.new(seating: Stand) -> Crowd {
  var before: List<List<Int>> = [List.filled(seating.extent.width + 1, 0)]
  for y, row in seating.rows {
    var fans = List.filled(seating.extent.width, 0)
    for seat in row.seats {
      if seat.is_usable { fans[seat.spot.x] += 1 }
    }

    var totals: List<Int> = [0], in_row = 0
    for x, here in fans {
      in_row += here
      totals.push(before[y][x + 1] + in_row)
    }

    before.push(totals)
  }

  Crowd { extent: seating.extent, before }
}

// The corner may be off the stand, where there are no more fans.
fn Crowd.fans_before(self, x: Int, y: Int) -> Int {
  @before[y.clamp(0, @extent.height)][x.clamp(0, @extent.width)]
}

fn Crowd.fans_in(self, area: Area) -> Int {
  (left, top) = (area.corner.x, area.corner.y)
  (right, bottom) = (left + area.extent.width, top + area.extent.height)
  (@fans_before(right, bottom) - @fans_before(left, bottom))
    - (@fans_before(right, top) - @fans_before(left, top))
}

// How many spots of these blocks are lost, once they're moved. At the largest scale, three blocks
// have more spots than an Int can count.
pub fn Crowd.lost(self, blocks: [Area], shift: Shift) -> i128 {
  var lost: i128 = 0
  for block in blocks {
    moved = Area { ..block, corner: shift.apply(block.corner) }
    lost += block.extent.width * block.extent.height - @fans_in(moved)
  }

  lost
}
