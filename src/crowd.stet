// Counts the spots that have no fan to hold them up, in a time that doesn't depend on the scale.
import ./areas { Area, Point }
import ./moves { Shift }
import ./stamps { Stamp }
import ./stand { Extent, Seat, Stand }

// `before[y][x]` is how many fans are both above row `y` and to the left of column `x`. `seats`
// has the usable seats, which the claims count.
pub type Crowd { pub readonly seats: List<Seat>, extent: Extent, before: List<List<Int>> }
  claim @extent.width >= 0
    and @extent.height >= 0
    and every seat in @seats { @extent.has(seat.spot) }
  claim @before.size == @extent.height + 1
  claim every y, totals in @before { are_totals(totals, @seats, @extent.width + 1, y) }

spec fn count_before(seats: [Seat], x: Int, y: Int) -> Int {
  seats.count(seat => seat.spot.x < x and seat.spot.y < y)
}

spec fn are_totals(totals: [Int], seats: [Seat], size: Int, y: Int) -> Bool {
  totals.size == size and every x, total in totals { total == count_before(seats, x, y) }
}

pub fn Crowd.new(seating: Stand) -> Crowd {
  claim stand.is_roll_of(result.seats, seating)

  (seats, extent) = (seating.usable_seats(), seating.extent)
  var before: List<List<Int>> = [List.filled(extent.width + 1, 0)]
  for y, fans in fans_by_spot(seats, extent) {
    invariant before.size == y + 1
    invariant every done, row in before { are_totals(row, seats, extent.width + 1, done) }

    var totals: List<Int> = [0]
    for x, here in fans {
      invariant are_totals(totals, seats, x + 1, y + 1)

      prove count_before(seats, x + 1, y + 1)
        == here
          + count_before(seats, x, y + 1)
          + count_before(seats, x + 1, y)
          - count_before(seats, x, y)
      totals.push(here + totals[x] + before[y][x + 1] - before[y][x])
    }

    before.push(totals)
  }

  Crowd { seats, extent, before }
}

fn fans_by_spot(seats: [Seat], extent: Extent) -> List<List<Int>> {
  claim are_counts(result, seats, extent)

  var fans = List.filled(extent.height, List.filled(extent.width, 0))
  for at, seat in seats {
    invariant are_counts(fans, seats[..at], extent)

    fans[seat.spot.y][seat.spot.x] += 1
  }

  fans
}

spec fn are_counts(fans: [List<Int>], seats: [Seat], extent: Extent) -> Bool {
  fans.size == max(extent.height, 0) and every y, row in fans {
    row.size == max(extent.width, 0) and every x, here in row {
      here == seats.count(seat => seat.spot.x == x and seat.spot.y == y)
    }
  }
}

// The corner may be off the stand, where there are no more fans.
fn Crowd.fans_before(self, x: Int, y: Int) -> Int {
  claim result == count_before(@seats, x, y)

  @before[y.clamp(0, @extent.height)][x.clamp(0, @extent.width)]
}

fn Crowd.fans_in(self, area: Area) -> Int {
  claim if area.extent.width >= 0 and area.extent.height >= 0 {
    result == @seats.count(seat => area.covers(seat.spot.x, seat.spot.y))
  }

  (left, top) = (area.corner.x, area.corner.y)
  (right, bottom) = (left + area.extent.width, top + area.extent.height)
  (@fans_before(right, bottom) - @fans_before(left, bottom))
    - (@fans_before(right, top) - @fans_before(left, top))
}

// How many spots of these blocks are lost, once they're moved. At the largest scale, three blocks
// have more spots than an Int can count.
pub fn Crowd.lost(self, blocks: [Area], shift: Shift) -> i128 {
  claim every stamp: Stamp {
    if stamp.is_made_of(blocks) {
      result == spots_lost(stamp, shift.columns, shift.rows, @seats)
    }
  } by {
    blocks_add_up(stamp, blocks, shift, @seats)
  }

  var lost: i128 = 0
  for at, block in blocks {
    invariant if every each in blocks { each.extent.width >= 0 and each.extent.height >= 0 } {
      lost == blocks_lost(blocks[..at], shift, @seats)
    }

    moved = Area { ..block, corner: shift.apply(block.corner) }
    lost += block.extent.width * block.extent.height - @fans_in(moved)
  }

  lost
}

// The spots that a stamp draws once it's moved, less those of them that have a fan.
pub spec fn spots_lost(stamp: Stamp, columns: Int, rows: Int, seats: [Seat]) -> Int {
  stamp.ink() * stamp.scale * stamp.scale
    - seats.count(seat => stamp.pixel_at(seat.spot.x - columns, seat.spot.y - rows) is not none)
}

spec fn seats_under(block: Area, shift: Shift, seats: [Seat]) -> Int {
  seats.count(seat => block.covers(seat.spot.x - shift.columns, seat.spot.y - shift.rows))
}

spec fn blocks_lost(blocks: [Area], shift: Shift, seats: [Seat]) -> Int {
  blocks.sum(block => block.extent.width * block.extent.height)
    - blocks.sum(block => seats_under(block, shift, seats))
}

proof fn blocks_add_up(stamp: Stamp, blocks: [Area], shift: Shift, seats: [Seat]) {
  require stamp.is_made_of(blocks)
  claim blocks_lost(blocks, shift, seats) == spots_lost(stamp, shift.columns, shift.rows, seats)

  prove blocks.sum(block => block.extent.width * block.extent.height)
    == blocks.size * stamp.scale * stamp.scale

  sum_by_rows_or_columns(
    blocks,
    seats,
    (block, seat) => Int(block.covers(seat.spot.x - shift.columns, seat.spot.y - shift.rows)),
    block => seats_under(block, shift, seats),
    seat => Int(stamp.pixel_at(seat.spot.x - shift.columns, seat.spot.y - shift.rows) is not none),
  )
}
