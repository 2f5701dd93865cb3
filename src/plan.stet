// Compiles a show for a stand: one card for each group of seats that show the same things.
import ./cards { Card }
import ./palette { Color }
import ./runs { Run }
import ./sheets { Demand }
import ./show { Show }
import ./stand { Seat, Stand }

// `card` is a position in the plan's cards.
pub data Assignment { seat: Seat, card: Size }

pub data Plan { cards: List<Card>, assignments: List<Assignment> }

// The plan has one assignment for each of the stand's usable seats, and no other.
pub spec fn serves(compiled: Plan, seating: Stand) -> Bool {
  stand.is_roll_of(compiled.assignments.map(given => given.seat), seating)
}

// The assignments of each row that has any, from the top.
pub fn Plan.by_row(self) -> List<[Assignment]> {
  claim result.flat_map(in_row => in_row) == @assignments
  claim every in_row in result {
    in_row.size > 0 and every given in in_row {
      @assignments.has(given) and given.seat.spot.y == in_row[0].seat.spot.y
    }
  }

  // No row comes twice.
  claim if stand.in_walking_order(@assignments.map(given => given.seat)) {
    every i in 1..result.size { result[i - 1][0].seat.spot.y < result[i][0].seat.spot.y }
  }

  @assignments.chunks_by(given => given.seat.spot.y)
}

// The design has `seat` change at two cues that are closer than the limit. It's the first of
// `seats` seats that are rushed like that.
pub data TooFast { seat: Seat, earlier: Size, later: Size, seats: Int }

pub fn compile(design: Show, seats: [Seat]) -> Plan {
  // Every seat has a card, and following it reproduces the design there.
  claim if succeeds {
    result.assignments.size == seats.size and every i, given in result.assignments {
      given.seat == seats[i]
        and given.card < result.cards.size
        and cards.reproduces(result.cards[given.card], design.track(given.seat.spot))
    }
  }

  claim if succeeds {
    every card in result.cards { cards.is_supplied(card) }
  }

  // The same, without looking at the steps: no fan lacks a color that the design has them show.
  claim if succeeds {
    every given in result.assignments {
      every shown in design.track(given.seat.spot) {
        if shown is some(color) { sheets.holds(result.cards[given.card].packet, color) }
      }
    }
  }

  claim if succeeds {
    every card in result.cards { cards.keeps_pace(card, design.times(), design.limit) }
  }

  // The same limit, without looking at the cards: no seat ever changes twice within it.
  claim if succeeds {
    every seat in seats {
      cards.is_unhurried(design.track(seat.spot), design.times(), design.limit)
    }
  }

  // A show is only refused if it really would rush someone.
  claim if fails {
    any seat in seats {
      not cards.is_unhurried(design.track(seat.spot), design.times(), design.limit)
    }
  }

  // Seats share a card exactly if they show the same things.
  claim if succeeds {
    every a in result.assignments {
      every b in result.assignments {
        (a.card == b.card) == (design.track(a.seat.spot) == design.track(b.seat.spot))
      }
    }
  }

  // No card has a needless step, and no packet a needless sheet.
  claim if succeeds {
    every given in result.assignments {
      cards.lists_only_changes(result.cards[given.card].steps, design.track(given.seat.spot))
        and result.cards[given.card].packet.size
          == (cards.colors_in(design.track(given.seat.spot)).size + 1) / 2
    }
  }

  claim if succeeds {
    every given in result.assignments {
      cards.honors(result.cards[given.card], design.track(given.seat.spot), design.pairs)
    }
  }

  (tracks, assignments) = group_by_track(design, seats)
  stock = sheets.choose_stock(demands(tracks, assignments), design.pairs)
  deck = tracks.map(track => Card(runs.expand(track), design.pairs, stock))
  plan = Plan { cards: deck, assignments }
  plan.check_pace(design)
  prove every i in 0..tracks.size {
    cards.is_unhurried(runs.in_full(tracks[i]), design.times(), design.limit)
  } by {
    cards.pace_spares_the_fan(plan.cards[i], runs.in_full(tracks[i]), design.times(), design.limit)
  }

  plan
}

// Returns the different tracks, and which of them each seat has.
fn group_by_track(design: Show, seats: [Seat]) -> (List<List<Run>>, List<Assignment>) {
  claim result.1.size == seats.size
  claim every i, given in result.1 {
    given.seat == seats[i]
      and given.card < result.0.size
      and runs.in_full(result.0[given.card]) == design.track(given.seat.spot)
  }

  claim every track in result.0 { runs.in_full(track).size == design.cues.size }
  claim every i in 0..result.0.size {
    every j in 0..i { runs.in_full(result.0[i]) != runs.in_full(result.0[j]) }
  }

  var tracks = List<List<Run>>(), positions = Map<List<Run>, Size>()
  var assignments = List<Assignment>()
  for seat in seats {
    invariant every known, i in positions { i < tracks.size and tracks[i] == known }
    invariant every i, known in tracks { positions.get(known) == i }
    invariant every known in tracks { runs.shorten(runs.in_full(known)) == known }

    track = runs.shorten(design.track(seat.spot))
    card = positions.get(track) else tracks.size
    if card == tracks.size {
      positions[track] = card
      tracks.push(track)
    }

    assignments.push(Assignment { seat, card })
  }

  (tracks, assignments)
}

fn demands(tracks: [List<Run>], assignments: [Assignment]) -> List<Demand> {
  colors_by_card = tracks.map(track => cards.colors_in(runs.expand(track)).sorted())
  var seats_by_colors = Map<List<Color>, Size>()
  for given in assignments {
    seats_by_colors.get_or_insert(colors_by_card[given.card], 0) += 1
  }

  seats_by_colors.map((colors, seats) => Demand { colors, seats })
}

fn Plan.check_pace(self, design: Show) {
  proved require every card in @cards {
    every step in card.steps { step.cue < design.cues.size }
  }

  claim succeeds == every card in @cards { cards.keeps_pace(card, design.times(), design.limit) }
  claim if fails {
    any given in @assignments {
      given.card < @cards.size
        and not cards.keeps_pace(@cards[given.card], design.times(), design.limit)
    }
  }

  times = design.times()
  rushes = @cards.map(card => card.first_rush(times, design.limit))
  for card, rush in rushes {
    some((earlier, later)) = rush else continue
    first =
      @assignments.first_where(given => given.card == card) else panic("every card has a seat")
    seats = @assignments.count(given => rushes[given.card] is not none)
    fail TooFast { seat: first.seat, earlier, later, seats }
  }
}
