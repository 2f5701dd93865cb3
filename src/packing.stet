// What to print, and what to put in each row's bag.
import unicode
import ./cards { Card }
import ./palette { Palette }
import ./plan { Assignment, Plan }
import ./sheets { Sheet }
import ./stand { Seat, Stand }
import ./wording

spec fn copies(sheet: Sheet, deck: [Card], given: Assignment) -> Int {
  if given.card < deck.size { deck[given.card].packet.count(each => each == sheet) } else { 0 }
}

// How many of each kind of sheet are in these seats' packets.
fn totals(deck: [Card], assignments: [Assignment]) -> Map<Sheet, Int> {
  claim every sheet: Sheet {
    (result.get(sheet) else 0) == assignments.sum(given => copies(sheet, deck, given))
  }

  var counts = Map<Sheet, Int>()
  for given in assignments { add_packet(edit counts, deck[given.card].packet) }

  counts
}

fn add_packet(edit counts: Map<Sheet, Int>, packet: [Sheet]) {
  claim every sheet: Sheet {
    (counts.get(sheet) else 0)
      == ((old counts).get(sheet) else 0) + packet.count(each => each == sheet)
  }

  for sheet in packet { counts.get_or_insert(sheet, 0) += 1 }
}

// So many sheets of one kind.
data Pile { sheet: Sheet, count: Int }

spec fn stacked(sheet: Sheet, piles: [Pile]) -> Int {
  piles.sum(pile => if pile.sheet == sheet { pile.count } else { 0 })
}

// The sheets that these seats' packets are made from, with the largest pile first.
fn piles_for(deck: [Card], assignments: [Assignment]) -> List<Pile> {
  claim every sheet: Sheet {
    stacked(sheet, result) == assignments.sum(given => copies(sheet, deck, given))
  }

  piles = totals(deck, assignments).map((sheet, count) => Pile { sheet, count })
  piles.sorted_by(pile => -pile.count)
}

// What's packed for one row, which is a position in the stand's rows.
data Bag { row: Int, assignments: List<Assignment>, piles: List<Pile> }

fn bags_for(compiled: Plan, seating: Stand) -> List<Bag> {
  proved require plan.serves(compiled, seating)

  // Each usable seat is in exactly one bag, with the card that the plan gave it.
  claim result.flat_map(bag => bag.assignments) == compiled.assignments
  claim every row in seating.rows {
    every seat in row.seats {
      if seat.is_usable {
        result.sum(bag => bag.assignments.count(given => given.seat == seat)) == 1
      }
    }
  }

  // A bag has only its own row's seats, and no row has two bags.
  claim every bag in result {
    0 <= bag.row < seating.rows.size
      and every given in bag.assignments { seating.rows[bag.row].seats.has(given.seat) }
  }

  claim every i in 1..result.size { result[i - 1].row < result[i].row }

  // A bag's sheets make its packets, and the whole stand's make the bags, with none left over.
  claim every sheet: Sheet {
    every bag in result {
      stacked(sheet, bag.piles)
        == bag.assignments.sum(given => copies(sheet, compiled.cards, given))
    }
  }

  claim every sheet: Sheet {
    result.sum(bag => stacked(sheet, bag.piles))
      == compiled.assignments.sum(given => copies(sheet, compiled.cards, given))
  }

  rows = compiled.by_row()
  bags = rows.map(in_row => Bag {
    row: in_row[0].seat.spot.y,
    assignments: in_row,
    piles: piles_for(compiled.cards, in_row),
  })

  proof flat_map_same(bags, bag => bag.assignments, rows, in_row => in_row)
  prove every sheet: Sheet {
    bags.sum(bag => stacked(sheet, bag.piles))
      == compiled.assignments.sum(given => copies(sheet, compiled.cards, given))
  } by {
    bags_add_up(bags, given => copies(sheet, compiled.cards, given))
  }

  prove every seat in compiled.assignments.map(given => given.seat) {
    bags.sum(bag => bag.assignments.count(given => given.seat == seat)) == 1
  } by {
    bags_count_up(bags, seat)
    listed_once(compiled.assignments, seat)
  }

  bags
}

proof fn bags_add_up(bags: [Bag], amount: fn(Assignment) -> Int) {
  claim bags.sum(bag => bag.assignments.sum(amount))
    == bags.flat_map(bag => bag.assignments).sum(amount)
}

proof fn bags_count_up(bags: [Bag], seat: Seat) {
  claim bags.sum(bag => bag.assignments.count(given => given.seat == seat))
    == bags.flat_map(bag => bag.assignments).count(given => given.seat == seat)
}

proof fn listed_once(assignments: [Assignment], seat: Seat) {
  require stand.in_walking_order(assignments.map(given => given.seat))
  require assignments.map(given => given.seat).has(seat)
  claim assignments.count(given => given.seat == seat) == 1
}

fn piles_table(piles: [Pile], colors: Palette) -> Text {
  var rows = List<List<Text>>()
  for pile in piles {
    rows.push(["  {pile.count} x", wording.sheet_name(pile.sheet, colors)])
  }

  unicode.format_table(rows, [:right, :left])
}

fn sheet_count(deck: [Card], assignments: [Assignment]) -> Text {
  count = assignments.sum(given => deck[given.card].packet.size)
  "{count.with_noun("sheet", "sheets")} for {assignments.size.with_noun("seat", "seats")}"
}

pub fn print_order(compiled: Plan, colors: Palette) -> Text {
  "PRINT {sheet_count(compiled.cards, compiled.assignments)}\n"
    + piles_table(piles_for(compiled.cards, compiled.assignments), colors)
}

// For each row, the sheets to count into its bag, and then its packets in walking order.
pub fn row_lists(compiled: Plan, colors: Palette, seating: Stand) -> Text {
  proved require plan.serves(compiled, seating)

  var blocks = List<Text>()
  for bag in bags_for(compiled, seating) {
    row = seating.rows[bag.row]
    var block = "ROW {row.name}: {sheet_count(compiled.cards, bag.assignments)}\n"
    block += piles_table(bag.piles, colors)
    block += packets_table(compiled.cards, bag.assignments, colors)
    unusable = row.seats.filter(seat => not seat.is_usable).map(seat => seat.number)
    if not unusable.is_empty() { block += "  unusable: {wording.number_runs(unusable)}\n" }
    blocks.push(block)
  }

  blocks.join("\n")
}

// A line for each run of neighbors who get the same card.
fn packets_table(deck: [Card], in_row: [Assignment], colors: Palette) -> Text {
  var rows = List<List<Text>>()
  for run in in_row.chunks_by(given => given.card) {
    numbers = wording.number_runs(run.map(given => given.seat.number))
    names = deck[run[0].card].packet.map(sheet => wording.sheet_name(sheet, colors))
    rows.push([
      if run.size == 1 { "  seat {numbers}" } else { "  seats {numbers}" },
      "card {run[0].card + 1}",
      if names.is_empty() { "no sheets" } else { names.join(" + ") },
    ])
  }

  unicode.format_table(rows, [])
}
