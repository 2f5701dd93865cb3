// What to print, and what to put in each row's bag.
import unicode
import ./cards { Card }
import ./palette { Palette }
import ./plan { Assignment, Plan }
import ./sheets { Sheet }
import ./stand { Stand }
import ./wording

spec fn copies(sheet: Sheet, deck: [Card], given: Assignment) -> Int {
  if given.card < deck.size { deck[given.card].packet.count(each => each == sheet) } else { 0 }
}

// How many of each kind of sheet are in these seats' packets.
fn totals(deck: [Card], assignments: [Assignment]) -> Map<Sheet, Int> {
  claim every sheet: Sheet {
    (result.get(sheet) else 0) == assignments.sum(given => copies(sheet, deck, given))
  }

  var counts = Map<Sheet, Int>()
  for given in assignments { add_packet(edit counts, deck[given.card].packet) }

  counts
}

fn add_packet(edit counts: Map<Sheet, Int>, packet: [Sheet]) {
  claim every sheet: Sheet {
    (counts.get(sheet) else 0)
      == ((old counts).get(sheet) else 0) + packet.count(each => each == sheet)
  }

  for sheet in packet { counts.get_or_insert(sheet, 0) += 1 }
}

fn totals_table(deck: [Card], assignments: [Assignment], colors: Palette) -> Text {
  kinds = totals(deck, assignments).entry_list().sorted_by(kind => -kind.value)
  var rows = List<List<Text>>()
  for kind in kinds {
    rows.push(["  {kind.value} x", wording.sheet_name(kind.key, colors)])
  }

  unicode.format_table(rows, [:right, :left])
}

fn sheet_count(deck: [Card], assignments: [Assignment]) -> Text {
  count = assignments.sum(given => deck[given.card].packet.size)
  "{count.with_noun("sheet", "sheets")} for {assignments.size.with_noun("seat", "seats")}"
}

pub fn print_order(compiled: Plan, colors: Palette) -> Text {
  "PRINT {sheet_count(compiled.cards, compiled.assignments)}\n"
    + totals_table(compiled.cards, compiled.assignments, colors)
}

// For each row, the sheets to count into its bag, and then its packets in walking order.
pub fn row_lists(compiled: Plan, colors: Palette, seating: Stand) -> Text {
  var blocks = List<Text>()
  for in_row in compiled.assignments.chunks_by(given => given.seat.spot.y) {
    row = seating.rows[in_row[0].seat.spot.y]
    var block = "ROW {row.name}: {sheet_count(compiled.cards, in_row)}\n"
    block += totals_table(compiled.cards, in_row, colors)
    block += packets_table(compiled.cards, in_row, colors)
    unusable = row.seats.filter(seat => not seat.is_usable).map(seat => seat.number)
    if not unusable.is_empty() { block += "  unusable: {wording.number_runs(unusable)}\n" }
    blocks.push(block)
  }

  blocks.join("\n")
}

// A line for each run of neighbors who get the same card.
fn packets_table(deck: [Card], in_row: [Assignment], colors: Palette) -> Text {
  var rows = List<List<Text>>()
  for run in in_row.chunks_by(given => given.card) {
    numbers = wording.number_runs(run.map(given => given.seat.number))
    names = deck[run[0].card].packet.map(sheet => wording.sheet_name(sheet, colors))
    rows.push([
      if run.size == 1 { "  seat {numbers}" } else { "  seats {numbers}" },
      "card {run[0].card + 1}",
      if names.is_empty() { "no sheets" } else { names.join(" + ") },
    ])
  }

  unicode.format_table(rows, [])
}
