// The organizers' page: what the show comes to, what's lost in gaps, and the cues to call.
import unicode
import ./gaps
import ./plan { Plan }
import ./show { Show }
import ./stand { Stand }
import ./wording

pub fn as_text(compiled: Plan, design: Show, seating: Stand) -> Text {
  [summary(compiled, design, seating), warning_list(design, seating), cue_list(design)].join("\n")
}

fn summary(compiled: Plan, design: Show, seating: Stand) -> Text {
  seats = compiled.assignments.size.with_noun("usable seat", "usable seats")
  deck = compiled.cards.size.with_noun("card", "different cards")
  "SHOW {design.title}, at {seating.name}\n"
    + "{seats}, {deck}, at least {wording.seconds(design.limit)} between changes\n"
}

fn warning_list(design: Show, seating: Stand) -> Text {
  warnings = gaps.warnings(design, seating)
  var text = "WARNINGS: {warnings.size}\n"
  for warning in warnings { text.add("  line {warning.line}: {warning.message}\n") }
  text
}

fn cue_list(design: Show) -> Text {
  var rows = List<List<Text>>()
  for index, cue in design.cues {
    rows.push(["  {index + 1}", wording.clock(cue.time), design.describe(cue)])
  }

  "CUES to call\n" + unicode.format_table(rows, [:right])
}
