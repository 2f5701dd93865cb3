// The organizers' page: what the show comes to, what's lost in gaps, what was moved out of them,
// and the cues to call.
import unicode
import ./fitting { Fit }
import ./plan { Plan }
import ./show { Show }
import ./stand { Stand }
import ./warnings
import ./wording

pub fn as_text(compiled: Plan, design: Show, seating: Stand, fits: [Fit]) -> Text {
  var sections: List<Text> = [summary(compiled, design, seating), warning_list(design, seating)]
  if not fits.is_empty() { sections.push(fit_list(fits)) }
  sections.push(cue_list(design))
  sections.join("\n")
}

fn summary(compiled: Plan, design: Show, seating: Stand) -> Text {
  seats = compiled.assignments.size.with_noun("usable seat", "usable seats")
  deck = compiled.cards.size.with_noun("card", "different cards")
  "SHOW {design.title}, at {seating.name}\n"
    + "{seats}, {deck}, at least {wording.seconds(design.limit)} between changes\n"
}

fn warning_list(design: Show, seating: Stand) -> Text {
  found = warnings.for_show(design, seating)
  var text = "WARNINGS: {found.size}\n"
  for warning in found { text.add("  line {warning.line}: {warning.message}\n") }
  text
}

fn fit_list(fits: [Fit]) -> Text {
  var text = "FITTED: {fits.size}\n"
  for fit in fits {
    text.add("  line {fit.line}: rows {signed(fit.layout.rows)}, columns")
    for i, origin in fit.letters {
      name: Text = match origin {
        :art => "art"
        :text(letter, _) => "{letter}"
      }

      text.add(" {name} {signed(fit.layout.columns[i])}")
    }

    (lost, was) = (fit.lost.text().with_commas(), fit.lost_as_written.text().with_commas())
    text.add(", spots lost {lost} (was {was})\n")
  }

  text
}

fn signed(distance: Int) -> Text {
  if distance > 0 { "+{distance}" } else { "{distance}" }
}

fn cue_list(design: Show) -> Text {
  var rows = List<List<Text>>()
  for index, cue in design.cues {
    rows.push(["  {index + 1}", wording.clock(cue.time), design.describe(cue)])
  }

  "CUES to call\n" + unicode.format_table(rows, [:right])
}
