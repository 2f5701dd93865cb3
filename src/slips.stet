// A page to print and cut up, with each seat's own copy of its card, a row at a time.
import markup
import ./cards { Card }
import ./cue_cards
import ./palette { Ink }
import ./phrases { Language }
import ./plan { Plan }
import ./show { Show }
import ./stand { Stand }

const style: Html = embed "slips.html"

pub fn as_html(compiled: Plan, design: Show, seating: Stand, language: Language) -> Text {
  bodies = compiled.cards.map(card => card_body(card, design, language))
  var sections = List<Html>()
  for in_row in compiled.by_row() {
    row = "{language.say(:row)} {seating.row_name(in_row[0].seat)}"
    var articles = List<Html>()
    for given in in_row {
      seat = "{language.say(:seat)} {given.seat.number}"
      articles.push("""
        <article><h2>{row} · {seat} · {language.say(:card)} {given.card + 1}</h2>
        {bodies[given.card]}</article>
        """)
    }

    sections.push(
      "<section><h1>{design.title} · {seating.name} · {row}</h1>\n{articles}</section>\n"
    )
  }

  page: Html =
    "<!doctype html><meta charset='utf-8'><title>{design.title}</title>\n{style}{sections}"
  page.into_text()
}

fn card_body(card: Card, design: Show, language: Language) -> Html {
  if card.steps.is_empty() { return "<p>{language.say(:idle)}</p>" }
  var packet = List<Html>(), rows = List<Html>()
  for index, sheet in card.packet {
    front = swatch(design.palette.inks[sheet.front])
    back: Html = if sheet.back is some(color) { swatch(design.palette.inks[color]) } else { "-" }
    packet.push("<p>{language.say(:sheet)} {index + 1}: {front} / {back}</p>\n")
  }

  for line in cue_cards.instructions(card, design) {
    what: Html = if line.raised is some(raised) {
      "<th>{swatch(raised.ink)}</th><td>{language.say(:sheet)} {raised.sheet}</td>"
    } else {
      "<td colspan='2'></td>"
    }

    rows.push("""
      <tr><th>{language.say(:cue)} {line.cue}</th><td>{line.time}</td>
      <td>{language.say(line.action)}</td>{what}</tr>
      """)
  }

  "{packet}<table>{rows}</table>"
}

// It's a drawing because browsers leave background colors out when they print.
fn swatch(ink: Ink) -> Html {
  "<svg><rect width='100%' height='100%' fill='{ink.hex}'/></svg> {ink.name}"
}
