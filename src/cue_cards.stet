// Puts cards into the words that fans read.
import unicode
import ./cards { Card, Face }
import ./palette { Ink }
import ./phrases { Language, Phrase }
import ./plan { Plan }
import ./show { Show }
import ./stand { Seat, Stand }
import ./wording

fn action_between(before: Face?, after: Face?) -> Phrase {
  next = after else return :lower
  previous = before else return :raise
  if previous.sheet == next.sheet { :flip } else { :swap }
}

// A step as it's printed, with its cue and its sheet counted from 1.
pub data Instruction { cue: Int, time: Text, action: Phrase, raised: Raised? }
pub data Raised { ink: Ink, sheet: Int }

pub fn instructions(card: Card, design: Show) -> List<Instruction> {
  var found = List<Instruction>(), holding: Face? = none
  for step in card.steps {
    raised = step.face.map(face => {
      color = cards.color_on(card.packet, face) else panic("the packet has every face on its card")
      Raised { ink: design.palette.inks[color], sheet: face.sheet + 1 }
    })

    time = wording.clock(design.cues[step.cue].time)
    found.push(Instruction {
      cue: step.cue + 1,
      time,
      action: action_between(holding, step.face),
      raised,
    })

    holding = step.face
  }

  found
}

// Each different card once, with the seats that get it.
pub fn as_text(compiled: Plan, design: Show, seating: Stand, language: Language) -> Text {
  var seats_by_card = List.filled(compiled.cards.size, List<Seat>())
  for given in compiled.assignments { seats_by_card[given.card].push(given.seat) }

  var blocks = List<Text>()
  for index, card in compiled.cards {
    seats = seats_by_card[index]
    count = seats.size.with_noun(language.say(:seat), language.say(:seats))
    var block = "{language.say(:card)} {index + 1} ({count})\n"
    for row in seats.chunks_by(seat => seat.spot.y) {
      numbers = wording.number_runs(row.map(seat => seat.number))
      block.add("{language.say(:row)} {seating.row_name(row[0])}: {numbers}\n")
    }

    blocks.push(block + card_body(card, design, language))
  }

  blocks.join("\n")
}

fn card_body(card: Card, design: Show, language: Language) -> Text {
  if card.steps.is_empty() { return "{language.say(:idle)}\n" }
  var body = ""
  for index, sheet in card.packet {
    body.add("{language.say(:sheet)} {index + 1}: {wording.sheet_name(sheet, design.palette)}\n")
  }

  rows = instructions(card, design).map(line => {
    var cells: List<Text> = [
      "  {language.say(:cue)} {line.cue}",
      line.time,
      language.say(line.action),
    ]
    if line.raised is some(raised) {
      cells += [raised.ink.name, "{language.say(:sheet)} {raised.sheet}"]
    }

    cells
  })

  body + unicode.format_table(rows, [])
}
