// Puts cards into the words that fans read.
import unicode
import ./cards { Card, Face, Step }
import ./palette { Ink }
import ./phrases { Language, Phrase }
import ./plan { Plan }
import ./sheets { Sheet }
import ./show { Show }
import ./stand { Seat, Stand }
import ./wording

fn action_between(before: Face?, after: Face?) -> Phrase {
  next = after else return :lower
  previous = before else return :raise
  if previous.sheet == next.sheet { :flip } else { :swap }
}

// A step as it's printed, with its cue and its sheet counted from 1.
pub data Instruction { cue: Int, time: Text, action: Phrase, raised: Raised? }
pub data Raised { ink: Ink, sheet: Int }

// The line has the step's cue and that cue's time. It names the step's color, and a sheet of the
// packet that has that color.
spec fn puts_into_words(line: Instruction, step: Step, packet: [Sheet], design: Show) -> Bool {
  line.cue == step.cue + 1
    and design.cues.get(step.cue) is some(cue)
    and line.time == wording.clock(cue.time)
    and match (line.raised, cards.color_on(packet, step.face)) {
      (some(raised), some(color)) => design.palette.inks.get(color) == raised.ink
        and packet.get(raised.sheet - 1) is some(sheet)
        and (sheet.front == color or sheet.back == color)
      (none, none) => true
      else => false
    }
}

// A fan who has obeyed the line before can do as this one says. Nobody is told to flip a sheet that
// isn't in their hands, or to swap one for itself.
spec fn can_follow(previous: Instruction?, line: Instruction) -> Bool {
  match (previous?.raised, line.raised) {
    (_, none) => line.action is :lower
    (none, some(_)) => line.action is :raise
    (some(held), some(next)) => line.action == if held.sheet == next.sheet { :flip } else { :swap }
  }
}

pub fn instructions(card: Card, design: Show) -> List<Instruction> {
  claim result.size == card.steps.size
  claim every i, line in result {
    puts_into_words(line, card.steps[i], card.packet, design)
      and can_follow(result.get(i - 1), line)
  }

  // Nobody is told to swap to a color that's on the sheet that the line before had them hold.
  claim every i in 1..result.size {
    if result[i].action is :swap
        and result[i - 1].raised is some(held)
        and card.packet.get(held.sheet - 1) is some(in_hand)
        and cards.color_on(card.packet, card.steps[i].face) is some(color) {
      in_hand.front != color and in_hand.back != color
    }
  }

  // A fan who has a pair on one sheet is told to flip between its colors, and never to swap.
  claim every pair in card.packet {
    every i in 1..result.size {
      if sheets.keeps_together(card.packet, pair)
          and cards.color_on(card.packet, card.steps[i - 1].face) is some(before)
          and cards.color_on(card.packet, card.steps[i].face) is some(after)
          and pair.has(before)
          and pair.has(after) {
        result[i].action is :flip
      }
    }
  }

  var found = List<Instruction>(), holding: Face? = none
  for step in card.steps {
    invariant found.last()?.raised?.sheet == holding.map(face => face.sheet + 1)

    raised = step.face.map(face => {
      color = cards.color_on(card.packet, face) else panic("the packet has every face on its card")
      Raised { ink: design.palette.inks[color], sheet: face.sheet + 1 }
    })

    time = wording.clock(design.cues[step.cue].time)
    found.push(Instruction {
      cue: step.cue + 1,
      time,
      action: action_between(holding, step.face),
      raised,
    })

    holding = step.face
  }

  found
}

// Each different card once, with the seats that get it.
pub fn as_text(compiled: Plan, design: Show, seating: Stand, language: Language) -> Text {
  var seats_by_card = List.filled(compiled.cards.size, List<Seat>())
  for given in compiled.assignments { seats_by_card[given.card].push(given.seat) }

  var blocks = List<Text>()
  for index, card in compiled.cards {
    seats = seats_by_card[index]
    var block = "{language.say(:card)} {index + 1} ({language.count_seats(seats.size)})\n"
    for row in seats.chunks_by(seat => seat.spot.y) {
      numbers = wording.number_runs(row.map(seat => seat.number))
      block.add("{language.say(:row)} {seating.row_name(row[0])}: {numbers}\n")
    }

    blocks.push(block + card_body(card, design, language))
  }

  blocks.join("\n")
}

fn card_body(card: Card, design: Show, language: Language) -> Text {
  if card.steps.is_empty() { return "{language.say(:idle)}\n" }
  var body = ""
  for index, sheet in card.packet {
    body.add("{language.say(:sheet)} {index + 1}: {wording.sheet_name(sheet, design.palette)}\n")
  }

  rows = instructions(card, design).map(line => {
    var cells: List<Text> = [
      "  {language.say(:cue)} {line.cue}",
      line.time,
      language.say(line.action),
    ]
    if line.raised is some(raised) {
      cells += [raised.ink.name, "{language.say(:sheet)} {raised.sheet}"]
    }

    cells
  })

  body + unicode.format_table(rows, [])
}
