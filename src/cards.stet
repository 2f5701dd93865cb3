// A seat's track is what it shows at each cue. A card is the same thing as a fan reads it: a packet
// of sheets, and only the cues at which something changes.
import ./pairing { Pairs }
import ./palette { Color }
import ./sheets { Sheet }
import ./timing { Seconds }

pub type Side = front | back

// One side of a sheet, which is named by its position in the packet.
pub data Face { sheet: Size, side: Side }

// From `cue` until the next step, hold up `face`, or keep the sheets down if it's none.
pub data Step { cue: Size, face: Face? }

pub type Card { pub readonly packet: List<Sheet>, pub readonly steps: List<Step> }
  claim every j in 0..@steps.size {
    every i in 0..j { @steps[i].cue < @steps[j].cue }
  }
  claim swaps_only_if_needed(@steps, @packet)

// A fan only takes another sheet for a color that the one in hand doesn't have.
pub spec fn swaps_only_if_needed(steps: [Step], packet: [Sheet]) -> Bool {
  every i in 1..steps.size {
    if steps[i - 1].face is some(before)
        and steps[i].face is some(after)
        and packet.get(before.sheet) is some(in_hand)
        and color_on(packet, steps[i].face) is some(color)
        and (in_hand.front == color or in_hand.back == color) {
      after.sheet == before.sheet
    }
  }
}

pub fn color_on(packet: [Sheet], face: Face?) -> Color? {
  raised = try face
  sheet = try packet.get(raised.sheet)
  match raised.side {
    :front => sheet.front
    :back => sheet.back
  }
}

// What a fan holds up at `cue`, having started with the sheets down and obeyed each step so far.
pub spec fn held(steps: [Step], cue: Int) -> Face? {
  last = try steps.last()
  if last.cue <= cue { last.face } else { held(steps[..steps.size - 1], cue) }
}

pub spec fn reproduces(card: Card, track: [Color?]) -> Bool {
  every cue in 0..track.size { color_on(card.packet, held(card.steps, cue)) == track[cue] }
}

// Every face that the card calls for is a printed side of a sheet in its packet.
pub spec fn is_supplied(card: Card) -> Bool {
  every step in card.steps {
    step.face is none or color_on(card.packet, step.face) is not none
  }
}

// A seat that shows both colors of a pair has them on that sheet, and on no other.
pub spec fn honors(card: Card, track: [Color?], pairs: Pairs) -> Bool {
  every pair in pairs.sheets {
    if track.has(pair.front) and track.has(pair.back) { sheets.keeps_together(card.packet, pair) }
  }
}

pub spec fn changes_at(track: [Color?], cue: Int) -> Bool {
  0 <= cue < track.size
    and if cue == 0 { track[0] is not none } else { track[cue] != track[cue - 1] }
}

// The steps are in order, and each of them changes what the seat shows.
pub spec fn lists_only_changes(steps: [Step], track: [Color?]) -> Bool {
  (every step in steps { changes_at(track, step.cue) })
    and every i in 1..steps.size { steps[i - 1].cue < steps[i].cue }
}

pub fn colors_in(track: [Color?]) -> List<Color> {
  claim every shown in track {
    if shown is some(color) { result.has(color) }
  }

  claim every color in result {
    track.has(color) and result.count(other => other == color) == 1
  }

  var colors = List<Color>()
  for shown in track {
    if shown is some(color) and not colors.has(color) { colors.push(color) }
  }

  colors
}

// A color can be on two of a packet's sheets. The one in hand comes first, since a flip is quicker.
fn face_of(packet: [Sheet], shown: Color?, holding: Face?) -> Face? {
  proved require if shown is some(color) { sheets.holds(packet, color) }
  claim color_on(packet, result) == shown
  claim (result is none) == (shown is none)

  color = try shown
  sheet = if holding is some(face) and packet[face.sheet].has(color) {
    face.sheet
  } else {
    packet.find_where(each => each.has(color)) else panic("the packet holds the color")
  }

  Face { sheet, side: if packet[sheet].front == color { :front } else { :back } }
}

fn steps_for(track: [Color?], packet: [Sheet]) -> List<Step> {
  proved require every shown in track {
    if shown is some(color) { sheets.holds(packet, color) }
  }

  claim every cue in 0..track.size { color_on(packet, held(result, cue)) == track[cue] }
  claim every step in result { step.face is none or color_on(packet, step.face) is not none }
  claim lists_only_changes(result, track)
  claim swaps_only_if_needed(result, packet)

  var steps = List<Step>(), showing: Color? = none
  for cue, shown in track {
    invariant if cue == 0 { showing is none } else { showing == track[cue - 1] }
    invariant every step in steps { step.cue < cue }

    // A new step comes after all the others, so it can't disturb the cues that are done.
    invariant every past in 0..cue { color_on(packet, held(steps, past)) == track[past] }

    if shown != showing {
      steps.push(Step { cue, face: face_of(packet, shown, steps.last()?.face) })
    }

    showing = shown
  }

  steps
}

pub fn Card.new(track: [Color?], pairs: Pairs, stock: [Sheet]) -> Card {
  claim reproduces(result, track)
  claim is_supplied(result)
  claim every shown in track {
    if shown is some(color) { sheets.holds(result.packet, color) }
  }

  claim lists_only_changes(result.steps, track)
  claim result.packet.size == (colors_in(track).size + 1) / 2
  claim honors(result, track, pairs)

  packet = sheets.pack(colors_in(track), pairs, stock)
  steps = steps_for(track, packet)
  Card { packet, steps }
}

// What a fan who follows the card shows at `cue`.
pub fn Card.color_at(self, cue: Size) -> Color? {
  claim result == color_on(@packet, held(@steps, cue))

  obeyed = @steps.partition_point(step => step.cue <= cue)
  color_on(@packet, @steps[..obeyed].last()?.face)
}

// Returns the cues of the first two steps that are less than `limit` apart. `times` has the time of
// each cue.
pub fn Card.first_rush(self, times: [Seconds], limit: Seconds) -> (Size, Size)? {
  proved require every step in @steps { step.cue < times.size }
  claim if result is none { keeps_pace(self, times, limit) }
  claim if result is not none { not keeps_pace(self, times, limit) }

  for i in 1..@steps.size {
    (earlier, later) = (@steps[i - 1].cue, @steps[i].cue)
    if times[later] - times[earlier] < limit { return (earlier, later) }
  }

  none
}

pub spec fn keeps_pace(card: Card, times: [Seconds], limit: Seconds) -> Bool {
  every i in 1..card.steps.size {
    card.steps[i - 1].cue < times.size
      and card.steps[i].cue < times.size
      and times[card.steps[i].cue].units - times[card.steps[i - 1].cue].units >= limit.units
  }
}

// Any two changes in what a seat shows are at least `limit` apart.
pub spec fn is_unhurried(track: [Color?], times: [Seconds], limit: Seconds) -> Bool {
  every later in 0..times.size {
    every earlier in 0..later {
      if changes_at(track, earlier) and changes_at(track, later) {
        times[later].units - times[earlier].units >= limit.units
      }
    }
  }
}

pub proof fn pace_spares_the_fan(card: Card, track: [Color?], times: [Seconds], limit: Seconds) {
  require reproduces(card, track), lists_only_changes(card.steps, track)
  require keeps_pace(card, times, limit), limit > 0, times.size == track.size
  claim is_unhurried(track, times, limit)

  prove every cue in 0..track.size {
    if changes_at(track, cue) {
      any step in card.steps { step.cue == cue }
    }
  } by {
    only_steps_change_faces(card.steps, cue)
  }
}

proof fn only_steps_change_faces(steps: [Step], cue: Int) {
  claim held(steps, -1) is none
  claim held(steps, cue) == held(steps, cue - 1) or any step in steps { step.cue == cue }

  if steps.size > 0 { only_steps_change_faces(steps[..steps.size - 1], cue) }
}
