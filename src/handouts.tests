// Imaginary fans, who are handed a printed card or slip and do just what it says. They call none of
// the program's code, and have their own knowledge of each language.

pub table Tongue | heading: Str | row: Str  | seat: Str | sheet: Str | cue: Str | idle: Str {
  en             | "CARD"       | "row"     | "seat"    | "sheet"    | "cue"    | "Nothing to hold up. Sing!"
  pt             | "CARTÃO"     | "fileira" | "assento" | "folha"    | "sinal"  | "Nada para levantar. Cante!"
}

type Move = raise | turn_over | take_another | lower

table move_for(tongue: Tongue, words: Str) -> Move? {
  :en | "raise"       => :raise
  :en | "flip to"     => :turn_over
  :en | "swap to"     => :take_another
  :en | "lower"       => :lower
  :pt | "levante"     => :raise
  :pt | "vire para"   => :turn_over
  :pt | "troque para" => :take_another
  :pt | "abaixe"      => :lower
  _   | _             => none
}

// What a seat is handed, and what its fan then shows at each cue. A sheet is like verde/azul.
pub data Handout { card: Int, packet: List<Text>, shows: List<Text> }

pub fn number(word: Str) -> Int { word.to_int() else panic("a number is printed here") }

// Reads "1-3, 9-7" as the names of those seats in a row, such as A/7.
pub fn seats_in(row: Str, runs: Str) -> List<Text> {
  var names = List<Text>()
  for run in runs.split(',') {
    (first, last) = run.trim().cut('-')
    var seat = number(first)
    end = number(last else first)
    names.push("{row}/{seat}")
    while seat != end {
      seat += (end - seat).sign()
      names.push("{row}/{seat}")
    }
  }

  names
}

pub fn single_spaced(line: Str) -> Text { line.words().list().join(" ") }

// The sheet in hand if it has the color, or else the first that does. They're counted from 1.
fn sheet_for(color: Str, packet: [Text], in_hand: Int?) -> Int {
  if in_hand is some(held) and packet[held - 1].split('/').has(color) { return held }
  1 + (packet.find_where(sheet => sheet.split('/').has(color)) else panic("a sheet has the color"))
}

// Obeys every line of a card's body. `times` has each cue's time, as it should be printed.
fn follow(card: Int, lines: [Text], tongue: Tongue, times: [Text]) -> Handout {
  var handout = Handout { card, packet: [], shows: List.filled(times.size, "down") }
  if lines == [tongue.idle] { return handout }
  expect not lines.is_empty()

  var in_hand: Int? = none, next_cue = 0
  for line in lines {
    if line.strip_prefix("{tongue.sheet} {handout.packet.size + 1}: ") is some(sheet) {
      handout.packet.push(sheet.replace(" / ", "/"))
      continue
    }

    words = line.words().list()
    cue = number(words[1]) - 1
    expect words[0] == tongue.cue and cue >= next_cue and words[2] == times[cue]

    var color = "down", wanted: Int? = none, action = words[3..].join(" ")
    if words[3..] is [.., name, label, position] {
      expect label == tongue.sheet
      color = name
      wanted = number(position)
      expect wanted == sheet_for(name, handout.packet, in_hand)
      action = words[3..words.size - 3].join(" ")
    }

    expect match move_for(tongue, action) else panic("the fan knows these words") {
      :raise => in_hand is none and wanted is not none
      :turn_over => in_hand is not none and wanted == in_hand
      :take_another => in_hand is not none and wanted is not none and wanted != in_hand
      :lower => in_hand is not none and wanted is none
    }

    expect handout.shows[cue] != color
    for later in cue..times.size { handout.shows[later] = color }
    in_hand = wanted
    next_cue = cue + 1
  }

  handout
}

// Gives each of the `cards` command's cards to the seats that it lists.
pub fn from_cards(printed: Str, tongue: Tongue, times: [Text]) -> Map<Text, Handout> {
  var handouts = Map<Text, Handout>()
  for index, block in printed.split_text("\n\n").list() {
    var seats = List<Text>(), body = List<Text>()
    for line in block.lines()[1..] {
      if line.strip_prefix("{tongue.row} ") is some(rest) and rest.cut(':') is (row, some(runs)) {
        seats += seats_in(row, runs)
      } else {
        body.push(single_spaced(line))
      }
    }

    count = seats.size.with_noun(tongue.seat, "{tongue.seat}s")
    expect not seats.is_empty() and block.lines()[0] == "{tongue.heading} {index + 1} ({count})"
    handout = follow(index + 1, body, tongue, times)
    for seat in seats {
      expect not handouts.has(seat)
      handouts[seat] = handout
    }
  }

  handouts
}

// The words of a page, without its tags.
pub fn visible(html: Str) -> Text {
  single_spaced(html.split('<').map(piece => piece.cut('>').1 else piece).join(" "))
}

// The lines that a reader sees: one for each heading, paragraph and row of a table.
fn visible_lines(html: Str) -> List<Text> {
  broken =
    html.replace("\n", " ").replace("</h2>", "\n").replace("</p>", "\n").replace("</tr>", "\n")
  broken.lines().map(visible).filter(line => not line.is_empty())
}

// Cuts up the `cards --html` page, and puts each slip on the seat that it names.
pub fn from_slips(page: Str, tongue: Tongue, times: [Text]) -> Map<Text, Handout> {
  var handouts = Map<Text, Handout>()
  for section in page.split_text("<section>").list()[1..] {
    pieces = section.split_text("<article>").list()
    for slip in pieces[1..] {
      lines = visible_lines(slip)
      [_, row, _, _, seat, _, _, card] = lines[0].words().list() else panic("a slip has a heading")
      expect lines[0] == "{tongue.row} {row} · {tongue.seat} {seat} · {tongue.heading} {card}"
      expect visible(pieces[0]).ends_with(" · {tongue.row} {row}")
      expect not handouts.has("{row}/{seat}")
      handouts["{row}/{seat}"] = follow(number(card), lines[1..], tongue, times)
    }
  }

  handouts
}
