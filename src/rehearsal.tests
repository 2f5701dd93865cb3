// A dress rehearsal. It writes out a generated stand and show, and has imaginary fans and packers
// work from the printed text alone. What they do is compared with the plain model in the
// model_*.tests files, which calls none of the program's code.
import server/scenarios
import ./handouts { Handout, Tongue, from_cards, from_slips, number, seats_in, single_spaced }
import ./model_pairs { check_pairs, couples_of }
import ./model_picture { Drawing, Paint, Paints, Place, Reach, Word }
import ./model_show { Act, Acts, Drawings, Model, Motion, Pause, Tenths, seconds }
import ./model_stand { Layout, Number, Stairs, Tier, Venue }
import ./samples { Files }

// The sheets that lines such as "3 x verde/azul" ask for, sorted.
fn pile(block: Str) -> List<Text> {
  var sheets = List<Text>()
  for line in block.lines() {
    if line.words().list() is [count, "x", sheet] { sheets.grow_by(number(count), sheet) }
  }

  sheets.sorted()
}

// Prints the sheets, deals them into the rows' bags and then into packets, with none left over.
fn check_packing(printed: Str, handouts: Map<Text, Handout>, venue: Venue) {
  var ordered = List<Text>(), bagged = List<Text>(), served = List<Text>()
  for block in printed.split_text("\n\n") {
    if block.starts_with("PRINT") { ordered = pile(block) }
    row = block.cut(':').0.strip_prefix("ROW ") else continue
    var packed = List<Text>(), walked = List<Text>(), skipped = List<Text>()
    for line in block.lines() {
      if line.strip_prefix("  unusable:") is some(runs) { skipped += seats_in(row, runs) }
      (seats, some(rest)) = line.cut_text(" card ") else continue
      words = rest.words().list()
      for seat in seats_in(row, seats.trim_prefix("  seat").trim_prefix("s")) {
        expect handouts[seat].card == number(words[0])
        expect handouts[seat].packet.join(" ") == words.filter(word => word.has('/')).join(" ")
        packed += handouts[seat].packet
        walked.push(seat)
      }
    }

    terrace = venue.rows.first_where(each => each.name == row) else panic("the stand has this row")
    expect skipped == terrace.ground.filter_map(ground => {
      if ground is :unusable(seat) { some("{row}/{seat}") } else { none }
    })

    expect block.starts_with("ROW {row}: {sheets_for_seats(packed.size, walked.size)}\n")
    expect packed.sorted() == pile(block)
    bagged += packed
    served += walked
  }

  expect bagged.sorted() == ordered
  expect printed.contains("PRINT {sheets_for_seats(ordered.size, served.size)}\n")

  // The packers walk past each usable seat once, from the top left.
  expect served == venue.fans.map(fan => fan.name)
}

fn sheets_for_seats(sheets: Int, seats: Int) -> Text {
  "{sheets.with_noun("sheet", "sheets")} for {seats.with_noun("seat", "seats")}"
}

test "fans and packers who follow the printout put on the designed show" (
  layout: Layout,
  stairs: Stairs,
  acts: Acts,
  excess: Tenths,
) with scenarios {
  _ = rehearse(Model(Venue(layout, stairs), acts), excess)
}

const every_kind_of_row: Layout = [
  Tier {
    rows: 3,
    naming: :letters_down,
    stretches: [:seats(4, :down_to(9)), :aisle(2), :seats(4, :down_to(5)), :seats(4, :down_to(1))],
    broken: (2, 8),
  },
  Tier { rows: 1, naming: :one_by_one, stretches: [:gap(4)] },
  Tier {
    rows: 4,
    naming: :numbers_up,
    stretches: [:gap(1), :seats(3, :up_from(7)), :unusable(2, :onward), :seats(4, :down_to(2))],
  },
  Tier {
    rows: 3,
    naming: :numbers_down,
    stretches: [:seats(4, :onward), :aisle(3), :seats(4, :onward), :gap(4)],
  },
]

fn still(drawings: Drawings) -> Act { Act { drawings, showings: [:hold(605)] } }

// Generated shows tend to be plain, so this one makes sure of every kind of drawing, of raising,
// flipping, swapping and lowering, and of packets of three sheets.
test "a rehearsal with every move" with scenarios {
  acts: Acts = [
    still([
      :stripes(:diagonal, 1, [:verde, :branco, :azul, :down, :ouro]),
      :figure(:box, (3, 2), :down, Place { column: 2, row: 11 }),
    ]),
    still([
      :stripes(:horizontal, 2, [:branco, :azul]),
      :figure(:oval, (11, 6), :preto, Place {}),
      :art([[:ouro], [:down, :verde, :ouro]], 3, Place { row: 4 }, none),
    ]),
    still([
      :stripes(:vertical, 3, [:verde, :down]),
      :figure(:diamond, (6, 9), :azul, Place { column: 9 }),
      :text([:i_acute, :t], :branco, 2, Place { column: 1, row: 6 }, none),
    ]),
    Act {
      drawings: [:fill(:preto), :text([:c_cedilla, :space, :bang], :verde, 1, Place {}, none)],
      wipe: Motion { way: :left, stride: 2, interval: 3 },
      showings: [
        :hold(72),
        :wave(Motion { way: :right, stride: 1, interval: 29 }, :ouro, 2),
        :hold(40),
      ],
    },
  ]

  files = rehearse(Model(Venue(every_kind_of_row), acts), 600)
  cards = files.run("cards a.stand a.show").stdout
  for words in ["raise", "flip to", "swap to", "lower", "sheet 3:"] { expect cards.contains(words) }
}

data Caption { word: Word, column: Number, row: Number, reach: Reach }

fn Caption.drawing(self, paint: Paint) -> Drawing {
  :text(@word, paint, 1, Place { column: @column, row: @row }, @reach)
}

// Generated shows seldom have fitted lines that get in each other's way, so this one always does.
test "a rehearsal with fitted lines close together" (
  first: Caption,
  second: Caption,
  third: Drawing,
  stairs: Stairs,
) with scenarios {
  act = still([first.drawing(:verde), second.drawing(:azul), third])
  _ = rehearse(Model(Venue(every_kind_of_row, stairs), [act]), 600)
}

// Nor do they often have one among other layers, in the colors of which it can get lost.
test "a rehearsal with a fitted line between other layers" (
  ground: Paints,
  under: Drawing,
  fitted: Caption,
  paint: Paint,
  over: Drawing,
) with scenarios {
  act = still([:stripes(:vertical, 2, ground), under, fitted.drawing(paint), over])
  _ = rehearse(Model(Venue(every_kind_of_row), [act]), 600)
}

// The stripes cross, so that seats show many different sets of colors.
test "a rehearsal with pairs" (paired: [Paint; 6], stripes: [Paints; 3], wave: Paint)
    with scenarios {
  acts: Acts = [
    still([:stripes(:vertical, 1, stripes[0])]),
    still([:stripes(:horizontal, 1, stripes[1])]),
    still([:stripes(:diagonal, 2, stripes[2])]),
    Act {
      drawings: [],
      showings: [:wave(Motion { way: :left, stride: 4, interval: 20 }, wave, 1)],
    },
  ]

  _ = rehearse(Model(Venue(every_kind_of_row), acts, couples_of(paired)), 600)
}

// The show has to be refused under any limit that's above its shortest pause, and to go ahead under
// one that's just that long. Returns the files that it went ahead with.
fn rehearse(model: Model, excess: Int) -> Files {
  pauses = List.filled_by(model.venue.fans.size, fan => model.pauses(fan))
  shortest = pauses.flat_map(own => own.map(pause => pause.length)).min()
  if shortest is some(length) {
    for limit in [length + 1, length + excess] { check_refusal(model, pauses, limit) }
  }

  files = files_for(model, shortest else excess)
  perform(model, files)
  files
}

fn files_for(model: Model, limit: Int) -> Files {
  Files { stand: model.venue.file, show: "{model.script}limit {seconds(limit)}\n" }
}

// `pauses` has each fan's.
fn check_refusal(model: Model, pauses: [List<Pause>], limit: Int) {
  var rushes = List<Text>()
  for index, fan in model.venue.fans {
    pause = pauses[index].first_where(each => each.length < limit) else continue
    rushes.push(
      "row {fan.name.replace("/", " seat ")} would change at cue {pause.earlier} "
        + "and {seconds(pause.length)} later at cue {pause.later}"
    )
  }

  files = files_for(model, limit)
  result = files.run("plan a.stand a.show")
  expect result.exit_code == 1 and result.stdout == "" and result.stderr.count("\n") == 1
  for command in ["cards", "packing"] { expect files.run("{command} a.stand a.show") == result }
  seats = rushes.size.with_noun("seat", "seats")
  expect result.stderr.cut_text("too fast ").1
    == "for {seats}: {rushes[0]}, but the limit is {seconds(limit)}\n"
}

fn perform(model: Model, files: Files) {
  printed = files.output_of("plan a.stand a.show")
  times = model.cues.map(cue => cue.clock())
  cards = printed[printed.find_bytes("CARD 1 ") else panic("there's a card")..]
  handouts = from_cards(cards, :en, times)
  expect handouts.size == model.venue.fans.size

  // Those who show the same things have the same card, numbered as they first appear.
  var cards_by_shows = Map<List<Text>, Int>()
  for index, fan in model.venue.fans {
    handout = handouts[fan.name]
    shows: List<Text> = model.cues.map(cue => cue.paints[index].name)
    expect handout.shows == shows
    colors = Set.of(shows.filter(shown => shown != "down"))
    expect handout.packet.size == colors.size.ceil_div(2)
    check_pairs(handout.packet, colors, model.couples)
    if not cards_by_shows.has(shows) { cards_by_shows[shows] = cards_by_shows.size + 1 }
    expect handout.card == cards_by_shows[shows]
  }

  check_packing(printed, handouts, model.venue)
  check_overview(printed, model, cards_by_shows.size)
  check_preview(files.output_of("preview a.stand a.show"), model)
  check_storyboard(files.output_of("preview a.stand a.show --svg"), model)

  // Whoever prints the lists or the cards is given all of check's warnings.
  warnings = as_warnings(files.output_of("check a.stand a.show"))
  expect warnings.count("\n") == model.warnings.size
  expect printed.contains(files.output_of("packing a.stand a.show", warnings))

  // Whichever form and language a fan is handed, it comes to the same.
  for tongue in Tongue.all {
    command = "cards a.stand a.show --lang {tongue.name}"
    expect from_cards(files.output_of(command, warnings), tongue, times) == handouts
    page = files.output_of("{command} --html", warnings)
    expect from_slips(page, tongue, times) == handouts
    for paint in Paint.all {
      expect page.count("fill='{paint.hex()}'/></svg> {paint.name}") == page.count(" {paint.name}")
    }
  }
}

// The warnings that check has printed, as they should be on standard error.
fn as_warnings(checked: Str) -> Text {
  var warnings = ""
  for line in checked.split_text("\n\n").list()[1].lines() {
    warning = line.strip_prefix("  line ") else continue
    (place, some(message)) = warning.cut_text(": ") else panic("a warning has a message")
    warnings.add("mosaic: a.show:{place}: warning: {message}\n")
  }

  warnings
}

fn unindented(line: Str) -> Text { line.trim_prefix("  ") }

fn line_of(warning: Str) -> Int { number(warning.cut(':').0.trim_prefix("line ")) }

fn is_about_hiding(warning: Str) -> Bool { warning.contains(" hidden after fitting ") }

// The organizers get just the warnings and the moves that are due, and the leader the cues that the
// fans expect.
fn check_overview(printed: Str, model: Model, cards: Int) {
  blocks = printed.split_text("\n\n").map(block => block.lines().map(unindented))
  seats = model.venue.fans.size.with_noun("usable seat", "usable seats")
  expect blocks[0][1].starts_with("{seats}, {cards.with_noun("card", "different cards")}, ")

  warnings = blocks[1][1..]
  expect blocks[1][0] == "WARNINGS: {warnings.size}"
  expect warnings.sorted() == model.warnings.sorted()

  // Those about hidden spots come last on their line, in the letters' order.
  expect warnings.map(warning => (line_of(warning), is_about_hiding(warning))).is_sorted()
  expect warnings.filter(is_about_hiding) == model.warnings.filter(is_about_hiding)

  var next = 2
  if not model.fits.is_empty() {
    expect blocks[next][0] == "FITTED: {model.fits.size}" and blocks[next][1..] == model.fits
    next += 1
  }

  expect blocks[next][0] == "CUES to call"
  expect blocks[next][1..].map(row => single_spaced(row)) == List.filled_by(model.cues.size, i => {
    "{i + 1} {model.cues[i].clock()} {model.cues[i].label}"
  })
}

fn caption(model: Model, cue: Size) -> Text {
  "cue {cue + 1} at {model.cues[cue].clock()}: {model.cues[cue].label}"
}

fn check_preview(printed: Str, model: Model) {
  var frames = List<Text>()
  for index, cue in model.cues {
    var rows: List<Text> = List.filled(model.venue.height(), "")
    for at, fan in model.venue.fans {
      rows[fan.y] = rows[fan.y].pad_end(fan.x) + cue.paints[at].letter()
    }

    frames.push("{caption(model, index)}\n{rows.join("\n")}\n")
  }

  expect printed == frames.join("\n")
}

// Each frame's rectangles cover each usable seat once, in its color, and nothing else.
fn check_storyboard(svg: Str, model: Model) {
  frames = svg.split_text("<g ").list()[1..]
  expect frames.size == model.cues.size
  for index, frame in frames {
    expect frame.contains(">{caption(model, index)}</text>")
    var drawn = List<(Int, Int, Text)>()
    for rectangle in frame.split_text("<rect ").list()[1..] {
      [_, x, _, y, _, width, _, _, _, fill, ..] =
        rectangle.split('\'').list() else panic("a rectangle has a place, a size and a fill")
      for step in 0..number(width) { drawn.push((number(x) + step, number(y), fill)) }
    }

    expect drawn == List.filled_by(model.venue.fans.size, at => {
      (fan, paint) = (model.venue.fans[at], model.cues[index].paints[at])
      (fan.x, fan.y, if paint is :down { "#565b64" } else { paint.hex() })
    })
  }
}
