// A dress rehearsal. It writes out a generated stand and show, and has imaginary fans and packers
// work from the printed text alone. What they do is compared with a plain model of the design,
// which calls none of the program's code.
import server/scenarios { run_command, write_file }
import ./handouts { Handout, Tongue, from_cards, from_slips, number, seats_in }
import ./main as program
import ./model_picture { Drawing, Paint, Place, picture }
import ./model_stand { Fan, Layout, Small, Tier, Venue }

type Way = right | left | down | up | outward

data Motion { way: Way, stride: Small, seconds: Small }
type Drawings = List<Drawing> where it.size <= 4

data Act { drawings: Drawings, wipe: Motion?, hold: Small, wave: (Motion, Paint, Small)? }

type Acts = List<Act> where 1 <= it.size <= 4

// The show file, and what it should mean in this venue. `times` has each cue's start, in seconds,
// and `shows` has what each fan holds up at each cue.
data Model {
  venue: Venue,
  show: Text = "show Ensaio\n",
  shows: Map<Text, List<Text>> = Map(),
  times: List<Int> = [],
  clock: Int = 0,
}

// Whether an edge has reached a fan after going this far.
fn Model.has_reached(self, way: Way, distance: Int, fan: Fan) -> Bool {
  (width, height) = (@venue.width, @venue.height())
  distance > 0 and match way {
    :right => fan.x < distance
    :left => fan.x >= width - distance
    :down => fan.y < distance
    :up => fan.y >= height - distance
    :outward => (width - 1) / 2 - distance < fan.x < width / 2 + distance
  }
}

fn Model.has_crossed(self, way: Way, distance: Int) -> Bool {
  match way {
    :right | :left => distance >= @venue.width
    :down | :up => distance >= @venue.height()
    :outward => 2 * distance >= @venue.width
  }
}

// `paints` has one for each of the venue's fans.
fn Model.add_cue(edit self, seconds: Int, paints: [Paint]) {
  for index, fan in @venue.fans { @shows.get_or_insert(fan.name, []).push(paints[index].name) }
  @times.push(@clock)
  @clock += seconds
}

// The paints are what each of the venue's fans shows, before the act and in its picture.
fn Model.add_act(edit self, act: Act, before: [Paint], paints: [Paint]) {
  @show += "scene S\n"
  for drawing in act.drawings { @show += drawing.source() }
  if act.wipe is some(wipe) { @add_wipe(wipe, before, paints) } else { @add_cue(0, paints) }

  @show += "hold {act.hold}s\n"
  @clock += act.hold
  if act.wave is some((wave, band, extra)) {
    @add_wave(paints, wave, band, wave.stride + extra - 1)
  }
}

fn Model.add_wipe(edit self, wipe: Motion, before: [Paint], after: [Paint]) {
  @show += "wipe {wipe.way.name} by {wipe.stride} every {wipe.seconds}s\n"
  var distance = 0
  while not @has_crossed(wipe.way, distance) {
    distance += wipe.stride
    paints = List.filled_by(after.size, i => {
      if @has_reached(wipe.way, distance, @venue.fans[i]) { after[i] } else { before[i] }
    })

    @add_cue(wipe.seconds, paints)
  }
}

fn Model.add_wave(edit self, under: [Paint], wave: Motion, paint: Paint, width: Int) {
  @show += "wave {wave.way.name} {paint.name} width {width} by {wave.stride} every {wave.seconds}s\n"
  var distance = 0
  while not @has_crossed(wave.way, distance - width) {
    distance += wave.stride
    paints = List.filled_by(under.size, i => {
      fan = @venue.fans[i]
      is_inside =
        @has_reached(wave.way, distance, fan) and not @has_reached(wave.way, distance - width, fan)
      if is_inside { paint } else { under[i] }
    })

    @add_cue(wave.seconds, paints)
  }
}

fn Model.new(layout: Layout, acts: Acts, limit: Int) -> Model {
  var model = Model { venue: Venue(layout) }
  model.show += "limit {limit}s\n"
  for paint in Paint.all {
    if paint is not :down {
      model.show += "color {paint.letter()} {paint.name} {paint.hex()}\n"
    }
  }

  all_down = picture([], model.venue)
  var before = all_down
  for act in acts {
    paints = picture(act.drawings.flat_map(drawing => drawing.marks(model.venue)), model.venue)
    model.add_act(act, before, paints)
    before = paints
  }

  model.add_cue(0, all_down)
  model
}

fn Model.is_rushed(self, fan: Fan, limit: Int) -> Bool {
  shows = @shows[fan.name]
  var changes = List<Int>()
  for cue, shown in shows {
    if shown != (shows.get(cue - 1) else "down") { changes.push(@times[cue]) }
  }

  changes.any(a => changes.any(b => a < b < a + limit))
}

// The sheets that lines such as "3 x verde/azul" ask for, sorted.
fn pile(block: Str) -> List<Text> {
  var sheets = List<Text>()
  for line in block.lines() {
    if line.words().list() is [count, "x", sheet] { sheets.grow_by(number(count), sheet) }
  }

  sheets.sorted()
}

// Prints the sheets, deals them into the rows' bags and then into packets, with none left over.
fn check_packing(printed: Str, handouts: Map<Text, Handout>, venue: Venue) {
  var ordered = List<Text>(), bagged = List<Text>(), served = List<Text>()
  for block in printed.split_text("\n\n") {
    if block.starts_with("PRINT") { ordered = pile(block) }
    row = block.cut(':').0.strip_prefix("ROW ") else continue
    var packed = List<Text>(), walked = List<Text>(), skipped = List<Text>()
    for line in block.lines() {
      if line.strip_prefix("  unusable:") is some(runs) { skipped += seats_in(row, runs) }
      (seats, some(rest)) = line.cut_text(" card ") else continue
      words = rest.words().list()
      for seat in seats_in(row, seats.trim_prefix("  seat").trim_prefix("s")) {
        expect handouts[seat].card == number(words[0])
        expect handouts[seat].packet.join(" ") == words.filter(word => word.has('/')).join(" ")
        packed += handouts[seat].packet
        walked.push(seat)
      }
    }

    terrace = venue.rows.first_where(each => each.name == row) else panic("the stand has this row")
    expect skipped == terrace.ground.filter_map(ground => {
      if ground is :unusable(seat) { some("{row}/{seat}") } else { none }
    })

    expect block.starts_with("ROW {row}: {sheets_for_seats(packed.size, walked.size)}\n")
    expect packed.sorted() == pile(block)
    bagged += packed
    served += walked
  }

  expect bagged.sorted() == ordered
  expect printed.contains("PRINT {sheets_for_seats(ordered.size, served.size)}\n")

  // The packers walk past each usable seat once, from the top left.
  expect served == venue.fans.map(fan => fan.name)
}

fn sheets_for_seats(sheets: Int, seats: Int) -> Text {
  "{sheets.with_noun("sheet", "sheets")} for {seats.with_noun("seat", "seats")}"
}

test "fans and packers who follow the printout put on the designed show" (
  layout: Layout,
  acts: Acts,
  strict_limit: Small,
) with scenarios {
  scenarios.run(program.main, autostart: false, () => {
    // No generated show is too fast for a limit of one second, so each is performed at least once.
    for limit in [1, strict_limit] { rehearse(Model(layout, acts, limit), limit) }
  })
}

const every_kind_of_row: Layout = [
  Tier {
    rows: 3,
    naming: :letters_down,
    stretches: [:seats(4, :down_to(9)), :aisle(2), :seats(4, :down_to(5)), :seats(4, :down_to(1))],
    broken: (2, 8),
  },
  Tier { rows: 1, naming: :one_by_one, stretches: [:gap(4)] },
  Tier {
    rows: 4,
    naming: :numbers_up,
    stretches: [:gap(1), :seats(3, :up_from(7)), :unusable(2, :onward), :seats(4, :down_to(2))],
  },
  Tier {
    rows: 3,
    naming: :numbers_down,
    stretches: [:seats(4, :onward), :aisle(3), :seats(4, :onward), :gap(4)],
  },
]

fn still(drawings: Drawings) -> Act { Act { drawings, wipe: none, hold: 2, wave: none } }

// Generated shows tend to be plain, so this one makes sure of every kind of drawing, of raising,
// flipping, swapping and lowering, and of packets of three sheets.
test "a rehearsal with every move" with scenarios {
  acts: Acts = [
    still([
      :stripes(:diagonal, 1, [:verde, :branco, :azul, :down, :ouro]),
      :figure(:box, (3, 2), :down, Place { column: 2, row: 11 }),
    ]),
    still([
      :stripes(:horizontal, 2, [:branco, :azul]),
      :figure(:oval, (11, 6), :preto, Place {}),
      :art([[:ouro], [:down, :verde, :ouro]], 3, Place { row: 4 }),
    ]),
    still([
      :stripes(:vertical, 3, [:verde, :down]),
      :figure(:diamond, (6, 9), :azul, Place { column: 9 }),
      :text([:i_acute, :t], :branco, 2, Place { column: 1, row: 6 }),
    ]),
    Act {
      drawings: [:fill(:preto), :text([:c_cedilla, :space, :bang], :verde, 1, Place {})],
      wipe: Motion { way: :left, stride: 2, seconds: 2 },
      hold: 2,
      wave: (Motion { way: :right, stride: 1, seconds: 2 }, :ouro, 2),
    },
  ]

  scenarios.run(program.main, autostart: false, () => {
    rehearse(Model(every_kind_of_row, acts, 2), 2)
    cards = run_command("cards stand show").stdout
    for words in ["raise", "flip to", "swap to", "lower", "sheet 3:"] {
      expect cards.contains(words)
    }
  })
}

fn rehearse(model: Model, limit: Int) {
  write_file("stand", model.venue.file)
  write_file("show", model.show)
  result = run_command("plan stand show")
  rushed = model.venue.fans.filter(fan => model.is_rushed(fan, limit))
  if rushed.first() is some(first) {
    expect result.exit_code == 1 and result.stdout == ""
    seats = rushed.size.with_noun("seat", "seats")
    expect result.stderr.contains("too fast for {seats}: row {first.name.replace("/", " seat ")} ")
    return
  }

  expect result.exit_code == 0
  times = model.times.map(time => "{time / 60}:{(time % 60).zero_pad(2)}")
  cards = result.stdout[result.stdout.find_bytes("CARD 1 ") else panic("there's a card")..]
  handouts = from_cards(cards, :en, times)
  expect handouts.size == model.shows.size

  // Those who show the same things have the same card, numbered as they first appear.
  var cards_by_shows = Map<List<Text>, Int>()
  for seat, shows in model.shows {
    handout = handouts[seat]
    expect handout.shows == shows
    expect handout.packet.size == Set.of(shows.filter(shown => shown != "down")).size.ceil_div(2)
    if not cards_by_shows.has(shows) { cards_by_shows[shows] = cards_by_shows.size + 1 }
    expect handout.card == cards_by_shows[shows]
  }

  check_packing(result.stdout, handouts, model.venue)

  // Whichever form and language a fan is handed, it comes to the same.
  for tongue in Tongue.all {
    command = "cards stand show --lang {tongue.name}"
    expect from_cards(run_command(command).stdout, tongue, times) == handouts
    page = run_command("{command} --html").stdout
    expect from_slips(page, tongue, times) == handouts
    for paint in Paint.all {
      expect page.count("fill='{paint.hex()}'/></svg> {paint.name}") == page.count(" {paint.name}")
    }
  }
}
