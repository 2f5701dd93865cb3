// A dress rehearsal. It writes out a generated stand and show, and has imaginary fans and packers
// work from the printed text alone. What they do is compared with a plain model of the design,
// which calls none of the program's code.
import server/scenarios { run_command, write_file }
import ./handouts { Handout, Tongue, from_cards, from_slips, number, seats_in }
import ./main as program

type Place = seat | another_seat | unusable | aisle
type Paint = verde | branco | azul | preto | ouro | down
type Way = right | left | down | up | outward
type Small = Int where 1 <= it <= 4

data Motion { way: Way, stride: Small, seconds: Small }
data Patch { left: Small, top: Small, width: Small, height: Small, paint: Paint }

data Act {
  stripes: (Small, Paint, Paint),
  patch: Patch,
  wipe: Motion?,
  hold: Small,
  wave: (Motion, Paint, Small)?,
}

type Places = List<Place> where 1 <= it.size <= 8
type Layout = List<Places> where it.size <= 4
type Acts = List<Act> where 1 <= it.size <= 4

// A usable seat, and what it shows at each cue. `name` is its row and its number, as in 2/7.
data Fan { name: Text, x: Int, y: Int, shows: List<Text> = [] }

// The two files, and what they should mean. `times` has each cue's start, in seconds.
data Model {
  stand: Text = "stand Norte\n",
  show: Text = "show Ensaio\n",
  width: Int = 0,
  height: Int = 0,
  fans: List<Fan> = [],
  times: List<Int> = [],
  clock: Int = 0,
}

fn Paint.hex(self) -> Text { "#00000{Int(self)}" }

fn Model.add_row(edit self, places: [Place]) {
  var number = 0, unusable = ""
  @stand += "row {@height}"
  for x, place in places {
    @stand += if place is :aisle { " aisle 1" } else { " seats 1" }
    if place is :aisle { continue }
    number += 1
    @width = max(@width, x + 1)
    if place is :unusable {
      unusable += "unusable row {@height} seats {number}\n"
    } else {
      @fans.push(Fan { name: "{@height}/{number}", x, y: @height })
    }
  }

  @stand += "\n{unusable}"
  @height += 1
}

fn Act.paint_at(self, fan: Fan) -> Paint {
  if @patch.left <= fan.x + 1 < @patch.left + @patch.width
      and @patch.top <= fan.y + 1 < @patch.top + @patch.height {
    return @patch.paint
  }

  if fan.x / @stripes.0 % 2 == 0 { @stripes.1 } else { @stripes.2 }
}

// The fans that an edge has reached after going this far.
fn Model.reached(self, way: Way, distance: Int) -> List<Text> {
  @fans
    .filter(
      fan => distance > 0 and match way {
        :right => fan.x < distance
        :left => fan.x >= @width - distance
        :down => fan.y < distance
        :up => fan.y >= @height - distance
        :outward => (@width - 1) / 2 - distance < fan.x < @width / 2 + distance
      }
    )
    .map(fan => fan.name)
}

fn Model.has_crossed(self, way: Way, distance: Int) -> Bool {
  match way {
    :right | :left => distance >= @width
    :down | :up => distance >= @height
    :outward => 2 * distance >= @width
  }
}

fn Model.add_cue(edit self, seconds: Int, paint: fn(Fan) -> Paint) {
  for edit fan in @fans {
    shown = paint(fan)
    fan.shows.push(shown.name)
  }

  @times.push(@clock)
  @clock += seconds
}

fn Model.add_act(edit self, act: Act, previous: Act?) {
  Patch { left, top, width, height, paint } = act.patch
  @show += "scene S\nstripes vertical {act.stripes.0} {act.stripes.1.name} {act.stripes.2.name}\n"
  @show += "box {width} {height} {paint.name} at {left} {top}\n"
  if act.wipe is some(wipe) {
    @add_wipe(act, previous, wipe)
  } else {
    @add_cue(0, fan => act.paint_at(fan))
  }

  @show += "hold {act.hold}s\n"
  @clock += act.hold
  if act.wave is some((wave, band, extra)) { @add_wave(act, wave, band, wave.stride + extra - 1) }
}

fn Model.add_wipe(edit self, act: Act, previous: Act?, wipe: Motion) {
  @show += "wipe {wipe.way.name} by {wipe.stride} every {wipe.seconds}s\n"
  var distance = 0
  while not @has_crossed(wipe.way, distance) {
    distance += wipe.stride
    wiped = @reached(wipe.way, distance)
    @add_cue(wipe.seconds, fan => {
      if wiped.has(fan.name) { return act.paint_at(fan) }
      if previous is some(before) { before.paint_at(fan) } else { :down }
    })
  }
}

fn Model.add_wave(edit self, act: Act, wave: Motion, paint: Paint, width: Int) {
  @show += "wave {wave.way.name} {paint.name} width {width} by {wave.stride} every {wave.seconds}s\n"
  var distance = 0
  while not @has_crossed(wave.way, distance - width) {
    distance += wave.stride
    (entered, passed) = (@reached(wave.way, distance), @reached(wave.way, distance - width))
    @add_cue(wave.seconds, fan => {
      if entered.has(fan.name) and not passed.has(fan.name) { paint } else { act.paint_at(fan) }
    })
  }
}

fn Model.new(layout: Layout, acts: Acts, limit: Int) -> Model {
  var model = Model {}
  for places in layout { model.add_row(places) }
  model.add_row([:seat, :seat, :seat])
  model.show += "limit {limit}s\n"
  for paint in Paint.all {
    if paint is not :down {
      model.show += "color {Int(paint)} {paint.name} {paint.hex()}\n"
    }
  }

  for index, act in acts { model.add_act(act, acts.get(index - 1)) }
  model.add_cue(0, _ => :down)
  model
}

fn Fan.is_rushed(self, times: [Int], limit: Int) -> Bool {
  var changes = List<Int>()
  for cue, shown in @shows {
    if shown != (@shows.get(cue - 1) else "down") { changes.push(times[cue]) }
  }

  changes.any(a => changes.any(b => a < b < a + limit))
}

// The sheets that lines such as "3 x verde/azul" ask for, sorted.
fn pile(block: Str) -> List<Text> {
  var sheets = List<Text>()
  for line in block.lines() {
    if line.words().list() is [count, "x", sheet] { sheets.grow_by(number(count), sheet) }
  }

  sheets.sorted()
}

// Prints the sheets, deals them into the rows' bags and then into packets, with none left over.
fn check_packing(printed: Str, handouts: Map<Text, Handout>) {
  var ordered = List<Text>(), bagged = List<Text>(), served = List<Text>()
  for block in printed.split_text("\n\n") {
    if block.starts_with("PRINT") { ordered = pile(block) }
    row = block.cut(':').0.strip_prefix("ROW ") else continue
    var packed = List<Text>()
    for line in block.lines() {
      (seats, some(rest)) = line.cut_text(" card ") else continue
      words = rest.words().list()
      for seat in seats_in(row, seats.trim_prefix("  seat").trim_prefix("s")) {
        expect handouts[seat].card == number(words[0])
        expect handouts[seat].packet.join(" ") == words.filter(word => word.has('/')).join(" ")
        packed += handouts[seat].packet
        served.push(seat)
      }
    }

    expect packed.sorted() == pile(block)
    bagged += packed
  }

  expect bagged.sorted() == ordered
  expect printed.contains("PRINT {ordered.size} sheet")
  expect served.sorted() == handouts.keys().sorted()
}

test "fans and packers who follow the printout put on the designed show" (
  layout: Layout,
  acts: Acts,
  strict_limit: Small,
) with scenarios {
  scenarios.run(program.main, autostart: false, () => {
    // No generated show is too fast for a limit of one second, so each is performed at least once.
    for limit in [1, strict_limit] { rehearse(Model(layout, acts, limit), limit) }
  })
}

// Generated shows tend to be plain, so this one makes sure of raising, flipping, swapping, lowering
// and packets of three sheets.
test "a rehearsal with every move" with scenarios {
  patch = Patch { left: 2, top: 1, width: 1, height: 1, paint: :down }
  acts: Acts = [
    Act { stripes: (1, :verde, :branco), patch, wipe: none, hold: 2, wave: none },
    Act { stripes: (1, :branco, :azul), patch, wipe: none, hold: 2, wave: none },
    Act { stripes: (2, :azul, :down), patch, wipe: none, hold: 2, wave: none },
    Act {
      stripes: (1, :preto, :verde),
      patch,
      wipe: Motion { way: :left, stride: 2, seconds: 2 },
      hold: 2,
      wave: (Motion { way: :right, stride: 1, seconds: 2 }, :ouro, 2),
    },
  ]

  scenarios.run(program.main, autostart: false, () => {
    rehearse(Model([[:seat, :seat, :aisle, :unusable, :seat]], acts, 2), 2)
    cards = run_command("cards stand show").stdout
    for words in ["raise", "flip to", "swap to", "lower", "sheet 3:"] {
      expect cards.contains(words)
    }
  })
}

fn rehearse(model: Model, limit: Int) {
  write_file("stand", model.stand)
  write_file("show", model.show)
  result = run_command("plan stand show")
  rushed = model.fans.count(fan => fan.is_rushed(model.times, limit))
  if rushed > 0 {
    expect result.exit_code == 1 and result.stdout == ""
    expect result.stderr.contains("too fast for {rushed} seat")
    return
  }

  expect result.exit_code == 0
  times = model.times.map(time => "{time / 60}:{(time % 60).zero_pad(2)}")
  cards = result.stdout[result.stdout.find_bytes("CARD 1 ") else panic("there's a card")..]
  handouts = from_cards(cards, :en, times)
  expect handouts.size == model.fans.size
  for fan in model.fans {
    handout = handouts[fan.name]
    expect handout.shows == fan.shows
    expect handout.packet.size
      == Set.of(fan.shows.filter(shown => shown != "down")).size.ceil_div(2)
    for other in model.fans {
      expect (handouts[other.name].card == handout.card) == (other.shows == fan.shows)
    }
  }

  check_packing(result.stdout, handouts)

  // Whichever form and language a fan is handed, it comes to the same.
  for tongue in Tongue.all {
    command = "cards stand show --lang {tongue.name}"
    expect from_cards(run_command(command).stdout, tongue, times) == handouts
    page = run_command("{command} --html").stdout
    expect from_slips(page, tongue, times) == handouts
    for paint in Paint.all {
      expect page.count("fill='{paint.hex()}'/></svg> {paint.name}") == page.count(" {paint.name}")
    }
  }
}
