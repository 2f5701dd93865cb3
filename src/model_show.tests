// Writes out a generated show, and says what it should mean in a venue. It calls none of the
// program's code. Times are in tenths of a second.
import ./model_fitting { fit }
import ./model_pairs { Couple }
import ./model_picture { Drawing, Mark, Paint, picture }
import ./model_stand { Fan, Small, Venue }
import ./model_warnings { hiding, problems }

pub type Tenths = Int where 1 <= it <= 900
pub type Way = right | left | down | up | outward

pub data Motion { way: Way, stride: Small, interval: Tenths }

// A wave's width is `extra - 1` more than its stride.
pub type Showing = hold(Tenths) | wave(Motion, Paint, extra: Small)

pub type Drawings = List<Drawing> where it.size <= 4
pub type Showings = List<Showing> where it.size <= 3

pub data Act { drawings: Drawings, wipe: Motion? = none, showings: Showings }
pub type Acts = List<Act> where 1 <= it.size <= 4

// As in 2s or 0.5s.
pub fn seconds(tenths: Int) -> Text {
  if tenths % 10 == 0 { "{tenths / 10}s" } else { "{tenths / 10}.{tenths % 10}s" }
}

// `paints` has what each of the venue's fans shows.
pub data Call { time: Int, label: Text, paints: List<Paint> }

// As in 1:05, or 1:05.5.
pub fn Call.clock(self) -> Text {
  exact = "{@time / 600}:{(@time % 600 / 10).zero_pad(2)}.{@time % 10}"
  exact.trim_suffix(".0")
}

// `script` is the show file, except for its limit. `now` is when the next cue would start.
pub data Model {
  venue: Venue,
  couples: List<Couple>,
  script: Text = "show Ensaio\n",
  cues: List<Call> = [],
  now: Int = 0,
  scene: Text = "",
  warnings: List<Text> = [],
  fits: List<Text> = [],
}

pub fn Model.new(venue: Venue, acts: Acts, couples: [Couple] = []) -> Model {
  var model = Model { venue, couples }
  for paint in Paint.all {
    if paint is not :down {
      model.script += "color {paint.letter()} {paint.name} {paint.hex()}\n"
    }
  }

  for couple in couples { model.script += couple.source() }

  all_down = picture([], venue)
  var before = all_down
  for index, act in acts {
    model.scene = "Cena{index}"
    before = model.add_act(act, before)
  }

  model.add_cue("sheets down", 0, all_down)
  model
}

fn Model.add_cue(edit self, label: Str, length: Int, paints: [Paint]) {
  @cues.push(Call { time: @now, label, paints })
  @now += length
}

fn Model.add_picture(edit self, drawings: [Drawing]) -> List<Paint> {
  @script += "scene {@scene}\n"
  var marks = List<Mark>(), lines = List<Int>(), lettering = List<Mark>()
  var written = List<Mark>()
  for drawing in drawings {
    line = @script.count("\n") + 1
    var drawn = drawing.marks(@venue)
    written += drawn.filter(mark => mark.label != " ")
    if drawing is :art(_, _, _, some(reach)) | :text(_, _, _, _, some(reach)) {
      fitted = fit(drawn, reach, lettering, @venue)
      @fits.push("line {line}: {fitted.report}")
      drawn = fitted.marks
    }

    if drawing is :text(_, _, _, _, _) { lettering += drawn }
    marks += drawn.filter(mark => mark.label != " ")
    lines.grow_to(marks.size, line)
    @script += drawing.source()
  }

  for index, mark in marks {
    earlier = marks[..lines.count(line => line < lines[index])]
    later = marks.last_items(lines.count(line => line > lines[index]))
    var found = problems(mark, marks[index + 1..], @venue)
    if hiding(written[index], mark, earlier, later, @venue) is some(problem) { found.push(problem) }
    for problem in found {
      @warnings.push("line {lines[index]}: in {@scene}, {problem}")
    }
  }

  picture(marks, @venue)
}

// Returns the act's picture. `before` is the previous one's.
fn Model.add_act(edit self, act: Act, before: [Paint]) -> List<Paint> {
  paints = @add_picture(act.drawings)
  first_cue = @cues.size
  if act.wipe is some(wipe) { @add_wipe(wipe, before, paints) }

  // A scene that's never shown is refused.
  var showings: List<Showing> = act.showings
  if act.wipe is none and showings.is_empty() { showings.push(:hold(10)) }
  for showing in showings {
    match showing {
      :hold(length) => {
        @script += "hold {seconds(length)}\n"
        if @cues.size == first_cue { @add_cue(@scene, length, paints) } else { @now += length }
      }
      :wave(wave, paint, extra) => @add_wave(wave, paint, wave.stride + extra - 1, paints)
    }
  }

  paints
}

// Whether an edge has reached a fan after going this far.
fn Model.has_reached(self, way: Way, distance: Int, fan: Fan) -> Bool {
  (width, height) = (@venue.width, @venue.height())
  distance > 0 and match way {
    :right => fan.x < distance
    :left => fan.x >= width - distance
    :down => fan.y < distance
    :up => fan.y >= height - distance
    :outward => (width - 1) / 2 - distance < fan.x < width / 2 + distance
  }
}

fn Model.has_crossed(self, way: Way, distance: Int) -> Bool {
  match way {
    :right | :left => distance >= @venue.width
    :down | :up => distance >= @venue.height()
    :outward => 2 * distance >= @venue.width
  }
}

fn Motion.speed(self) -> Text { "by {@stride} every {seconds(@interval)}" }

fn Model.add_wipe(edit self, wipe: Motion, before: [Paint], after: [Paint]) {
  @script += "wipe {wipe.way.name} {wipe.speed()}\n"
  var distance = 0
  while not @has_crossed(wipe.way, distance) {
    distance += wipe.stride
    paints = List.filled_by(after.size, i => {
      if @has_reached(wipe.way, distance, @venue.fans[i]) { after[i] } else { before[i] }
    })

    @add_cue("wipe to {@scene}", wipe.interval, paints)
  }
}

fn Model.add_wave(edit self, wave: Motion, paint: Paint, width: Int, under: [Paint]) {
  @script += "wave {wave.way.name} {paint.name} width {width} {wave.speed()}\n"
  var distance = 0
  while not @has_crossed(wave.way, distance - width) {
    distance += wave.stride
    paints = List.filled_by(under.size, i => {
      fan = @venue.fans[i]
      is_inside =
        @has_reached(wave.way, distance, fan) and not @has_reached(wave.way, distance - width, fan)
      if is_inside { paint } else { under[i] }
    })

    @add_cue("wave over {@scene}", wave.interval, paints)
  }
}

// A change that follows another: the two cues, counted from 1, and the time between them.
pub data Pause { earlier: Int, later: Int, length: Int }

// `fan` is a position in the venue's fans.
pub fn Model.pauses(self, fan: Size) -> List<Pause> {
  var pauses = List<Pause>(), showing = Paint.down, last_change: Size? = none
  for index, cue in @cues {
    if cue.paints[fan] == showing { continue }
    if last_change is some(last) {
      pauses.push(Pause {
        earlier: last + 1,
        later: index + 1,
        length: cue.time - @cues[last].time,
      })
    }

    showing = cue.paints[fan]
    last_change = index
  }

  pauses
}
