// Reads a show file. README.md describes its statements.
import ./art
import ./figures { Outline }
import ./lettering
import ./pairing { Pairs }
import ./palette { Palette }
import ./picture
import ./script { Count, Line, Mistake }
import ./show { Cue, Effect, Wave }
import ./stand { Extent }
import ./sweep { Direction, Edge }
import ./timing { Interval, Seconds }
import ./written { Drawing, WrittenLine, WrittenScene, WrittenShow }

const max_cues = 10_000

// The show so far. `clock` is when the next cue would start.
type Draft {
  extent: Extent,
  title: Text? = none,
  limit: Interval? = none,
  palette: Palette = Palette(),
  pairs: Pairs = Pairs(),
  scenes: List<WrittenScene> = [],
  scene_line: Int = 0,
  cues: List<Cue> = [],
  clock: Seconds = 0,
}
  claim @cues.size < max_cues  // There's room for the last cue, which lowers the sheets.

// Reads a show for a stand of this extent.
pub fn parse(text: Str, extent: Extent) -> WrittenShow {
  claim if succeeds { result.cues.size <= 10_000 }

  var draft = Draft { extent }, lines = script.lines(text)
  loop {
    var line = lines.pop_front() else break
    draft.read_statement(edit line, edit lines)
    line.finish()
  }

  draft.finish()
}

fn Draft.read_statement(edit self, edit line: Line, edit following: Deque<Line>) {
  match line.word("a statement") {
    "show" => {
      if @title is not none { fail line.mistake("the show already has a title") }
      @title = line.word("the show's title")
    }
    "limit" => {
      if @limit is not none { fail line.mistake("the show already has a limit") }
      @limit = timing.read_seconds(edit line)
    }
    "color" => @palette.declare(edit line)
    "pair" => @pairs.declare(edit line, @palette)
    "scene" => @start_scene(edit line)
    "fill" => @draw(line.number, :shape(:fill(@palette.read_paint(edit line))))
    "stripes" => @draw(line.number, :shape(:stripes(picture.read_stripes(edit line, @palette))))
    "box" => @draw_figure(edit line, :box)
    "oval" => @draw_figure(edit line, :oval)
    "diamond" => @draw_figure(edit line, :diamond)
    "art" =>
      @draw(line.number, :letters(art.read_art(edit line, edit following, @palette, @extent)))
    "text" => @draw(line.number, :letters(lettering.read_text(edit line, @palette, @extent)))
    "hold" => @hold(edit line)
    "wipe" => @wipe(edit line)
    "wave" => @wave(edit line)
    other => fail line.unexpected("a statement such as scene, stripes or hold", other)
  }
}

fn Draft.start_scene(edit self, edit line: Line) {
  @check_scene_is_shown()
  @scenes.push(WrittenScene { name: line.word("the scene's name") })
  @scene_line = line.number
}

fn Draft.current_scene(self, line: Int) -> Size {
  Size.of(@scenes.size - 1) else fail Mistake { line, message: "a `scene` line has to come first" }
}

fn Draft.is_scene_shown(self) -> Bool { @cues.last()?.scene == @scenes.size - 1 }

fn Draft.check_scene_is_shown(self) {
  if not @scenes.is_empty() and not @is_scene_shown() {
    fail Mistake { line: @scene_line, message: "this scene is never shown: give it a `hold`" }
  }
}

fn Draft.draw(edit self, line: Int, take drawing: Drawing) {
  scene = @current_scene(line)
  if @is_scene_shown() {
    fail Mistake { line, message: "this scene is already showing: start a new one to draw more" }
  }

  @scenes[scene].lines.push(WrittenLine { number: line, drawing })
}

fn Draft.draw_figure(edit self, edit line: Line, outline: Outline) {
  figure = figures.read_figure(edit line, outline, @palette, @extent)
  @draw(line.number, :shape(:figure(figure)))
}

fn Draft.hold(edit self, edit line: Line) {
  length = timing.read_seconds(edit line)
  if @is_scene_shown() { @wait(line, length) } else { @add_cue(line, :still, length) }
}

// An edge moves by `stride` seats or rows at each cue, and each cue lasts for `interval`.
data Speed { stride: Count, interval: Interval }

fn read_speed(edit line: Line) -> Speed {
  line.keyword("by")
  stride = line.count("a distance")
  line.keyword("every")
  Speed { stride, interval: timing.read_seconds(edit line) }
}

fn read_direction(edit line: Line) -> Direction {
  line.value("right, left, down, up or outward", word => Direction.from_name(word))
}

// Reads the rest of a line such as `wipe right by 8 every 1s`.
fn Draft.wipe(edit self, edit line: Line) {
  if @is_scene_shown() {
    fail line.mistake("this scene is already showing, so there's nothing to wipe to")
  }

  direction = read_direction(edit line)
  speed = read_speed(edit line)
  for step in 1..=direction.span(@extent).ceil_div(speed.stride) {
    @add_cue(line, :wipe(Edge { direction, traveled: step * speed.stride }), speed.interval)
  }
}

// Reads the rest of a line such as `wave right amarelo width 12 by 4 every 1s`.
fn Draft.wave(edit self, edit line: Line) {
  direction = read_direction(edit line)
  paint = @palette.read_paint(edit line)
  line.keyword("width")
  width = line.amount("a width")
  speed = read_speed(edit line)
  if speed.stride > width {
    fail line.mistake("a wave that moves by more than its width would skip seats")
  }

  for step in 1..=(direction.span(@extent) + width).ceil_div(speed.stride) {
    edge = Edge { direction, traveled: step * speed.stride }
    @add_cue(line, :wave(Wave { edge, width, paint }), speed.interval)
  }
}

fn Draft.add_cue(edit self, line: Line, effect: Effect, length: Interval) {
  scene = @current_scene(line.number)
  if @cues.size + 1 >= max_cues {
    fail line.mistake("a show can have at most {max_cues.with_commas()} cues")
  }

  @cues.push(Cue { time: @clock, scene, effect, line: line.number })
  @wait(line, length)
}

fn Draft.wait(edit self, line: Line, length: Interval) {
  @clock = @clock.checked_add(length) else fail line.mistake("the show is too long to time")
}

fn Draft.finish(take self) -> WrittenShow {
  @check_scene_is_shown()
  title = @title else fail script.missing("show Final")
  limit = @limit else fail script.missing("limit 3s")
  last = @cues.last() else fail script.missing("scene Listras")
  cues = @cues + [Cue { ..last, time: @clock, effect: :end }]
  WrittenShow {
    title,
    limit,
    palette: @palette,
    pairs: @pairs,
    extent: @extent,
    scenes: @scenes,
    cues,
  }
}
