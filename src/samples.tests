// Helpers that several modules' tests share.
import tasks
import server/scenarios { CommandResult, run_command, write_file }
import ./fitting
import ./main as program
import ./script { Mistake }
import ./show { Show }
import ./show_file
import ./stamps { Stamp }
import ./stand { Spot, Stand }
import ./stand_file

// Unless a test gives a whole file, its layout starts at line 2 and its statements at line 7.
const stand_heading = "stand Norte\n"
const show_heading = """
  show Teste
  limit 1s
  color V verde #009c3b
  color A amarelo #ffdf00
  color Z azul #1b3fa0
  color B branco #ffffff

  """

// A scene that draws these layers and holds them. In a show of its own, they start at line 8.
pub fn scene_of(layers: Str) -> Text { "scene Um\n{layers}\nhold 2s\n" }

// What's in a test's stand file and its show file.
pub data Files { stand: Text, show: Text, show_name: Text = "a.show" }

pub fn Files.new(layout: Str, statements: Str) -> Files {
  Files { stand: "{stand_heading}{layout}\n", show: show_heading + statements }
}

// Runs the real main on a simulated machine, where the files are a.stand and a.show.
pub fn Files.run(self, arguments: Str) -> CommandResult {
  var result = CommandResult {}
  scenarios.run(program.main, autostart: false, () => {
    write_file("a.stand", @stand)
    write_file(@show_name, @show)
    result = run_command(arguments)
  })

  result
}

// What a command prints, which has to succeed with just this on standard error.
pub fn Files.output_of(self, arguments: Str, stderr: Str = "") -> Text {
  result = @run(arguments)
  expect result == CommandResult { stdout: result.stdout, stderr }
  result.stdout
}

pub fn stand_of(layout: Str) -> Stand { stand_file.parse(stand_heading + layout) }

pub fn show_on(seating: Stand, statements: Str) -> Show {
  fitting.fit_show(show_file.parse(show_heading + statements, seating.extent), seating).0
}

// The show on a stand that has a seat at every spot.
pub fn show_of(statements: Str, width: Int, height: Int) -> Show {
  show_on(stand_of("rows {height}-1 seats {width}"), statements)
}

// Draws each cue of the design in the colors' letters, with a space between rows.
pub fn frames(scenes: Str, width: Int, height: Int) -> List<Text> {
  design = show_of(scenes, width, height)
  var drawn: List<Text> = List.filled(design.cues.size, "")
  for y in 0..height {
    for x in 0..width {
      for cue, shown in design.track(Spot { x, y }) {
        if x == 0 and y > 0 { drawn[cue].add(" ") }
        drawn[cue].push_char(shown.map(color => design.palette.inks[color].letter) else '.')
      }
    }
  }

  drawn
}

pub fn picture_of(layers: Str, width: Int, height: Int) -> Text {
  frames(scene_of(layers), width, height)[0]
}

// The letters and the art that these lines draw.
pub fn stamps_of(layers: Str) -> List<Stamp> {
  show_of(scene_of(layers), 10, 10).scenes[0].picture.layers.filter_map(layer => {
    if layer.shape is :stamp(stamp) { some(stamp) } else { none }
  })
}

// What's wrong with the two files, if anything. Reading them has to take little memory.
pub fn mistake_in(
  statements: Str = "scene Um\nhold 2s",
  layout: Str = "rows 10-1 seats 10",
) -> Mistake? {
  tasks.isolated(limits: tasks.Limits { memory: 64 << 20 }, () => {
    seating = stand_of(layout) catch e { return some(e) }
    _ = show_on(seating, statements) catch e { return some(e) }
    none
  })
}

// Ways to type a name of two words that all read the same in print.
pub fn spellings(first: Str, second: Str) -> List<Text> {
  var found = List<Text>()
  for before in ["", " "] {
    for between in [" ", "  ", "\t", "\u{a0}"] {
      for after in ["", " ", "\u{a0}"] { found.push("\"{before}{first}{between}{second}{after}\"") }
    }
  }

  found
}
