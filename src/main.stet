// Reads a stand file and a show file, compiles them, and prints what the command asks for.
import cli
import io
import system
import ./cue_cards
import ./fitting { Fit }
import ./overview
import ./packing
import ./phrases { Language }
import ./plan { Plan, TooFast }
import ./preview
import ./script { Mistake }
import ./show { Show }
import ./show_file
import ./slips
import ./stand { Stand }
import ./stand_file
import ./warnings
import ./wording

// Turns an animated design for a stand into a cue card and a packet of sheets for every seat.
type Command =
  | plan(stand: cli.File, show: cli.File)  // print all of check, packing and cards
  | check(stand: cli.File, show: cli.File)  // print the warnings and the list of cues
  | cards(stand: cli.File, show: cli.File, CardOptions)  // print the cue cards
  | packing(stand: cli.File, show: cli.File)  // print totals and packing lists
  | preview(stand: cli.File, show: cli.File, PreviewOptions)  // draw the stand at each cue

data CardOptions {
  html: Bool = false,        // as a page to print and cut up, with a copy for each seat
  language: Language = :en,  // the language of the cards
}

CardOptions is cli.Cli { language as "--lang" }

data PreviewOptions {
  svg: Bool,  // as a storyboard in color
}

Command is cli.Cli

type Failure = invalid(Text) | unreadable(Text) | output_lost(Text)

// Both files, what fitting did to the design, and what they compile to.
type Job { seating: Stand, design: Show, fits: List<Fit>, compiled: Plan }
  claim plan.serves(@compiled, @seating)

fn read_file(file: cli.File) -> Text {
  io.read_text(file.path()) catch e { fail Failure.unreadable("{e}") }
}

fn invalid(file: cli.File, mistake: Mistake) -> Failure {
  place = if mistake.line is some(line) { "{file}:{line}" } else { "{file}" }
  :invalid("{place}: {mistake.message}")
}

fn explain(rush: TooFast, design: Show, seating: Stand) -> Mistake {
  (earlier, later) = (design.cues[rush.earlier], design.cues[rush.later])
  message = "too fast for {rush.seats.with_noun("seat", "seats")}: "
    + "row {seating.row_name(rush.seat)} seat {rush.seat.number} would change at cue {rush.earlier + 1} "
    + "and {wording.seconds(later.time - earlier.time)} later at cue {rush.later + 1}, "
    + "but the limit is {wording.seconds(design.limit)}"
  Mistake { line: later.line, message }
}

fn load(stand_path: cli.File, show_path: cli.File) -> Job {
  (stand_text, show_text) = (read_file(stand_path), read_file(show_path))
  seating = stand_file.parse(stand_text) catch e { fail invalid(stand_path, e) }
  written = show_file.parse(show_text, seating.extent) catch e { fail invalid(show_path, e) }
  (design, fits) = fitting.fit_show(written, seating)
  compiled = plan.compile(design, seating.usable_seats()) catch rush {
    fail invalid(show_path, explain(rush, design, seating))
  }

  Job { seating, design, fits, compiled }
}

// The cards and the packing lists have no place for warnings, so those go to standard error.
fn load_and_warn(stand_path: cli.File, show_path: cli.File) -> Job {
  job = load(stand_path, show_path)
  for warning in warnings.for_show(job.design, job.seating) {
    Log.line(diagnostic("{show_path}:{warning.line}: warning: {warning.message}"))
  }

  job
}

fn Job.overview(self) -> Text { overview.as_text(@compiled, @design, @seating, @fits) }

fn Job.cards(self, options: CardOptions) -> Text {
  if options.html {
    slips.as_html(@compiled, @design, @seating, options.language)
  } else {
    cue_cards.as_text(@compiled, @design, @seating, options.language)
  }
}

fn Job.packing(self) -> Text {
  packing.print_order(@compiled, @design.palette)
    + "\n"
    + packing.row_lists(@compiled, @design.palette, @seating)
}

fn Job.preview(self, options: PreviewOptions) -> Text {
  if options.svg { preview.as_svg(@compiled, @design) } else { preview.as_text(@compiled, @design) }
}

fn run(command: Command) {
  // Nothing is printed for a show that was refused.
  claim before io.with_stdout(_) { plan.compile returned _ }

  output = match command {
    :plan(stand_path, show_path) => {
      job = load(stand_path, show_path)
      [job.overview(), job.packing(), job.cards(CardOptions {})].join("\n")
    }
    :check(stand_path, show_path) => load(stand_path, show_path).overview()
    :cards(stand_path, show_path, options) => load_and_warn(stand_path, show_path).cards(options)
    :packing(stand_path, show_path) => load_and_warn(stand_path, show_path).packing()
    :preview(stand_path, show_path, options) => load(stand_path, show_path).preview(options)
  }

  io.with_stdout(add => add(output)) catch e {
    fail Failure.output_lost("the output is incomplete: {e}")
  }
}

fn diagnostic(message: Str) -> LogLine { "mosaic: {system.unquoted_line(message)}" }

fn report(exit_code: u8, message: Str) -> u8 { io.report(exit_code, diagnostic(message)) }

fn main() -> u8 {
  command = cli.read<Command>("mosaic") catch e { return cli.report(e) }
  run(command) catch failure {
    return match failure {
      :invalid(message) => report(1, message)
      :unreadable(message) => report(2, message)
      :output_lost(message) => report(3, message)
    }
  }

  0
}
