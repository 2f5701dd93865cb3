// Draws the stand at each cue by following the cards, and not from the design, so that it shows
// what the fans would really do.
import markup
import ./palette { Color }
import ./plan { Assignment, Plan }
import ./show { Show }
import ./wording

fn shown_by(compiled: Plan, given: Assignment, cue: Size) -> Color? {
  compiled.cards[given.card].color_at(cue)
}

fn caption(design: Show, index: Size) -> Text {
  cue = design.cues[index]
  "cue {index + 1} at {wording.clock(cue.time)}: {design.describe(cue)}"
}

// A color is its letter, a seat whose sheets are down is a dot, and anything else is a space.
pub fn as_text(compiled: Plan, design: Show) -> Text {
  var frames = List<Text>()
  for cue in 0..design.cues.size {
    var rows: List<Text> = List.filled(design.extent.height, "")
    for given in compiled.assignments {
      edit row = rows[given.seat.spot.y]
      row.add(" ".repeat(given.seat.spot.x - row.size))
      shown = shown_by(compiled, given, cue)
      row.push_char(shown.map(color => design.palette.inks[color].letter) else '.')
    }

    frames.push("{caption(design, cue)}\n{rows.join("\n")}\n")
  }

  frames.join("\n")
}

// The storyboard is measured in seats.
const frames_across = 3
const margin = 6
const caption_width = 80

const concrete = "#1c1f24"
const crowd = "#565b64"

// A storyboard, with a frame for each cue.
pub fn as_svg(compiled: Plan, design: Show) -> Text {
  across = max(design.extent.width, caption_width) + margin
  down = design.extent.height + 2 * margin
  var frames = List<Html>()
  for cue in 0..design.cues.size {
    (x, y) = (margin + cue % frames_across * across, 2 * margin + cue / frames_across * down)
    frames.push("""
      <g transform="translate({x} {y})">
      <text y="-2" font-size="4" font-family="sans-serif" fill="#fff">{caption(design, cue)}</text>
      {draw_seats(compiled, design, cue)}</g>

      """)
  }

  width = min(design.cues.size, frames_across) * across + margin
  height = design.cues.size.ceil_div(frames_across) * down + margin
  svg: Html = """
    <svg xmlns="http://www.w3.org/2000/svg" viewBox="0 0 {width} {height}">
    <rect width="{width}" height="{height}" fill="{concrete}"/>
    {frames}</svg>

    """
  svg.xml()
}

// Neighbors in a row who show the same thing, which are drawn as one rectangle.
data Bar { x: Int, y: Int, width: Int, shown: Color? }

fn draw_seats(compiled: Plan, design: Show, cue: Size) -> List<Html> {
  var bars = List<Bar>()
  for given in compiled.assignments {
    (spot, shown) = (given.seat.spot, shown_by(compiled, given, cue))
    if edit bars.last() is some(bar)
        and (bar.x + bar.width, bar.y) == (spot.x, spot.y)
        and bar.shown == shown {
      bar.width += 1
    } else {
      bars.push(Bar { x: spot.x, y: spot.y, width: 1, shown })
    }
  }

  var rectangles = List<Html>()
  for bar in bars {
    fill: Str = if bar.shown is some(color) { design.palette.inks[color].hex } else { crowd }
    rectangles.push(
      "<rect x='{bar.x}' y='{bar.y}' width='{bar.width}' height='0.9' fill='{fill}'/>\n"
    )
  }

  rectangles
}
