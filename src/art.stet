// Reads pixel art, which is drawn in the show file with the colors' letters.
import ./moves
import ./palette { Color, Palette }
import ./positions
import ./script { Line }
import ./stamps { Letters, Stamp }
import ./stand { Extent }

// Reads the rest of a line such as `art scale 2 at 5 3 fit 4 2`, and the following lines up to
// `end`.
pub fn read_art(
  edit line: Line,
  edit following: Deque<Line>,
  colors: Palette,
  grid: Extent,
) -> Letters {
  scale = stamps.read_scale(edit line)
  position = positions.read_position(edit line)
  reach = moves.read_reach(edit line)
  var pixels = List<List<Color?>>(), indent: Text? = none
  loop {
    var next = following.pop_front() else fail line.mistake("this art has no `end`")
    word = next.word("a row of art")
    if word == "end" {
      next.finish()
      break
    }

    pixels.push(parse_art_row(next, word, colors))
    next.finish()
    if indent is some(above) { check_lines_up(next, above) }
    indent = next.indent
  }

  width = pixels.map(row => row.size).max() else fail line.mistake("this art is empty")
  extent = Extent { width: width * scale, height: pixels.size * scale }
  corner = position.corner_for(extent, grid)
  Letters { stamps: [Stamp { name: "the art", origin: :art, corner, scale, pixels }], reach }
}

// Blanks aren't pixels, so art that's shaped by them wouldn't come out as it looks in the file.
fn check_lines_up(row: Line, indent_above: Str) {
  if row.follows_blank {
    fail row.mistake("there's a blank line above this row: use a dot for an empty row")
  }

  if row.indent != indent_above {
    fail row.mistake("this row doesn't line up with the one above: use dots for see-through pixels")
  }
}

fn parse_art_row(line: Line, word: Str, colors: Palette) -> List<Color?> {
  var row = List<Color?>()
  for letter in word.chars {
    color = colors.inks.find_where(ink => ink.letter == letter)
    if color is none and letter != '.' {
      fail line.unexpected("colors' letters and dots, or `end`", word)
    }

    row.push(color)
  }

  row
}
