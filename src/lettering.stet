// Sets words in capitals that are seven pixels tall, with the accents of Portuguese.
import unicode
import ./moves
import ./palette { Color, Palette }
import ./positions
import ./script { Line }
import ./stamps { Letters, Stamp }
import ./stand { Extent, Spot }

const letter_height = 7
const letter_spacing = 1

// Blocks of glyphs side by side, each under its character.
const font_source: Str = embed "font.txt"
const font: Map<Text, List<Text>> = read_font()

fn read_font() -> Map<Text, List<Text>> {
  var glyphs = Map<Text, List<Text>>()
  glyphs[" "] = List.filled(letter_height, "..")
  for block in font_source.split_text("\n\n") {
    lines = block.lines().map(line => line.words().list())
    for column, name in lines[0] {
      for line in lines[1..] { glyphs.get_or_insert(name, []).push(line[column]) }
    }
  }

  glyphs
}

// Each mark is five pixels wide. One that goes above its letter ends with a blank row.
table Accent | mark: Str | is_above: Bool | rows: Str {
  grave      | "\u{300}" | true           | ".#... ..#.. ....."
  acute      | "\u{301}" | true           | "...#. ..#.. ....."
  circumflex | "\u{302}" | true           | "..#.. .#.#. ....."
  tilde      | "\u{303}" | true           | ".##.# #.##. ....."
  diaeresis  | "\u{308}" | true           | ".#.#. ....."
  cedilla    | "\u{327}" | false          | "..#.. .##.."
}

// `rise` is how many of the rows are above the top of a plain letter.
data Glyph { letter: Char, rows: List<Text>, rise: Int = 0 }

fn Glyph.width(self) -> Int { @rows[0].size }

fn glyph_for(letter: Char) -> Glyph? {
  parts = unicode.nfd("{letter}").char_list()
  body = try font.get("{parts[0]}")
  if parts.size == 1 { return Glyph { letter, rows: body } }

  [_, mark] = parts else return none
  accent = try Accent.all.first_where(each => each.mark == "{mark}")
  width = body[0].size
  var rows = List<Text>()
  for row in accent.rows.words() { rows.push(row[(row.size - width) / 2..][..width]) }
  if accent.is_above {
    Glyph { letter, rows: rows + body, rise: rows.size }
  } else {
    Glyph { letter, rows: body + rows }
  }
}

fn ink_row(row: Str, color: Color) -> List<Color?> {
  row.bytes.map(pixel => if pixel == '#' { some(color) } else { none })
}

// Pasted text has spaces of several kinds.
fn with_plain_spaces(typed: Str) -> Text? {
  var plain = ""
  for letter in typed.chars {
    plain.push_char(if letter.is_space() { ' ' } else { letter })
  }

  if plain.is_blank() { none } else { plain }
}

// Reads the rest of a line such as `text "VAMOS" branco scale 2 at 5 3 fit 4 2`. Each letter is a
// stamp of its own, so that a warning can name it and `fit` can move it. A space has none.
pub fn read_text(edit line: Line, colors: Palette, grid: Extent) -> Letters {
  words = unicode.upper(line.value("the words", with_plain_spaces))
  color = colors.read_color(edit line)
  scale = stamps.read_scale(edit line)
  var glyphs = List<Glyph>()
  for letter in words.chars {
    glyphs.push(
      glyph_for(letter) else fail line.mistake("the font has no {letter}: draw it as `art`")
    )
  }

  width = glyphs.sum(glyph => glyph.width() + letter_spacing) - letter_spacing
  extent = Extent { width: width * scale, height: letter_height * scale }
  start = positions.read_position(edit line).corner_for(extent, grid)
  var stamps = List<Stamp>(), x = start.x, word = 0
  for index, glyph in glyphs {
    if glyph.letter == ' ' {
      word += 1
    } else {
      stamps.push(Stamp {
        name: "{glyph.letter} (character {index + 1} of \"{words}\")",
        origin: :text(glyph.letter, word),
        corner: Spot { x, y: start.y - glyph.rise * scale },
        scale,
        pixels: glyph.rows.map(row => ink_row(row, color)),
      })
    }

    x += (glyph.width() + letter_spacing) * scale
  }

  Letters { stamps, reach: moves.read_reach(edit line) }
}
