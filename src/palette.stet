import ./script { Line }

// A color is its position in the show's palette. Where a `Color?` says what a seat shows, none
// means that the fan's sheets are down.
pub type Color = Size

// `letter` stands for the color wherever a picture is written as text. `hex` is like #0a7d3b.
pub data Ink { letter: Char, name: Text, hex: Text }

pub type Palette { pub readonly inks: List<Ink> }

// The word that a script uses in place of a color, for no sheet at all.
const down = "down"

pub fn Palette.new() -> Palette { Palette { inks: [] } }

// Reads the rest of a line such as `color V verde #0a7d3b`.
pub fn Palette.declare(edit self, edit line: Line) {
  letter = line.value("one letter or digit to stand for the color", parse_letter)
  name = line.name("the color's name")
  hex = line.value("a color such as #0a7d3b", parse_hex)
  if name == down {
    fail line.mistake("\"{down}\" means no sheet, so it can't name a color")
  }

  if name == "-" or name.has('/') {
    fail line.mistake(
      "sheets are listed like verde/branco or verde/-, so {name} can't name a color"
    )
  }

  if @inks.any(ink => ink.name == name) { fail line.mistake("two colors are named {name}") }
  if @inks.any(ink => ink.letter == letter) {
    fail line.mistake("two colors have the letter {letter}")
  }

  @inks.push(Ink { letter, name, hex })
}

fn parse_letter(word: Str) -> Char? {
  [byte] = word.bytes else return none
  if byte.is_letter() or byte.is_digit() { Char(byte) } else { none }
}

fn parse_hex(word: Str) -> Text? {
  digits = try word.strip_prefix("#")
  if digits.size == 6 and digits.parse_digits(16) is not none { word.lower_ascii() } else { none }
}

// Reads a color's name, or `down`.
pub fn Palette.read_paint(self, edit line: Line) -> Color? {
  if line.accept(down) { none } else { @read_color(edit line) }
}

pub fn Palette.read_color(self, edit line: Line) -> Color {
  line.value("a declared color", word => {
    name = try script.parse_name(word)
    @inks.find_where(ink => ink.name == name)
  })
}
