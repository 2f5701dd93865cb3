// Writes out generated layers, and says what they should look like. It calls none of the program's
// code, and works the other way round: it paints each layer's spots, where the program looks them
// up.
import ./model_stand { Number, Small, Venue }

pub type Paint = verde | branco | azul | preto | ouro | down

pub fn Paint.letter(self) -> Text {
  if self is :down { "." } else { "{Int(self)}" }
}

pub fn Paint.hex(self) -> Text { "#00000{Int(self)}" }

// `rise` is how many of the rows are above the top of a plain letter.
pub table Letter | typed: Str | capital: Str | rise: Int | rows: Str {
  bang           | "!"        | "!"          | 0         | "# # # # # . #"
  t              | "T"        | "T"          | 0         | "##### ..#.. ..#.. ..#.. ..#.. ..#.. ..#.."
  i_acute        | "í"        | "Í"          | 3         | "..# .#. ... ### .#. .#. .#. .#. .#. ###"
  c_cedilla      | "Ç"        | "Ç"          | 0         | ".###. #...# #.... #.... #.... #...# .###. ..#.. .##.."
  dash           | "-"        | "-"          | 0         | "... ... ... ### ... ... ..."
  space          | " "        | " "          | 0         | ".. .. .. .. .. .. .."
}

fn Letter.width(self) -> Int { @rows.cut(' ').0.size }

pub type Slant = vertical | horizontal | diagonal
pub type Outline = box | oval | diamond
pub type Paints = List<Paint> where 2 <= it.size <= 6
pub type Word = List<Letter> where it.size <= 3 and it.any(letter => letter is not :space)
pub type Art = List<List<Paint>> where 1 <= it.size <= 3 and it.all(row => 1 <= row.size <= 4)

// A column and a row, counted from 1. Either is none for the center.
pub data Place { column: Number? = none, row: Number? = none }

pub type Leeway = Int where 0 <= it <= 3
pub data Reach { columns: Leeway, rows: Leeway }

pub type Drawing =
  | fill(Paint)
  | stripes(Slant, Small, Paints)
  | figure(Outline, (Number, Number), Paint, Place)
  | art(Art, Small, Place, Reach?)
  | text(Word, Paint, Small, Place, Reach?)

fn Place.words(self) -> Text {
  if self == Place {} { return "" }
  " at {@column.map(n => "{n}") else "center"} {@row.map(n => "{n}") else "center"}"
}

fn Place.corner(self, width: Int, height: Int, venue: Venue) -> (Int, Int) {
  (
    @column.map(n => n - 1) else ((venue.width - width) / 2),
    @row.map(n => n - 1) else ((venue.height() - height) / 2),
  )
}

fn scale_words(scale: Int) -> Text {
  if scale == 1 { "" } else { " scale {scale}" }
}

fn fit_words(reach: Reach?) -> Text {
  if reach is some(given) { " fit {given.columns} {given.rows}" } else { "" }
}

// Lettering has to be in a color.
fn ink(paint: Paint) -> Paint {
  if paint is :down { :ouro } else { paint }
}

pub fn Drawing.source(self) -> Text {
  match self {
    :fill(paint) => "fill {paint.name}\n"
    :stripes(slant, width, paints) =>
      "stripes {slant.name} {width} {paints.map(paint => paint.name).join(" ")}\n"
    :figure(outline, (width, height), paint, place) =>
      "{outline.name} {width} {height} {paint.name}{place.words()}\n"
    :art(rows, scale, place, reach) => {
      lines = rows.map(row => row.map(paint => paint.letter()).join(""))
      "art{scale_words(scale)}{place.words()}{fit_words(reach)}\n{lines.join("\n")}\nend\n"
    }
    :text(word, paint, scale, place, reach) => {
      typed = word.map(letter => letter.typed).join("")
      "text \"{typed}\" {ink(paint).name}{scale_words(scale)}{place.words()}{fit_words(reach)}\n"
    }
  }
}

pub type Kind = fill | stripe | shape | pixels

// One thing that's drawn: a fill, a stripe, a shape, a piece of art or a letter. Its spots may be
// outside the stand. A shape also has two corners of the rectangle that it's drawn in. `label`
// is what the list of fitted lines calls a letter or art.
pub data Mark {
  kind: Kind,
  name: Text,
  label: Text = "",
  spots: Map<(Int, Int), Paint> = Map(),
  corners: List<(Int, Int)> = [],
}

// The marks as written, before any fitting.
pub fn Drawing.marks(self, venue: Venue) -> List<Mark> {
  match self {
    :fill(paint) => {
      spots = Map.of(grid(venue.width, venue.height()), spot => (spot, paint))
      [Mark { kind: :fill, name: "the fill", spots }]
    }
    :stripes(slant, width, paints) => stripe_marks(slant, width, paints, venue)
    :figure(outline, (width, height), paint, place) => [
      figure_mark(outline, width, height, paint, place.corner(width, height, venue)),
    ]
    :art(rows, scale, place, _) => {
      width = rows.map(row => row.size).max() else 0
      corner = place.corner(width * scale, rows.size * scale, venue)
      [Mark { ..pixel_mark("the art", rows, scale, corner), label: "art" }]
    }
    :text(word, paint, scale, place, _) => {
      width = word.sum(letter => letter.width()) + word.size - 1
      letter_marks(word, ink(paint), scale, place.corner(width * scale, 7 * scale, venue))
    }
  }
}

fn grid(width: Int, height: Int) -> List<(Int, Int)> {
  List.filled_by(width * height, i => (i % width, i / width))
}

fn stripe_marks(slant: Slant, width: Int, paints: [Paint], venue: Venue) -> List<Mark> {
  var marks = List<Mark>()
  for (x, y) in grid(venue.width, venue.height()) {
    along = (if slant is :horizontal { 0 } else { x }) + (if slant is :vertical { 0 } else { y })
    stripe = along / width
    if stripe == marks.size {
      marks.push(Mark { kind: :stripe, name: "stripe {stripe + 1}" })
    }

    marks[stripe].spots[(x, y)] = paints[stripe % paints.size]
  }

  marks
}

fn figure_mark(
  outline: Outline,
  width: Int,
  height: Int,
  paint: Paint,
  corner: (Int, Int),
) -> Mark {
  corners: List<(Int, Int)> = [corner, (corner.0 + width - 1, corner.1 + height - 1)]
  var mark = Mark { kind: :shape, name: "the {outline.name}", corners }
  for (x, y) in grid(width, height) {
    // From the center to the middle of the spot, where 1 is the edge. The slack is for rounding.
    across = F64(2 * x + 1) / F64(width) - 1.0
    down = F64(2 * y + 1) / F64(height) - 1.0
    reach = match outline {
      :box => 0.0
      :oval => across * across + down * down
      :diamond => across.abs() + down.abs()
    }

    if reach < 1.000000001 { mark.spots[(corner.0 + x, corner.1 + y)] = paint }
  }

  mark
}

// A pixel that's `down` is see-through.
fn pixel_mark(name: Str, rows: [List<Paint>], scale: Int, corner: (Int, Int)) -> Mark {
  var mark = Mark { kind: :pixels, name }, top = corner.1
  for row in rows {
    var left = corner.0
    for paint in row {
      for (x, y) in grid(scale, scale) {
        if paint is not :down { mark.spots[(left + x, top + y)] = paint }
      }

      left += scale
    }

    top += scale
  }

  mark
}

fn letter_marks(word: [Letter], paint: Paint, scale: Int, corner: (Int, Int)) -> List<Mark> {
  var marks = List<Mark>(), left = corner.0
  capitals = word.map(letter => letter.capital).join("")
  for index, letter in word {
    name = "{letter.capital} (character {index + 1} of \"{capitals}\")"
    rows = letter.rows.words().map(row => row.bytes.map(c => if c == '#' { paint } else { :down }))
    mark = pixel_mark(name, rows, scale, (left, corner.1 - letter.rise * scale))
    marks.push(Mark { ..mark, label: letter.capital })
    left += (letter.width() + 1) * scale
  }

  marks
}

// What each of the venue's fans shows, once these marks are painted over one another.
pub fn picture(marks: [Mark], venue: Venue) -> List<Paint> {
  var canvas = Map<(Int, Int), Paint>()
  for mark in marks {
    for spot, paint in mark.spots { canvas[spot] = paint }
  }

  venue.fans.map(fan => canvas.get((fan.x, fan.y)) else :down)
}
