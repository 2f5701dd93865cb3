// The colors that a show's `pair` lines put back to back.
import ./palette { Color, Palette }
import ./script { Line }
import ./sheets { Sheet }

// The sheets are in the order of their lines.
pub type Pairs { pub readonly sheets: List<Sheet> }
  claim every sheet in @sheets { sheet.back is some(back) and back != sheet.front }
  claim every j in 0..@sheets.size {
    every i in 0..j { not sheets.overlap(@sheets[i], @sheets[j]) }
  }

pub fn Pairs.new() -> Pairs { Pairs { sheets: [] } }

pub fn Pairs.has(self, color: Color) -> Bool { @sheets.any(sheet => sheet.has(color)) }

// Reads the rest of a line such as `pair verde branco`.
pub fn Pairs.declare(edit self, edit line: Line, colors: Palette) {
  front = colors.read_color(edit line)
  back = colors.read_color(edit line)
  if @has(front) or @has(back) or front == back {
    repeated = if @has(front) { front } else { back }
    fail line.mistake("{colors.inks[repeated].name} is already in a pair")
  }

  @sheets.push(Sheet { front, back })
}
