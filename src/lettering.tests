import ./samples { mistake_in, picture_of }
import ./script { Mistake }

test "every glyph is a rectangle, and no two look alike" {
  for _, rows in font {
    expect rows.size == letter_height and rows.all(row => row.size == rows[0].size)
  }

  expect Set.of(font.values()).size == font.size
}

// How some words look, with their plain letters starting at row `top`. It's a second copy of the
// font on purpose, so that a slip in font.txt or in an accent can't go unnoticed.
data Specimen { words: Text, top: Int = 1, look: Text }

const specimens: List<Specimen> = [
  Specimen {
    words: "ABCDEFGHIJKLM",
    look: """
      .###..####...###..####..#####.#####..###..#...#.###...###.#...#.#.....#...#
      #...#.#...#.#...#.#...#.#.....#.....#...#.#...#..#.....#..#..#..#.....##.##
      #...#.#...#.#.....#...#.#.....#.....#.....#...#..#.....#..#.#...#.....#.#.#
      #####.####..#.....#...#.####..####..#.###.#####..#.....#..##....#.....#.#.#
      #...#.#...#.#.....#...#.#.....#.....#...#.#...#..#.....#..#.#...#.....#...#
      #...#.#...#.#...#.#...#.#.....#.....#...#.#...#..#..#..#..#..#..#.....#...#
      #...#.####...###..####..#####.#......###..#...#.###..##...#...#.#####.#...#
      """,
  },
  Specimen {
    words: "NOPQRSTUVWXYZ",
    look: """
      #...#..###..####...###..####...####.#####.#...#.#...#.#...#.#...#.#...#.#####
      ##..#.#...#.#...#.#...#.#...#.#.......#...#...#.#...#.#...#.#...#.#...#.....#
      ##..#.#...#.#...#.#...#.#...#.#.......#...#...#.#...#.#...#..#.#...#.#.....#.
      #.#.#.#...#.####..#...#.####...###....#...#...#.#...#.#.#.#...#.....#.....#..
      #..##.#...#.#.....#.#.#.#.#.......#...#...#...#..#.#..#.#.#..#.#....#....#...
      #..##.#...#.#.....#..#..#..#......#...#...#...#..#.#..##.##.#...#...#...#....
      #...#..###..#......##.#.#...#.####....#....###....#...#...#.#...#...#...#####
      """,
  },
  Specimen {
    words: "0123456789",
    look: """
      .###...#...###..####.....#..#####..###..#####..###...###.
      #...#.##..#...#.....#...##..#.....#.........#.#...#.#...#
      #..##..#......#.....#..#.#..####..#........#..#...#.#...#
      #.#.#..#.....#...###..#..#......#.####....#....###...####
      ##..#..#....#.......#.#####.....#.#...#..#....#...#.....#
      #...#..#...#........#....#..#...#.#...#..#....#...#.....#
      .###..###.#####.####.....#...###...###...#.....###...###.
      """,
  },
  Specimen {
    words: "!?.,:'-+/# ♥★",
    look: """
      #..###.........#...............#..#.#......##.##.....#...
      #.#...#........#.......#.......#..#.#.....#######....#...
      #.....#......#.........#......#..#####....#######.#######
      #....#...........###.#####...#....#.#.....#######..#####.
      #...#........#.........#....#....#####.....#####....###..
      ...........#...........#...#......#.#.......###....##.##.
      #...#...#.#................#......#.#........#.....#...#.
      """,
  },
  Specimen {
    words: "ÀÁÂÃÜÇ ÌÍÎĨÏ",
    top: 4,
    look: """
      .#.......#....#....##.#................#.....#..#..##.....
      ..#.....#....#.#..#.##...#.#............#...#..#.#..##.#.#
      ..........................................................
      .###...###...###...###..#...#..###.....###.###.###.###.###
      #...#.#...#.#...#.#...#.#...#.#...#.....#...#...#...#...#.
      #...#.#...#.#...#.#...#.#...#.#.........#...#...#...#...#.
      #####.#####.#####.#####.#...#.#.........#...#...#...#...#.
      #...#.#...#.#...#.#...#.#...#.#.........#...#...#...#...#.
      #...#.#...#.#...#.#...#.#...#.#...#.....#...#...#...#...#.
      #...#.#...#.#...#.#...#..###...###.....###.###.###.###.###
      ................................#.........................
      ...............................##.........................
      """,
  },
]

test "every character and accent looks as it should, pixel by pixel" {
  specimen = each(specimens)
  rows = specimen.look.lines()
  drawn = picture_of("text \"{specimen.words}\" verde at 1 {specimen.top}", rows[0].size, rows.size)
  expect drawn.replace("V", "#").replace(" ", "\n") == specimen.look
}

test "no character or accent is left out of the specimens" {
  shown = unicode.nfd(specimens.map(specimen => specimen.words).join(""))
  for character, _ in font { expect shown.contains(character) }
  for accent in Accent.all { expect shown.contains(accent.mark) }
}

expect picture_of("text R8 branco", 11, 7)
  == "BBBB...BBB. B...B.B...B B...B.B...B BBBB...BBB. B.B...B...B B..B..B...B B...B..BBB."

test "the font covers Portuguese" {
  for letter in "ABCDEFGHIJKLMNOPQRSTUVWXYZÁÀÂÃÉÊÍÓÔÕÚÜÇ0123456789".chars {
    expect glyph_for(letter) is not none
  }
}

test "accents go outside the letters, which stay in line" {
  expect picture_of("text çãí verde at 1 4", 15, 12).replace(" ", "\n") == """
    .......VV.V...V
    ......V.VV...V.
    ...............
    .VVV...VVV..VVV
    V...V.V...V..V.
    V.....V...V..V.
    V.....VVVVV..V.
    V.....V...V..V.
    V...V.V...V..V.
    .VVV..V...V.VVV
    ..V............
    .VV............
    """
}

test "each accent has its own mark" {
  expect picture_of("text àâü verde at 1 4", 17, 4).replace(" ", "\n") == """
    .V......V........
    ..V....V.V...V.V.
    .................
    .VVV...VVV..V...V
    """
}

test "any kind of space is a space" {
  space = each("\t", "\u{a0}", "\u{202f}")
  expect picture_of("text \"A{space}!\" verde", 14, 11) == picture_of("text \"A !\" verde", 14, 11)
}

expect picture_of("text - verde scale 2", 8, 4) == "........ .VVVVVV. .VVVVVV. ........"

expect mistake_in("scene S\ntext a€ verde")
  == Mistake { line: 8, message: "the font has no €: draw it as `art`" }
