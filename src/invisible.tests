// Characters that Unicode calls default ignorable, which `script.lines` drops from both files.
import server/scenarios { CommandResult }
import ./samples { Files, mistake_in, picture_of }

test "direction marks and soft hyphens change nothing, in a word, in quotes or in a comment"
    with scenarios {
  layout = "rows 7-1\u{200f} seats 3 // \u{2066}fundos\u{2069}"
  scene = "\u{200e}\nscene U\u{200b}m // \u{200e}\nfill ver\u{ad}de\n"
    + "text \"\u{200e}I\" branco\u{202c}\nhold 2s\n"
  files = Files(layout, scene)
  expect files.output_of("preview a.stand a.show")
    == "cue 1 at 0:00: Um\nBBB\n{"VBV\n".repeat(5)}BBB\n\n"
      + "cue 2 at 0:02: sheets down\n{"...\n".repeat(7)}"
}

test "a zero-width space makes no second row or color" with scenarios {
  (layout, colors, mistake) = each(
    ("row A seats 2\nrow A\u{200b} seats 2", "", "a.stand:3: row A is described twice"),
    ("row A seats 2", "color G verde\u{200b} #008000\n", "a.show:7: two colors are named verde"),
  )
  files = Files(layout, "{colors}scene Um\nfill verde\nhold 2s\n")
  expect files.run("packing a.stand a.show")
    == CommandResult { exit_code: 1, stderr: "mosaic: {mistake}\n" }
}

test "a heart from an emoji keyboard is the font's heart" {
  expect picture_of("text ♥\u{fe0f} verde", 7, 7) == picture_of("text ♥ verde", 7, 7)
}

test "invisible characters are gone before a text is lettered" {
  unseen = each("\u{fe0e}", "\u{fe0f}", "\u{200b}", "\u{200d}", "\u{ad}", "\u{feff}")
  space = each(" ", "\t", "\u{a0}", "\u{202f}")
  letter = each("A", "ç", "#", "♥", "★")
  expect picture_of("text \"{unseen}{letter}{unseen}{space}!\" verde", 14, 11)
    == picture_of("text \"{letter} !\" verde", 14, 11)
  expect mistake_in("scene S\ntext {unseen} verde\nhold 2s")?.line == 8
}

// Default_Ignorable_Code_Point, as Unicode lists it.
const ignorable_ranges: List<(Int, Int)> = [
  (0xad, 0xad),
  (0x34f, 0x34f),
  (0x61c, 0x61c),
  (0x115f, 0x1160),
  (0x17b4, 0x17b5),
  (0x180b, 0x180f),
  (0x200b, 0x200f),
  (0x202a, 0x202e),
  (0x2060, 0x206f),
  (0x3164, 0x3164),
  (0xfe00, 0xfe0f),
  (0xfeff, 0xfeff),
  (0xffa0, 0xffa0),
  (0xfff0, 0xfff8),
  (0x1bca0, 0x1bca3),
  (0x1d173, 0x1d17a),
  (0xe0000, 0xe0fff),
]

fn character(code: Int) -> Char { Char.of(u32(code)) else panic("it isn't a surrogate") }

// Between them these have every place where a stray character could matter: in a line ending, a
// comment's slashes, a number, an indent, a blank line, and between a letter and its accent.
const plain_stand = "stand \"Setor Sul\" // topo\r\nrows 9-1 seats 6 aisle 1 seats 6\n\n"
  + "row Sa\u{303}o seats 4\nunusable row São seats 2-3"

const plain_show = """
  show Final
  limit 1.5s\r
  color V verde #009c3b
  color B "branco gelo" #ffffff
  pair verde "branco gelo"
  scene Um
    stripes vertical 2 verde down // fundo
    text "c\u{327}!" "branco gelo" at 3 1 fit 2 1
    art at 1 1
      V.
      BV
    end
    hold 2s
  """

// What's done to the show, to have it refused.
table Slip      | from: Str | to: Str {
  no_slip       | "Final"   | "Final"
  blank_row     | "V.\n"    | "V.\n\n"
  blank_name    | "Final"   | "\"\""
  unknown_color | "2 verde" | "2 roxo"
  too_fast      | "hold 2s" | "hold 1s"
}

// `at` is a position among the characters, and wraps around.
data Stray { at: u16, range: u8, offset: u16 }

fn with_strays(text: Str, strays: [Stray]) -> Text {
  var characters = text.char_list()
  for stray in strays {
    (first, last) = ignorable_ranges[stray.range % ignorable_ranges.size]
    code = first + stray.offset % (last - first + 1)
    characters.insert(stray.at % (characters.size + 1), character(code))
  }

  characters.map(each => "{each}").join("")
}

test "adding invisible characters to either file never changes an answer" (
  slip: Slip,
  in_stand: List<Stray>,
  in_show: List<Stray>,
) with scenarios {
  show = plain_show.replace(slip.from, slip.to)
  plain = Files { stand: plain_stand, show }.run("plan a.stand a.show")
  expect plain.exit_code == if slip is :no_slip { 0 } else { 1 }
  files = Files { stand: with_strays(plain_stand, in_stand), show: with_strays(show, in_show) }
  expect files.run("plan a.stand a.show") == plain
}

fn between_all(text: Str, stray: Char) -> Text {
  "{stray}" + text.char_list().map(each => "{each}{stray}").join("")
}

test "an invisible character of any kind may stand between every two others" with scenarios {
  slip = each(Slip.all)
  show = plain_show.replace(slip.from, slip.to)
  plain = Files { stand: plain_stand, show }.run("plan a.stand a.show")
  for (first, last) in ignorable_ranges {
    for stray in [character(first), character(last)] {
      files = Files { stand: between_all(plain_stand, stray), show: between_all(show, stray) }
      expect files.run("plan a.stand a.show") == plain
    }
  }
}

test "other control characters are refused, even in a comment" with scenarios {
  control = each("\u{0}", "\u{1b}", "\r", "\u{7f}", "\u{85}", "\u{2028}", "\u{2029}")
  files = Files("row A seats 2 // a{control}b", "scene Um\nhold 2s\n")
  expect files.run("check a.stand a.show") == CommandResult {
    exit_code: 1,
    stderr: "mosaic: a.stand:2: the line has a control character in it\n",
  }
}
