import ./samples { mistake_in, picture_of }
import ./script { Mistake }

test "art is scaled and centered, and its dots are transparent" {
  expect picture_of("fill verde\nart scale 2\nA.\n.B\nend", 6, 4) == "VAAVVV VAAVVV VVVBBV VVVBBV"
}

expect mistake_in("scene S\nart\nVV") == Mistake { line: 8, message: "this art has no `end`" }
expect mistake_in("scene S\nart\nend") == Mistake { line: 8, message: "this art is empty" }

expect mistake_in("scene S\nart\nVX\nend")
  == Mistake { line: 9, message: "expected colors' letters and dots, or `end`, but found \"VX\"" }

test "art that's spaced out with blanks in place of dots is refused, and not skewed" {
  expect mistake_in("scene S\nart\n  V\n VVV\nVVVVV\nend\nhold 2s") == Mistake {
    line: 10,
    message: "this row doesn't line up with the one above: use dots for see-through pixels",
  }

  expect mistake_in("scene S\nart\nVV\n\nVV\nend\nhold 2s") == Mistake {
    line: 11,
    message: "there's a blank line above this row: use a dot for an empty row",
  }
}

test "art comes out as it looks in the file, or is refused if blanks shape it" {
  rows = [
    each("V", " V", "  VV", "  .V"),
    each("", " ", "B", " BB", "  B"),
    each("A", " A", "  .A"),
  ]
  art =
    "art at 1 1\n{each("", "\n")}{rows.join(each("\n", "\n// a remark\n"))}\n{each("", "\n")}end"
  indents = rows.map(row => row.size - row.trim_start().size)
  is_flush = not rows[1].is_blank() and indents.all(indent => indent == indents[0])
  expect (mistake_in("scene S\n{art}\nhold 2s") is none) == is_flush
  if is_flush {
    expect picture_of(art, 2, 3) == rows.map(row => row.trim().pad_end(2, '.')).join(" ")
  }
}
