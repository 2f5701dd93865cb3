import ./samples { stamps_of }

// Draws the moves that are allowed for the last thing that's drawn as dots, and the others as #.
fn allowed_moves(layers: Str, reach: Reach) -> Text {
  stamps = stamps_of(layers)
  earlier = stamps[..stamps.size - 1].flat_map(stamp => stamp.blocks())
  clearance = Clearance(stamps[stamps.size - 1].blocks(), earlier, reach)
  var drawn = ""
  for rows in -reach.rows..=reach.rows {
    for columns in -reach.columns..=reach.columns {
      drawn.push(if clearance.allows(Shift { columns, rows }) { '.' } else { '#' })
    }

    drawn.push(' ')
  }

  drawn.trim()
}

test "a move may not cover earlier text or touch it, even at a corner" {
  expect allowed_moves("text . verde at 5 1\ntext . verde at 3 1", Reach { columns: 4, rows: 2 })
    == "......... .....###. .....###. .....###. ........."
}

test "a letter may stay where it's written, even on earlier text" {
  expect allowed_moves("text . verde at 3 1\ntext . verde at 3 1", Reach { columns: 2, rows: 1 })
    == ".###. .#.#. .###."
}

test "only spots count, so a dot fits inside an O" {
  expect allowed_moves("text O verde at 1 4\ntext . verde at 2 1", Reach { columns: 2, rows: 2 })
    == "##### ###.# ##..# ###.# #####"
}

test "blocks of any scale touch at their edges, on the stand or off it" {
  layers = "art scale 2147483644 at 1 1\nV\nend\nart scale 3 at 2147483647 2147483647\nV\nend"
  expect allowed_moves(layers, Reach { columns: 3, rows: 3 })
    == "##..... ##..... ....... ....... ....... ....... ......."
}
