// Moves the letters of each line that ends with `fit` to where they lose the fewest spots.
part fitting_proofs

import ./areas { Area }
import ./clearance { Clearance }
import ./crowd { Crowd }
import ./moves { Reach, Shift }
import ./picture { Layer, Picture }
import ./show { Scene, Show }
import ./spacing { Letter, Score }
import ./stamps { Letters, Origin, Stamp }
import ./stand { Seat, Stand }
import ./written { WrittenLine, WrittenShow }

// How far a line moves down, and each of its letters to the right.
pub data Layout { rows: Int, columns: List<Int> }

fn Layout.shift(self, letter: Size) -> Shift { Shift { columns: @columns[letter], rows: @rows } }

// The letters stay within their reach, in order and no closer than as written, and none of them
// moves onto or beside the text in the `earlier` layers. They're level, as a Layout has one `rows`.
spec fn Layout.is_allowed(self, letters: [Stamp], reach: Reach, earlier: [Layer]) -> Bool {
  @columns.size == letters.size
    and -reach.rows <= @rows <= reach.rows
    and (every i in 1..@columns.size { @columns[i - 1] <= @columns[i] })
    and every i in 0..letters.size {
      may_move(letters[i], Shift { columns: @columns[i], rows: @rows }, reach, earlier)
    }
}

spec fn may_move(letter: Stamp, shift: Shift, reach: Reach, earlier: [Layer]) -> Bool {
  reach.has(shift)
    and ((shift.columns == 0 and shift.rows == 0) or not meets_text(letter, shift, earlier))
}

spec fn meets_text(letter: Stamp, shift: Shift, layers: [Layer]) -> Bool {
  any layer in layers {
    layer.shape is :stamp(other)
      and other.origin is :text(_, _)
      and clearance.comes_near(letter, shift, other)
  }
}

spec fn Layout.lost(self, letters: [Stamp], seats: [Seat]) -> Int {
  range_list(0, letters.size).sum(i => @lost_at(i, letters, seats))
}

spec fn Layout.lost_at(self, i: Int, letters: [Stamp], seats: [Seat]) -> Int {
  letter = letters.get(i) else return 0
  crowd.spots_lost(letter, @columns.get(i) else 0, @rows, seats)
}

// What fitting did to a line of the show file.
pub data Fit { line: Int, letters: List<Origin>, layout: Layout, lost: i128, lost_as_written: i128 }

// Draws each scene's picture. Also returns what was done to each line that ends with `fit`, in the
// file's order.
pub fn fit_show(take as_written: WrittenShow, seating: Stand) -> (Show, List<Fit>) {
  claim result.0.cues == (old as_written).cues

  WrittenShow { title, limit, palette, pairs, extent, scenes, cues } = take as_written
  var drawn = List<Scene>(), fits = List<Fit>()
  var fans: Crowd? = none  // They're only counted if a line needs it.
  for scene in take scenes {
    var layers = List<Layer>()
    for WrittenLine { number: line, drawing } in take scene.lines {
      match take drawing {
        :shape(shape) => layers.push(Layer { line, shape })
        :letters(Letters { stamps, reach: none }) => for stamp in take stamps {
          layers.push(Layer { line, shape: :stamp(stamp) })
        }
        :letters(Letters { stamps, reach: some(reach) }) => {
          counted = fans.take() else Crowd(seating)
          fits.push(place_line(edit layers, line, stamps, reach, counted))
          fans = counted
        }
      }
    }

    drawn.push(Scene { name: scene.name, picture: Picture { layers } })
  }

  (Show { title, limit, palette, pairs, extent, scenes: drawn, cues }, fits)
}

// Fits a line, and draws it over the layers that come before it in its scene.
fn place_line(
  edit placed: List<Layer>,
  line: Int,
  letters: [Stamp],
  reach: Reach,
  fans: Crowd,
) -> Fit {
  claim result.layout.is_allowed(letters, reach, old placed)
  claim result.lost == result.layout.lost(letters, fans.seats)
  claim every other: Layout {
    if other.is_allowed(letters, reach, old placed) {
      result.lost <= other.lost(letters, fans.seats)
    }
  }

  // Whatever is allowed, fitting never does harm.
  claim result.lost_as_written == letters.sum(letter => crowd.spots_lost(letter, 0, 0, fans.seats))
  claim result.lost <= result.lost_as_written

  // What's drawn is that layout, and the earlier layers stay as they are.
  claim placed.size == (old placed).size + letters.size and (old placed).is_prefix_of(placed)
  claim every i, letter in letters {
    is_drawn(placed[(old placed).size + i], letter, result.layout.columns[i], result.layout.rows)
  }

  layout = best_layout(letters, reach, placed, fans)
  as_written = Layout { rows: 0, columns: List.filled(letters.size, 0) }

  // So the best layout can't lose more than this one.
  prove as_written.is_allowed(letters, reach, placed)

  for i, letter in letters {
    invariant placed.size == (old placed).size + i and (old placed).is_prefix_of(placed)

    moved = layout.shift(i)
    fitted = Stamp { ..letter, corner: moved.apply(letter.corner) }
    placed.push(Layer { line, shape: :stamp(fitted), moved })
  }

  Fit {
    line,
    letters: letters.map(letter => letter.origin),
    lost: count_lost(letters, layout, fans),
    lost_as_written: count_lost(letters, as_written, fans),
    layout,
  }
}

spec fn is_drawn(layer: Layer, letter: Stamp, columns: Int, rows: Int) -> Bool {
  layer.shape is :stamp(moved)
    and moved.corner.x == letter.corner.x + columns
    and moved.corner.y == letter.corner.y + rows
    and Stamp { ..moved, corner: letter.corner } == letter
    and layer.moved.columns == columns
    and layer.moved.rows == rows
}

fn count_lost(letters: [Stamp], layout: Layout, fans: Crowd) -> i128 {
  claim result == layout.lost(letters, fans.seats)

  var lost: i128 = 0
  for i, letter in letters {
    invariant lost == range_list(0, i).sum(j => layout.lost_at(j, letters, fans.seats))

    lost += fans.lost(letter.blocks(), layout.shift(i))
  }

  lost
}

fn text_blocks(layers: [Layer]) -> List<Area> {
  claim stand_for(result, layers)

  var blocks = List<Area>()
  for at, layer in layers {
    if layer.shape is :stamp(stamp) and stamp.origin is :text(_, _) {
      more = stamp.blocks()
      proof one_more_layer(blocks, more, layers[..at], layer)
      blocks += more
    }
  }

  blocks
}

// What the search needs to know about a letter.
data Piece { blocks: List<Area>, room: Clearance, joins_next: Bool }

fn are_joined(letter: Stamp, next: Stamp) -> Bool {
  letter.origin is :text(_, word) and next.origin is :text(_, next_word) and word == next_word
}

fn best_layout(letters: [Stamp], reach: Reach, earlier: [Layer], fans: Crowd) -> Layout {
  claim result.is_allowed(letters, reach, earlier)
  claim every other: Layout {
    if other.is_allowed(letters, reach, earlier) {
      result.lost(letters, fans.seats) <= other.lost(letters, fans.seats)
    }
  }

  pieces = pieces_of(letters, reach, earlier)

  // Going down from the top, a tie leaves the higher layout.
  var best: (Layout, Score)? = none
  for rows in -reach.rows..reach.rows + 1 {
    invariant if best is some((layout, least)) {
      layout.is_allowed(letters, reach, earlier) and least.lost == layout.lost(letters, fans.seats)
    }

    invariant every other: Layout {
      if other.is_allowed(letters, reach, earlier) and other.rows < rows {
        best is some((_, least)) and least.lost <= other.lost(letters, fans.seats)
      }
    }

    choices = pieces.map(piece => piece.choices(rows, reach, fans))
    prove every other: Layout {
      if other.rows == rows { agree(other, choices, letters, reach, earlier, fans.seats) }
    } by {
      choices_agree(other, choices, letters, reach, earlier, fans.seats)
    }

    found = spacing.best(choices, reach.columns) else continue
    candidate = Layout { rows, columns: found.columns }
    score = Score { ..found.score, movement: found.score.movement + rows.abs() * letters.size }
    if best is some((_, least)) and least <= score { continue }
    best = (candidate, score)
  }

  (layout, _) = best else panic("the layout as written is always allowed")
  layout
}

fn pieces_of(letters: [Stamp], reach: Reach, earlier: [Layer]) -> List<Piece> {
  claim result.size == letters.size
  claim every i, piece in result { piece.is_for(letters[i], reach, earlier) }

  obstacles = text_blocks(earlier)
  var pieces = List<Piece>()
  for i, letter in letters {
    blocks = letter.blocks()
    joins_next = letters.get(i + 1) is some(next) and are_joined(letter, next)
    pieces.push(Piece { room: Clearance(blocks, obstacles, reach), blocks, joins_next })
  }

  pieces
}

fn Piece.choices(self, rows: Int, reach: Reach, fans: Crowd) -> Letter {
  proved require -reach.rows <= rows <= reach.rows
  claim result.losses.size == 2 * reach.columns + 1
  claim every letter: Stamp {
    every earlier: List<Layer> {
      if @is_for(letter, reach, earlier) {
        are_losses(result.losses, letter, rows, reach, earlier, fans.seats)
      }
    }
  }

  losses = List.filled_by(2 * reach.columns + 1, place => {
    shift = Shift { columns: place - reach.columns, rows }
    if @room.allows(shift) { some(fans.lost(@blocks, shift)) } else { none }
  })

  Letter { losses, joins_next: @joins_next }
}
