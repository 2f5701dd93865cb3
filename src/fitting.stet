// Moves the letters of each line that ends with `fit` to where they lose the fewest spots.
import ./clearance { Clearance }
import ./crowd { Crowd }
import ./figures { Area, Origin, Reach, Shift, Stamp }
import ./picture { Layer }
import ./show { Show }
import ./spacing { Letter, Score }
import ./stand { Stand }

// How far a line moves down, and each of its letters to the right.
pub data Layout { rows: Int, columns: List<Int> }

fn Layout.shift(self, letter: Size) -> Shift { Shift { columns: @columns[letter], rows: @rows } }

// What fitting did to a line of the show file.
pub data Fit { line: Int, letters: List<Origin>, layout: Layout, lost: i128, lost_as_written: i128 }

// Returns what was done to each line that ends with `fit`, in the file's order.
pub fn fit_show(edit design: Show, seating: Stand) -> List<Fit> {
  var fits = List<Fit>()
  if design.reaches.is_empty() { return fits }
  fans = Crowd(seating)
  for edit scene in design.scenes {
    var placed = List<Layer>()
    for written in scene.picture.layers.chunks_by(layer => layer.line) {
      line = written[0].line
      if design.reaches.get(line) is some(reach) {
        fits.push(place_line(edit placed, line, stamps_in(written), reach, fans))
      } else {
        placed.extend(written)
      }
    }

    scene.picture.layers = placed
  }

  fits
}

fn stamps_in(layers: [Layer]) -> List<Stamp> {
  layers.filter_map(layer => if layer.shape is :stamp(stamp) { some(stamp) } else { none })
}

// Fits a line, and draws it over the layers that come before it in its scene.
fn place_line(
  edit placed: List<Layer>,
  line: Int,
  letters: [Stamp],
  reach: Reach,
  fans: Crowd,
) -> Fit {
  layout = best_layout(letters, reach, text_blocks(placed), fans)
  for i, letter in letters {
    moved = Stamp { ..letter, corner: layout.shift(i).apply(letter.corner) }
    placed.push(Layer { line, shape: :stamp(moved) })
  }

  Fit {
    line,
    letters: letters.map(letter => letter.origin),
    lost: count_lost(letters, layout, fans),
    lost_as_written: count_lost(
      letters,
      Layout { rows: 0, columns: List.filled(letters.size, 0) },
      fans,
    ),
    layout,
  }
}

fn count_lost(letters: [Stamp], layout: Layout, fans: Crowd) -> i128 {
  var lost: i128 = 0
  for i, letter in letters { lost += fans.lost(letter.blocks(), layout.shift(i)) }
  lost
}

fn text_blocks(layers: [Layer]) -> List<Area> {
  var blocks = List<Area>()
  for layer in layers {
    if layer.shape is :stamp(stamp) and stamp.origin is :text(_, _) { blocks += stamp.blocks() }
  }

  blocks
}

// What the search needs to know about a letter.
data Piece { blocks: List<Area>, room: Clearance, joins_next: Bool }

fn are_joined(letter: Stamp, next: Stamp) -> Bool {
  letter.origin is :text(_, word) and next.origin is :text(_, next_word) and word == next_word
}

fn best_layout(letters: [Stamp], reach: Reach, earlier: [Area], fans: Crowd) -> Layout {
  pieces = List.filled_by(letters.size, i => {
    blocks = letters[i].blocks()
    joins_next = letters.get(i + 1) is some(next) and are_joined(letters[i], next)
    Piece { room: Clearance(blocks, earlier, reach), blocks, joins_next }
  })

  // Going down from the top, a tie leaves the higher layout.
  var best: (Layout, Score)? = none
  for rows in -reach.rows..reach.rows + 1 {
    choices = pieces.map(piece => piece.choices(rows, reach, fans))
    found = spacing.best(choices, reach.columns) else continue
    score = Score { ..found.score, movement: found.score.movement + rows.abs() * letters.size }
    if best is some((_, least)) and least <= score { continue }
    best = (Layout { rows, columns: found.columns }, score)
  }

  (layout, _) = best else panic("the layout as written is always allowed")
  layout
}

fn Piece.choices(self, rows: Int, reach: Reach, fans: Crowd) -> Letter {
  losses = List.filled_by(2 * reach.columns + 1, place => {
    shift = Shift { columns: place - reach.columns, rows }
    if @room.allows(shift) { some(fans.lost(@blocks, shift)) } else { none }
  })

  Letter { losses, joins_next: @joins_next }
}
