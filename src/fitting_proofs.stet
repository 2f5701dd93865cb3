// Why the tables that the search is given say the same as the rules about letters and layers.
part of fitting

spec fn stand_for(obstacles: [Area], layers: [Layer]) -> Bool {
  every letter: Stamp {
    every blocks: List<Area> {
      every shift: Shift {
        if letter.is_made_of(blocks) {
          clearance.any_meet(blocks, shift, obstacles) == meets_text(letter, shift, layers)
        }
      }
    }
  }
}

proof fn one_more_layer(obstacles: [Area], more: [Area], layers: [Layer], layer: Layer) {
  require stand_for(obstacles, layers)
  require layer.shape is :stamp(other) and other.origin is :text(_, _) and other.is_made_of(more)
  claim stand_for(obstacles + more, layers + [layer])

  if layer.shape is :stamp(other) {
    prove every letter: Stamp {
      every blocks: List<Area> {
        every shift: Shift {
          if letter.is_made_of(blocks) {
            clearance.any_meet(blocks, shift, obstacles + more)
              == meets_text(letter, shift, layers + [layer])
          }
        }
      }
    } by {
      clearance.blocks_touch_as_spots_do(letter, blocks, shift, other, more)
    }
  }
}

spec fn Piece.is_for(self, letter: Stamp, reach: Reach, earlier: [Layer]) -> Bool {
  letter.is_made_of(@blocks) and every shift: Shift {
    if reach.has(shift) { @room.bars(shift) == meets_text(letter, shift, earlier) }
  }
}

spec fn are_losses(
  losses: [i128?],
  letter: Stamp,
  rows: Int,
  reach: Reach,
  earlier: [Layer],
  seats: [Seat],
) -> Bool {
  losses.size == 2 * reach.columns + 1 and every place in 0..2 * reach.columns + 1 {
    columns = place - reach.columns
    (losses[place] is not none) == may_move(letter, Shift { columns, rows }, reach, earlier)
      and if losses[place] is some(lost) { lost == crowd.spots_lost(letter, columns, rows, seats) }
  }
}

spec fn are_choices(
  choices: [Letter],
  letters: [Stamp],
  rows: Int,
  reach: Reach,
  earlier: [Layer],
  seats: [Seat],
) -> Bool {
  -reach.rows <= rows <= reach.rows
    and choices.size == letters.size
    and every i in 0..letters.size {
      are_losses(choices[i].losses, letters[i], rows, reach, earlier, seats)
    }
}

spec fn agree(
  layout: Layout,
  choices: [Letter],
  letters: [Stamp],
  reach: Reach,
  earlier: [Layer],
  seats: [Seat],
) -> Bool {
  layout.is_allowed(letters, reach, earlier)
      == spacing.is_allowed(layout.columns, choices, reach.columns)
    and if layout.is_allowed(letters, reach, earlier) {
      layout.lost(letters, seats)
        == spacing.lost_by(choices.size, layout.columns, choices, reach.columns)
    }
}

proof fn choices_agree(
  layout: Layout,
  choices: [Letter],
  letters: [Stamp],
  reach: Reach,
  earlier: [Layer],
  seats: [Seat],
) {
  require are_choices(choices, letters, layout.rows, reach, earlier, seats)
  claim agree(layout, choices, letters, reach, earlier, seats)

  if layout.is_allowed(letters, reach, earlier) {
    prove every i in 0..letters.size {
      layout.lost_at(i, letters, seats)
        == spacing.lost_at(i, layout.columns, choices, reach.columns)
    }
  }
}
