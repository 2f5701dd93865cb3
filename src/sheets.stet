// Puts colors onto two-sided sheets. A pair is always one of the show's `pair` lines, and those
// come first. `choose_stock` proposes the other kinds of sheet to print, and `pack` makes a
// complete and smallest packet whatever was proposed.
import ./pairing { Pairs }
import ./palette { Color }

// A sheet with no `back` is printed on one side only.
pub data Sheet { front: Color, back: Color? }

pub fn Sheet.has(self, color: Color) -> Bool { @front == color or @back == color }

// The different colors that some seats show, and how many seats those are.
pub data Demand { colors: List<Color>, seats: Size }

// Chooses kinds of sheet that many packets can share, since each kind is another print run. They're
// in the order in which `pack` should try them.
pub fn choose_stock(take unmet: List<Demand>, pairs: Pairs) -> List<Sheet> {
  for edit demand in unmet { _ = set_aside(edit demand.colors, pairs) }

  var stock = List<Sheet>()
  while most_wanted_sides(unmet) is some((front, back)) {
    stock.push(Sheet { front, back })
    for edit demand in unmet { _ = remove_both(edit demand.colors, front, back) }
  }

  // Each packet has one color left at most. Those that no sheet suits yet can share one.
  var strays = List<Color>()
  for demand in unmet {
    for color in demand.colors {
      if not stock.any(sheet => sheet.suits_odd(color, pairs)) { strays.push_unique(color) }
    }
  }

  for sides in strays.chunks(2) { stock.push(Sheet { front: sides[0], back: sides.get(1) }) }
  stock
}

// The two colors that the most seats need together, as the front and the back of a sheet.
fn most_wanted_sides(demands: [Demand]) -> (Color, Color)? {
  var seats_by_sides = Map<(Color, Color), Int>()
  for demand in demands {
    for front in demand.colors {
      for back in demand.colors {
        if front < back {
          seats_by_sides.get_or_insert((front, back), 0) += demand.seats
        }
      }
    }
  }

  candidates = seats_by_sides.entry_list()
  candidates.min_by(candidate => (-candidate.value, candidate.key))?.key
}

// Removes both colors, or returns false and removes neither.
fn remove_both(edit colors: List<Color>, front: Color, back: Color) -> Bool {
  claim colors.size == (old colors).size - if result { 2 } else { 0 }
  claim every color in old colors {
    colors.has(color) or (result and (color == front or color == back))
  }

  claim result == (front != back and (old colors).has(front) and (old colors).has(back))
  claim every color: Color {
    colors.count(each => each == color)
      == (old colors).count(each => each == color)
        - if result and (color == front or color == back) { 1 } else { 0 }
  }

  first = colors.find(front) else return false
  second = colors.find(back) else return false
  if first == second { return false }
  _ = colors.remove(max(first, second))
  _ = colors.remove(min(first, second))
  true
}

// Returns the show's pairs that a seat with these colors gets, and removes the colors that are on
// them. A pair never costs a fan an extra sheet, so one that's only half shown needs a side to
// spare, and only an odd number of colors leaves one.
fn set_aside(edit colors: List<Color>, pairs: Pairs) -> List<Sheet> {
  claim result.size + (colors.size + 1) / 2 == ((old colors).size + 1) / 2
  claim every color in old colors { colors.has(color) or holds(result, color) }
  claim every pair in pairs.sheets {
    if are_different(old colors) and shows_both(old colors, pair) {
      keeps_together(result, pair) and every color in colors { not pair.has(color) }
    }
  }

  var taken = List<Sheet>()
  for i, sheet in pairs.sheets {
    invariant taken.size + (colors.size + 1) / 2 == ((old colors).size + 1) / 2
    invariant every color in old colors { colors.has(color) or holds(taken, color) }
    invariant if are_different(old colors) { are_different(colors) }
    invariant every each in taken { pairs.sheets[..i].has(each) }
    invariant every pair in pairs.sheets[..i] {
      if are_different(old colors) and shows_both(old colors, pair) {
        keeps_together(taken, pair) and every color in colors { not pair.has(color) }
      }
    }

    if sheet.back is some(back) and remove_both(edit colors, sheet.front, back) {
      taken.push(sheet)
    } else if colors.size % 2 == 1 and colors.find_where(color => sheet.has(color)) is some(at) {
      _ = colors.remove(at)
      taken.push(sheet)
    }
  }

  taken
}

pub spec fn holds(packet: [Sheet], color: Color) -> Bool {
  any sheet in packet { sheet.front == color or sheet.back == color }
}

spec fn are_different(colors: [Color]) -> Bool {
  every color: Color { colors.count(each => each == color) <= 1 }
}

pub spec fn overlap(a: Sheet, b: Sheet) -> Bool {
  a.front == b.front
    or a.back == b.front
    or b.back == a.front
    or (a.back is not none and a.back == b.back)
}

pub spec fn shows_both(colors: [Color], pair: Sheet) -> Bool {
  colors.has(pair.front) and pair.back is some(back) and colors.has(back)
}

// The packet has the pair's sheet, and no other with either of its colors.
pub spec fn keeps_together(packet: [Sheet], pair: Sheet) -> Bool {
  packet.has(pair) and every j in 0..packet.size {
    every i in 0..j { not (overlap(packet[i], pair) and overlap(packet[j], pair)) }
  }
}

// Makes the packet for a seat that shows these different colors.
pub fn pack(colors: [Color], pairs: Pairs, stock: [Sheet]) -> List<Sheet> {
  proved require are_different(colors)
  claim every color in colors { holds(result, color) }
  claim result.size == (colors.size + 1) / 2
  claim every pair in pairs.sheets {
    if shows_both(colors, pair) { keeps_together(result, pair) }
  }

  var left = copy colors
  var packet = set_aside(edit left, pairs)
  for sheet in stock {
    invariant every pair in pairs.sheets {
      if shows_both(colors, pair) {
        keeps_together(packet, pair) and every color in left { not pair.has(color) }
      }
    }

    if sheet.back is some(back) and remove_both(edit left, sheet.front, back) { packet.push(sheet) }
  }

  while left.pop() is some(front) {
    invariant packet.size + (left.size + 1) / 2 == (colors.size + 1) / 2
    invariant every color in colors { left.has(color) or holds(packet, color) }

    back = left.pop()
    packet.push(if back is none { sheet_with(front, pairs, stock) } else { Sheet { front, back } })
  }

  packet
}

// An odd color out takes a sheet that's being printed anyway, and leaves its other side unused.
fn sheet_with(color: Color, pairs: Pairs, stock: [Sheet]) -> Sheet {
  stock.first_where(sheet => sheet.suits_odd(color, pairs)) else Sheet { front: color, back: none }
}

// The stock can have a pair's color, for seats with no side to spare. Other seats aren't given it.
fn Sheet.suits_odd(self, color: Color, pairs: Pairs) -> Bool {
  @has(color) and not pairs.has(@front) and not (@back is some(back) and pairs.has(back))
}
