// Pairs colors onto two-sided sheets. `choose_stock` proposes the kinds of sheet to print, and
// `pack` makes a complete and smallest packet whatever was proposed.
import ./palette { Color }

// A sheet with no `back` is printed on one side only.
pub data Sheet { front: Color, back: Color? }

pub fn Sheet.has(self, color: Color) -> Bool { @front == color or @back == color }

// The different colors that some seats show, and how many seats those are.
pub data Demand { colors: List<Color>, seats: Size }

// Chooses kinds of sheet that many packets can share, since each kind is another print run. They're
// in the order in which `pack` should try them.
pub fn choose_stock(take unpaired: List<Demand>) -> List<Sheet> {
  var stock = List<Sheet>()
  while most_wanted_pair(unpaired) is some((front, back)) {
    stock.push(Sheet { front, back })
    for edit demand in unpaired { _ = remove_pair(edit demand.colors, front, back) }
  }

  // Each packet has one color left at most. Those that are on no sheet yet can share one.
  var strays = List<Color>()
  for demand in unpaired {
    for color in demand.colors {
      if not stock.any(sheet => sheet.has(color)) { strays.push_unique(color) }
    }
  }

  for pair in strays.chunks(2) { stock.push(Sheet { front: pair[0], back: pair.get(1) }) }
  stock
}

fn most_wanted_pair(demands: [Demand]) -> (Color, Color)? {
  var seats_by_pair = Map<(Color, Color), Int>()
  for demand in demands {
    for front in demand.colors {
      for back in demand.colors {
        if front < back {
          seats_by_pair.get_or_insert((front, back), 0) += demand.seats
        }
      }
    }
  }

  pairs = seats_by_pair.entry_list()
  pairs.min_by(pair => (-pair.value, pair.key))?.key
}

// Removes both colors, or returns false and removes neither.
fn remove_pair(edit colors: List<Color>, front: Color, back: Color) -> Bool {
  claim colors.size == (old colors).size - if result { 2 } else { 0 }
  claim every color in old colors {
    colors.has(color) or (result and (color == front or color == back))
  }

  first = colors.find(front) else return false
  second = colors.find(back) else return false
  if first == second { return false }
  _ = colors.remove(max(first, second))
  _ = colors.remove(min(first, second))
  true
}

pub spec fn holds(packet: [Sheet], color: Color) -> Bool {
  any sheet in packet { sheet.front == color or sheet.back == color }
}

// Makes the packet for a seat that shows these different colors.
pub fn pack(colors: [Color], stock: [Sheet]) -> List<Sheet> {
  claim every color in colors { holds(result, color) }
  claim result.size == (colors.size + 1) / 2

  var packet = List<Sheet>(), left = copy colors
  for sheet in stock {
    if sheet.back is some(back) and remove_pair(edit left, sheet.front, back) { packet.push(sheet) }
  }

  while left.pop() is some(front) {
    invariant packet.size + (left.size + 1) / 2 == (colors.size + 1) / 2
    invariant every color in colors { left.has(color) or holds(packet, color) }

    back = left.pop()
    packet.push(if back is none { sheet_with(front, stock) } else { Sheet { front, back } })
  }

  packet
}

// An odd color out takes a sheet that's being printed anyway, and leaves its other side unused.
fn sheet_with(color: Color, stock: [Sheet]) -> Sheet {
  stock.first_where(sheet => sheet.has(color)) else Sheet { front: color, back: none }
}
