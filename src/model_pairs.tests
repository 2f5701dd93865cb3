// Writes out generated `pair` lines, and says what they mean for a packet. It calls none of the
// program's code.
import ./model_picture { Paint }

pub data Couple { front: Paint, back: Paint }

fn Couple.colors(self) -> List<Text> { [@front.name, @back.name] }

fn Couple.sheet(self) -> Text { @colors().join("/") }

pub fn Couple.source(self) -> Text { "pair {@front.name} {@back.name}\n" }

// Takes the colors two at a time, as they first appear. A show that repeats one is refused.
pub fn couples_of(paints: [Paint]) -> List<Couple> {
  var colors = Set.of(paints.filter(paint => paint is not :down)).keys()
  colors.truncate(colors.size / 2 * 2)
  colors.chunks(2).map(two => Couple { front: two[0], back: two[1] })
}

// `shown` has the different colors that the seat shows. A sheet is like verde/azul.
pub fn check_pairs(packet: [Text], shown: Set<Text>, couples: [Couple]) {
  paired = couples.flat_map(couple => couple.colors())
  others = shown.count(color => not paired.has(color))
  var due = couples.filter(couple => couple.colors().any(color => shown.has(color)))

  // Pairs that are only half shown give way, from the last, until the packet is as small as can be.
  var split = List<Text>()
  while due.size + (others + split.size).ceil_div(2) > shown.size.ceil_div(2) {
    at = due.find_last_where(couple => couple.colors().any(color => not shown.has(color)))
    split += due.remove(at else panic("a pair that's shown in full wastes nothing"))
      .colors()
      .filter(color => shown.has(color))
  }

  expect packet.first_items(due.size) == due.map(couple => couple.sheet())

  // No other sheet has a color of these pairs, so a fan can only flip from one side to the other.
  for sheet in packet[due.size..] {
    expect sheet.split('/').all(color => split.has(color) or not paired.has(color))
  }
}
