import tasks
import ./samples { show_on, stand_of }

fn plan_of(scenes: Str, layout: Str) -> Plan {
  seating = stand_of(layout)
  compile(show_on(seating, scenes), seating.usable_seats())
}

test "seats with the same instructions share a card, and an aisle takes its share of the design" {
  plan =
    plan_of("scene S\nstripes vertical 1 verde branco\nhold 2s", "row A seats 2 aisle 1 seats 2")
  expect plan.cards.size == 2
  expect plan.assignments.map(given => given.card) == [0, 1, 1, 0]
}

const flash = """
  scene S
  fill verde
  hold 2s
  scene T
  stripes vertical 1 verde branco
  hold 0.9s
  scene U
  fill verde
  hold 2s
  """

test "a design that rushes some seats is refused" {
  expect plan_of(flash, "row A seats 4") fails TooFast {
    seat: Seat { number: 2, .. },
    earlier: 1,
    later: 2,
    seats: 2,
  }
}

test "the limit is for each fan, so a quick cue is fine where nobody has to follow it" {
  expect plan_of(flash, "row A seats 1 aisle 1 seats 2\nunusable row A seats 3").cards.size == 1
}

test "lowering the sheet at the end is a change too" {
  expect plan_of("scene S\nfill verde\nhold 0.5s", "row A seats 1") fails TooFast {
    earlier: 0,
    later: 1,
    ..,
  }
}

// Compiles a show in a little memory, for 2,500 seats that two crossing wipes give a card each.
fn count_cards(more_scenes: Str) -> Int {
  scenes = "scene S\nfill verde\nwipe right by 1 every 2s\n"
    + "scene T\nfill branco\nwipe down by 1 every 2s\n{more_scenes}"
  tasks.isolated(limits: tasks.Limits { memory: 16 << 20 }, () => {
    plan_of(scenes, "rows 50-1 seats 50").cards.size
  })
}

test "smooth wipes need little memory" {
  expect count_cards("scene U\nfill branco\nwipe left by 1 every 0.1s\nhold 2s\n".repeat(20))
    == 2500
}

test "no kind of cue costs memory for the cards that don't list it" {
  thousand_cues = each(
    "scene U\nfill branco\nhold 2s\n".repeat(1000),
    "scene U\nbox 50 50 branco\nwipe outward by 1 every 2s\n".repeat(40),
    "wave up amarelo width 950 by 1 every 2s",
  )
  expect count_cards(thousand_cues) == 2500
}
