// Writes out a generated stand, and says what the file should mean. It calls none of the program's
// code.

pub type Small = Int where 1 <= it <= 4
pub type Number = Int where 1 <= it <= 12

pub type Numbering = onward | up_from(Number) | down_to(Number)
pub type Stretch = seats(Small, Numbering) | unusable(Small, Numbering) | aisle(Small) | gap(Small)
pub type Naming = one_by_one | numbers_up | numbers_down | letters_up | letters_down
pub type Stretches = List<Stretch> where 1 <= it.size <= 8

// Rows that are laid out alike, except that one of them may have a broken seat, by row and column.
// If they're numbered, zeros make each name at least `digits` long.
pub data Tier {
  rows: Small,
  naming: Naming,
  stretches: Stretches,
  broken: (Small, Number)? = none,
  digits: Small = 1,
}

pub type Layout = List<Tier> where it.size <= 4

// The width of the stairs down each side of the stand.
pub type Stairs = Int where 0 <= it <= 2

// What's at one column of a row. A seat has its number.
pub type Ground = usable(Int) | unusable(Int) | bare

pub data Terrace { name: Text, ground: List<Ground> }

// Whoever is in a usable seat. `name` is the row and the number, as in B/7.
pub data Fan { name: Text, x: Int, y: Int }

pub data Venue {
  file: Text = "stand Norte\n",
  rows: List<Terrace> = [],
  width: Int = 0,
  fans: List<Fan> = [],
}

// There's always a front row, since a stand with no usable seat is refused.
pub fn Venue.new(layout: Layout, stairs: Stairs = 0) -> Venue {
  var venue = Venue {}
  for tier in layout { venue.add_tier(tier, stairs) }
  venue.add_tier(Tier { rows: 1, naming: :one_by_one, stretches: [:seats(3, :onward)] }, stairs)
  for y, row in venue.rows {
    for x, ground in row.ground {
      if ground is not :bare { venue.width = max(venue.width, x + 1 + stairs) }
      if ground is :usable(number) { venue.fans.push(Fan { name: "{row.name}/{number}", x, y }) }
    }
  }

  venue
}

pub fn Venue.height(self) -> Int { @rows.size }

// One row as the file words it, and the ranges of its unusable seats.
data Plot {
  words: Text = "",
  ground: List<Ground> = [],
  numbers: List<Int> = [],
  unusable: List<Text> = [],
}

fn Plot.add_seats(edit self, count: Int, numbering: Numbering, is_usable: Bool) {
  next = (@numbers.last() else 0) + 1
  var lowest = match numbering {
    :onward => next
    :up_from(number) | :down_to(number) => number
  }

  // A number that's used twice is refused, so move past those that are taken.
  while @numbers.any(taken => lowest <= taken < lowest + count) { lowest += 1 }
  var numbers = List.filled_by(count, i => lowest + i)
  if numbering is :down_to(_) { numbers.reverse() }
  range = "{numbers[0]}-{numbers[count - 1]}"
  @words += if numbering is :onward and lowest == next {
    " seats {count}"
  } else {
    " seats {range}"
  }

  @numbers += numbers
  for number in numbers {
    @ground.push(if is_usable { :usable(number) } else { :unusable(number) })
  }

  if not is_usable { @unusable.push(range) }
}

fn Plot.add_space(edit self, word: Str, width: Int) {
  @words += " {word} {width}"
  @ground.grow_by(width, :bare)
}

fn row_names(tier: Tier, top: Int) -> List<Text> {
  var names = List.filled_by(tier.rows, i => match tier.naming {
    :one_by_one => "r{top + i}"
    :numbers_up | :numbers_down => (top + i + 1).zero_pad(tier.digits)
    :letters_up | :letters_down => "{Char(u8(65 + top + i))}"
  })

  if tier.naming is :numbers_down | :letters_down { names.reverse() }
  names
}

fn Venue.add_tier(edit self, tier: Tier, stairs: Stairs) {
  var plot = Plot {}
  if stairs > 0 { plot.add_space("aisle", stairs) }
  for stretch in tier.stretches {
    match stretch {
      :seats(count, numbering) => plot.add_seats(count, numbering, true)
      :unusable(count, numbering) => plot.add_seats(count, numbering, false)
      :aisle(width) => plot.add_space("aisle", width)
      :gap(width) => plot.add_space("gap", width)
    }
  }

  if stairs > 0 { plot.add_space("aisle", stairs) }
  names = row_names(tier, @height())
  subjects: List<Text> = if tier.naming is :one_by_one {
    names.map(name => "row {name}")
  } else {
    ["rows {names[0]}-{names[tier.rows - 1]}"]
  }

  for subject in subjects {
    @file += "{subject}{plot.words}\n"
    if not plot.unusable.is_empty() {
      @file += "unusable {subject} seats {plot.unusable.join(" ")}\n"
    }
  }

  for index, name in names {
    var row = Terrace { name, ground: plot.ground }
    if tier.broken is some((nth, column))
        and nth == index + 1
        and row.ground.get(column - 1) is some(:usable(number)) {
      @file += "unusable row {name} seats {number}\n"
      row.ground[column - 1] = :unusable(number)
    }

    @rows.push(row)
  }
}
