import ./samples { show_of }

test "the sheet that most seats need is printed first" {
  stock = choose_stock(
    [Demand { colors: [0, 1, 2], seats: 5 }, Demand { colors: [1, 2], seats: 1 }],
    Pairs(),
  )
  expect stock == [Sheet { front: 1, back: 2 }, Sheet { front: 0, back: none }]
}

test "an odd color reuses a sheet that's already printed" {
  stock =
    choose_stock([Demand { colors: [0, 1], seats: 1 }, Demand { colors: [1], seats: 9 }], Pairs())
  expect stock == [Sheet { front: 0, back: 1 }]
  expect pack([1], Pairs(), stock) == stock
}

test "colors that never meet still share a print run" {
  stock =
    choose_stock([Demand { colors: [0], seats: 1 }, Demand { colors: [1], seats: 1 }], Pairs())
  expect stock == [Sheet { front: 0, back: 1 }]
}

expect pack([], Pairs(), [Sheet { front: 0, back: 1 }]).is_empty()

type FewColors = Int where 0 <= it <= 6

test "packets use the chosen stock and nothing else" (wanted: List<(List<FewColors>, u8)>) {
  var demands = List<Demand>()
  for (drawn, seats) in wanted {
    var colors = List<Color>()
    for color in drawn { colors.push_unique(color) }
    demands.push(Demand { colors, seats })
  }

  stock = choose_stock(demands, Pairs())
  used = demands.flat_map(demand => pack(demand.colors, Pairs(), stock))
  expect Set.of(used) == Set.of(stock)
}

test "where no pair is split, the other colors are packed as if they were the only ones" (
  wanted: List<(Set<FewColors>, u8)>,
) {
  // The pair is of colors 1 and 0.
  pairs = show_of("pair amarelo verde\nscene S\nhold 2s", 1, 1).pairs
  var demands = List<Demand>(), rest = List<Demand>()
  for (drawn, seats) in wanted {
    var colors: List<Color> = drawn.map(color => color)
    others = colors.filter(color => color > 1)
    if colors.size == others.size + 1 and others.size % 2 == 1 { colors = others + [0, 1] }
    demands.push(Demand { colors, seats })
    rest.push(Demand { colors: others, seats })
  }

  (stock, plain_stock) = (choose_stock(demands, pairs), choose_stock(rest, Pairs()))
  for i, demand in demands {
    first = pairs.sheets.filter(sheet => demand.colors.any(color => sheet.has(color)))
    expect pack(demand.colors, pairs, stock) == first + pack(rest[i].colors, Pairs(), plain_stock)
  }
}
