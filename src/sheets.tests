test "the pair that most seats need is printed first" {
  stock = choose_stock(
    [Demand { colors: [0, 1, 2], seats: 5 }, Demand { colors: [1, 2], seats: 1 }],
    Pairs(),
  )
  expect stock == [Sheet { front: 1, back: 2 }, Sheet { front: 0, back: none }]
}

test "an odd color reuses a sheet that's already printed" {
  stock =
    choose_stock([Demand { colors: [0, 1], seats: 1 }, Demand { colors: [1], seats: 9 }], Pairs())
  expect stock == [Sheet { front: 0, back: 1 }]
  expect pack([1], Pairs(), stock) == stock
}

test "colors that never meet still share a print run" {
  stock =
    choose_stock([Demand { colors: [0], seats: 1 }, Demand { colors: [1], seats: 1 }], Pairs())
  expect stock == [Sheet { front: 0, back: 1 }]
}

expect pack([], Pairs(), [Sheet { front: 0, back: 1 }]).is_empty()

type FewColors = Int where 0 <= it <= 6

test "packets use the chosen stock and nothing else" (wanted: List<(List<FewColors>, u8)>) {
  var demands = List<Demand>()
  for (drawn, seats) in wanted {
    var colors = List<Color>()
    for color in drawn { colors.push_unique(color) }
    demands.push(Demand { colors, seats })
  }

  stock = choose_stock(demands, Pairs())
  used = demands.flat_map(demand => pack(demand.colors, Pairs(), stock))
  expect Set.of(used) == Set.of(stock)
}
