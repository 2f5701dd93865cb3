import ./handouts { seats_in }

test "runs of seat numbers read back as just those seats, in order" {
  var numbers = List<Int>()
  for number in [each(1..=5), each(1..=5), each(1..=5), each(1..=5)] { numbers.push_unique(number) }
  expect seats_in("A", number_runs(numbers)) == numbers.map(number => "A/{number}")
}
