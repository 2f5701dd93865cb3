test "a card lists the changes, and finds each color in the packet" {
  card = Card([none, 4, 4, 7, 2, none], Pairs(), [Sheet { front: 2, back: 4 }])
  expect card.packet == [Sheet { front: 2, back: 4 }, Sheet { front: 7, back: none }]
  expect card.steps == [
    Step { cue: 1, face: Face { sheet: 0, side: :back } },
    Step { cue: 3, face: Face { sheet: 1, side: :front } },
    Step { cue: 4, face: Face { sheet: 0, side: :front } },
    Step { cue: 5, face: none },
  ]
}

expect Card([none, none], Pairs(), []) == Card { packet: [], steps: [] }

test "changes may be exactly the limit apart, and no closer" {
  card = Card([0, 0, 1, none], Pairs(), [])
  expect card.first_rush([0, 1, 3, 6], 3) is none
  expect card.first_rush([0, 1, 2.9, 6], 3) == (0, 2)
  expect card.first_rush([0, 1, 3, 5.9], 3) == (2, 3)
}
