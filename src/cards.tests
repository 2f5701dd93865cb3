import server/scenarios
import ./samples { Files }

test "a card lists the changes, and finds each color in the packet" {
  card = Card([none, 4, 4, 7, 2, none], Pairs(), [Sheet { front: 2, back: 4 }])
  expect card.packet == [Sheet { front: 2, back: 4 }, Sheet { front: 7, back: none }]
  expect card.steps == [
    Step { cue: 1, face: Face { sheet: 0, side: :back } },
    Step { cue: 3, face: Face { sheet: 1, side: :front } },
    Step { cue: 4, face: Face { sheet: 0, side: :front } },
    Step { cue: 5, face: none },
  ]
}

expect Card([none, none], Pairs(), []) == Card { packet: [], steps: [] }

test "changes may be exactly the limit apart, and no closer" {
  card = Card([0, 0, 1, none], Pairs(), [])
  expect card.first_rush([0, 1, 3, 6], 3) is none
  expect card.first_rush([0, 1, 2.9, 6], 3) == (0, 2)
  expect card.first_rush([0, 1, 3, 5.9], 3) == (2, 3)
}

test "a fan flips to a color that's on the sheet in hand, though an earlier sheet has it too"
    with scenarios {
  scenes = "scene Um\nart\nVVA\nend\nhold 2s\n"
    + "scene Dois\nart\nAZZ\nend\nhold 2s\n"
    + "scene Tres\nart\n..V\nend\nhold 2s\n"
  files = Files("row A seats 3", scenes)
  expect files.output_of("cards a.stand a.show") == """
    CARD 1 (1 seat)
    row A: 1
    sheet 1: verde/amarelo
      cue 1  0:00  raise    verde    sheet 1
      cue 2  0:02  flip to  amarelo  sheet 1
      cue 3  0:04  lower

    CARD 2 (1 seat)
    row A: 2
    sheet 1: verde/azul
      cue 1  0:00  raise    verde  sheet 1
      cue 2  0:02  flip to  azul   sheet 1
      cue 3  0:04  lower

    CARD 3 (1 seat)
    row A: 3
    sheet 1: verde/amarelo
    sheet 2: verde/azul
      cue 1  0:00  raise    amarelo  sheet 1
      cue 2  0:02  swap to  azul     sheet 2
      cue 3  0:04  flip to  verde    sheet 2
      cue 4  0:06  lower

    """
}

test "a fan who has lowered their sheet raises the first one that has the color" with scenarios {
  scenes = """
    scene Um
    art
    VVZ
    end
    hold 2s
    scene Dois
    art
    AZ.
    end
    hold 2s
    scene Tres
    art
    ..V
    end
    hold 2s
    scene Quatro
    art
    ..A
    end
    hold 2s
    """
  files = Files("row A seats 3", scenes)
  expect files.output_of("cards a.stand a.show") == """
    CARD 1 (1 seat)
    row A: 1
    sheet 1: verde/amarelo
      cue 1  0:00  raise    verde    sheet 1
      cue 2  0:02  flip to  amarelo  sheet 1
      cue 3  0:04  lower

    CARD 2 (1 seat)
    row A: 2
    sheet 1: verde/azul
      cue 1  0:00  raise    verde  sheet 1
      cue 2  0:02  flip to  azul   sheet 1
      cue 3  0:04  lower

    CARD 3 (1 seat)
    row A: 3
    sheet 1: verde/amarelo
    sheet 2: verde/azul
      cue 1  0:00  raise    azul     sheet 2
      cue 2  0:02  lower
      cue 3  0:04  raise    verde    sheet 1
      cue 4  0:06  flip to  amarelo  sheet 1
      cue 5  0:08  lower

    """
}
