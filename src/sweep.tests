import ./samples { frames, mistake_in, show_of }
import ./script { Mistake }

test "a wipe uncovers its scene over the one before" {
  scenes = "scene S\nfill verde\nhold 2s\nscene T\nfill branco\nwipe right by 2 every 0.5s\nhold 3s"
  expect frames(scenes, 5, 1) == ["VVVVV", "BBVVV", "BBBBV", "BBBBB", "....."]
  expect show_of(scenes, 5, 1).times() == [0, 2, 2.5, 3, 6.5]
}

test "each direction starts at its own side, over an empty stand in the first scene" {
  (direction, first) = each(
    ("right", "V... V..."),
    ("left", "...V ...V"),
    ("down", "VVVV ...."),
    ("up", ".... VVVV"),
    ("outward", ".VV. .VV."),
  )
  drawn = frames("scene S\nfill verde\nwipe {direction} by 1 every 2s", 4, 2)
  expect drawn[0] == first
  expect drawn[drawn.size - 2] == "VVVV VVVV"
}

test "a wave crosses the scene and leaves it as it was" {
  expect frames("scene S\nfill verde\nwave right amarelo width 3 by 2 every 2s", 5, 1)
    == ["AAVVV", "VAAAV", "VVVAA", "VVVVV", "....."]
}

test "a wave can be of lowered sheets" {
  expect frames("scene S\nfill verde\nwave outward down width 1 by 1 every 2s", 3, 1)
    == ["V.V", ".V.", "VVV", "..."]
}

expect mistake_in("scene S\nhold 2s\nwipe up by 1 every 2s")
  == Mistake { line: 9, message: "this scene is already showing, so there's nothing to wipe to" }

expect mistake_in("scene S\nwave up verde width 2 by 3 every 2s")
  == Mistake { line: 8, message: "a wave that moves by more than its width would skip seats" }
