import ./samples { picture_of }

expect picture_of("fill verde\nbox 2 1 branco at 2 1", 4, 2) == "VBBV VVVV"
expect picture_of("fill verde\nbox 2 1 down at center 2", 4, 2) == "VVVV V..V"
expect picture_of("diamond 5 5 verde", 5, 5) == "..V.. .VVV. VVVVV .VVV. ..V.."
expect picture_of("oval 5 5 verde", 5, 5) == ".VVV. VVVVV VVVVV VVVVV .VVV."

test "the largest figures don't overflow" {
  outline = each(Outline.all).name
  expect picture_of("{outline} 2147483647 2147483647 verde", 2, 1) == "VV"
  expect picture_of("{outline} 2147483647 2147483647 verde at 2147483647 1", 2, 1) == ".."
}
