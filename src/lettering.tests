test "labels with room stay where they want to be" {
  expect spread([500, 600, 900], 100, 0) == [500, 600, 900]
  expect spread([], 100, 0).is_empty()
}

test "a crowd spreads both ways, but not through the floor" {
  expect spread([500, 500, 500, 900], 100, 0) == [400, 500, 600, 900]
  expect spread([50, 50, 50], 100, 40) == [40, 140, 240]
}

test "a name is only shortened if it must be, and never inside a letter" {
  expect shortened("Rosa", 50, 200) == "Rosa"
  expect shortened("Rosalind", 50, 200) == "Rosa…"
  expect shortened("Zoe\u{308}lla-Marie", 50, 160) == "Zoe\u{308}…"
}
