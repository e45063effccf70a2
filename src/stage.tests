import ./samples { monthly, person, rosa_and_joe }

fn expect_the_lowest_door(people: [Person], least: Height) {
  party = Party(people)
  expect Stage(party, least).lintel == least
  expect Stage(party, least - 1) fails DoorTooLow { least: least }
}

test "a door is refused if the tallest grown-up can't stoop through it" {
  expect_the_lowest_door(rosa_and_joe(), 1220)
  expect_the_lowest_door([person("Ann", 1950, [(18, 1831)])], 1221)

  // This baby is guessed to be 185.5 cm at eighteen.
  expect_the_lowest_door([person("Kit", 2017, [(1, 820)])], 1237)
}

test "a door is refused if a toddler can't walk through it" {
  expect_the_lowest_door([person("Ann", 1950, [(1, 1700), (18, 640)])], 1870)
}

test "a height at an age when nobody goes through the door doesn't count" {
  expect_the_lowest_door([monthly("Ann", 1950, [(1, 0, 750), (12, 6, 2750), (18, 0, 1500)])], 1000)
}

test "some families are too tall for any door" {
  expect Stage(Party([person("Ann", 1950, [(1, 2750)])]), 2750) fails DoorTooLow { least: 4148 }
}
