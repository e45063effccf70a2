test "labels with room stay where they want to be" {
  expect spread([500, 600, 900], 100, 0) == [500, 600, 900]
  expect spread([], 100, 0).is_empty()
}

test "a crowd spreads both ways, but not through the floor" {
  expect spread([500, 500, 500, 900], 100, 0) == [400, 500, 600, 900]
  expect spread([50, 50, 50], 100, 40) == [40, 140, 240]
}

test "two crowds are spread as one only if they're in each other's way" {
  expect spread([500, 500, 710, 710], 100, 0) == [450, 550, 660, 760]
  expect spread([500, 500, 680, 680], 100, 0) == [440, 540, 640, 740]
}

test "a name is only shortened if it must be, and never inside a letter" {
  expect shortened("Rosa", 50, 200) == "Rosa"
  expect shortened("Rosalind", 50, 200) == "Rosa…"
  expect shortened("Zoe\u{308}lla-Marie", 50, 170) == "Zoe\u{308}…"
}

test "a name is only broken if it must be, at the last space that leaves the first line fitting" {
  expect broken("Al Jo", 50, 200) == ["Al Jo"]
  expect broken("Al Jo Lee", 50, 200) == ["Al Jo", "Lee"]
  expect broken("Rosalind Al Jo", 50, 200) == ["Rosalind", "Al Jo"]
  expect broken("Rosalind", 50, 200) == ["Rosalind"]
}

test "a name with no space is broken after a hyphen, by the same rules" {
  expect broken("Al-Jo", 50, 200) == ["Al-Jo"]
  expect broken("Al-Jo-Lee", 50, 197) == ["Al-Jo-", "Lee"]
  expect broken("Al-Jo-Lee", 50, 196) == ["Al-", "Jo-Lee"]
  expect broken("Rosalind-Jo", 50, 200) == ["Rosalind-", "Jo"]
  expect broken("Rosalind-", 50, 200) == ["Rosalind-"]
  expect broken("Rosalind-\u{308}Jo", 50, 200) == ["Rosalind-\u{308}Jo"]
  expect broken("Al-Rosalind Jo", 50, 200) == ["Al-Rosalind", "Jo"]
}

test "an emoji is as wide as one emoji, however it's spelled" {
  emoji = each("👵", "👵🏽", "❤\u{fe0f}", "1\u{fe0f}\u{20e3}", "🇬🇧", "👩\u{200d}👧")
  expect width(emoji, 100) == 135
}

test "a name is only stretched or squeezed if its width can't be guessed" {
  for name in ["Rosa", "Zoë", "Zoe\u{308}", "Nguyễn", "O’Hara…", "Женя", "Ζωή", "花子", "Nana 👵🏽"] {
    expect forced_width(name, 50) is none
  }

  for name in ["Ann ❤\u{fe0f}", "கண்ணன்", "ᖃᐅᒪᔪᖅ", "𝓜𝓸𝓶"] {
    expect forced_width(name, 50) == width(name, 50)
  }
}
