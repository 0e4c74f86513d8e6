test "strength is in doublings over chance" {
  chance = Chance { draws: 20, matching: 10, population: 100 }
  expect chance.strength(each(1, 2)) is none
  expect chance.strength(16) is some(strength) and (strength - 3.0).abs() < 1e-12
}

test "counts too large for a float to tell apart are still compared exactly" {
  chance = Chance { draws: 1 << 61, matching: 1 << 61, population: 1 << 62 }
  expect chance.strength(1 << 60) is none
  expect chance.strength((1 << 60) + 1) is some(strength) and strength > 0.0
}
