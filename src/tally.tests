// Each pair is a diver and the grams that they caught.
fn is_safe(catches: [(Int, Grams)], min_divers: MinDivers, max_share_percent: Percent) -> Bool {
  var tally = Tally.new()
  for (diver, grams) in catches { tally.add(Entry { diver, row: 1, column: 1, grams }) }
  tally.is_safe(Limits { min_divers, max_share_percent })
}

test "a cell needs enough different divers" {
  expect is_safe([(1, 10), (2, 10), (3, 10)], 3, 100)
  expect not is_safe([(1, 10), (2, 10), (2, 10)], 3, 100)
  expect not is_safe([], 2, 100)
}

test "a diver may reach the share limit, but not pass it by a gram" {
  expect is_safe([(1, 60_000), (2, 40_000)], 2, 60)
  expect not is_safe([(1, 60_001), (2, 40_000)], 2, 60)
}

test "a diver's share adds up over their catches" {
  expect not is_safe([(1, 30), (2, 30), (1, 30), (3, 10)], 2, 50)
}
