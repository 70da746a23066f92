// Each pair is a diver and the grams that they caught.
fn is_safe(catches: [(Int, Grams)], min_divers: MinDivers, max_share_percent: Percent) -> Bool {
  var tally = Tally.new()
  for (diver, grams) in catches { tally.add(Entry { diver, row: 1, column: 1, grams }) }
  tally.is_safe(Limits { min_divers, max_share_percent })
}

test "a cell needs enough different divers" {
  expect is_safe([(1, 10), (2, 10), (3, 10)], 3, 100)
  expect not is_safe([(1, 10), (2, 10), (2, 10)], 3, 100)
  expect not is_safe([], 2, 100)
}

test "a diver may reach the share limit, but not pass it by a gram" {
  expect is_safe([(1, 60_000), (2, 40_000)], 2, 60)
  expect not is_safe([(1, 60_001), (2, 40_000)], 2, 60)
}

test "a diver's share adds up over their catches" {
  expect not is_safe([(1, 30), (2, 30), (1, 30), (3, 10)], 2, 50)
}

// Each pair is a diver and the effort that a gram took them.
fn is_effort_safe(catches: [(Int, Millionths)]) -> Bool {
  var tally = Tally.new()
  for (diver, effort) in catches {
    tally.add(Entry { diver, row: 1, column: 1, grams: 1, effort })
  }

  tally.is_safe(Limits { min_divers: 2, max_share_percent: 60 })
}

test "a diver may reach the share limit in effort too, but not pass it by a millionth" {
  expect is_effort_safe([(1, 3_000_000), (2, 1_000_000), (3, 1_000_000)])
  expect not is_effort_safe([(1, 3_000_001), (2, 1_000_000), (3, 1_000_000)])
}

test "a million of the largest efforts don't overflow" {
  expect is_effort_safe(List.filled_by(1_000_000, at => (at % 20, 100_000_000_000)))
}
