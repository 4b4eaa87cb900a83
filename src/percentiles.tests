test "a percentile is one of the amounts, by nearest rank" {
  ranking = Ranking(List.filled_by(1000, i => 1000 - i))
  expect ranking.at(50) == 500
  expect ranking.at(99.9) == 999
  expect ranking.at(99.900001) == 1000
  expect Ranking([7]).at(each(50, 99.999999)) == 7
  expect Ranking([5, 0, 0, 0]).at(75) == 0
}

test "99 years beyond a percentile are too few, and 100 are enough" {
  expect years_beyond(99.9, 99_999) == 99
  expect not is_reliable(99.9, 99_999)
  expect is_reliable(99.9, 100_000)
  expect years_needed(99.9) == 100_000
  expect years_needed(97) == 3334
  expect not is_reliable(99.999999, 1_000_000_000)
}
