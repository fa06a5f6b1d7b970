fn joined(ends: [(Day, Day)]) -> List<(Day, Day)> {
  join(ends.map(((first, last)) => Period { first, last })).map(run => (run.first, run.last))
}

test "periods join if one begins by the day after another ends" {
  expect joined([(1, 5), (6, 9)]) == [(1, 9)]
  expect joined([(1, 5), (7, 9)]) == [(1, 5), (7, 9)]
  expect joined([(7, 9), (1, 5), (4, 7)]) == [(1, 9)]
}

test "a period inside another doesn't cut it short" {
  expect joined([(1, 9), (2, 3), (10, 12)]) == [(1, 12)]
  expect joined([(earliest, latest), (2, 3), (earliest, 0)]) == [(earliest, latest)]
}

test "a backward period bridges nothing" {
  expect joined([(1, 5), (7, 5), (6, 2), (7, 9)]) == [(1, 5), (7, 9)]
  expect joined([]) == []
}
