fn profile(stakes: [(Elevation, Water)]) -> Profile {
  Profile(stakes.map(((elevation, balance)) => Point { elevation, balance }))
}

test "a band between two stakes gets the value at its middle" {
  expect profile([(2000, -4), (3000, 1)]).average_between(2100, 2300) == -3
}

test "beyond the stakes, the nearest one's value holds" {
  line = profile([(2000, -4), (3000, 1)])
  expect line.average_between(1000, 2000) == -4
  expect line.average_between(3000, 9000) == 1
  expect profile([(2500, -1)]).average_between(0, 5000) == -1
}

test "a band that reaches past the last stake is part slope and part level" {
  expect profile([(2000, -4), (3000, 1)]).average_between(2800, 3200) == 0.75
}

test "every stake in a band counts, in whatever order they come" {
  stakes: [(Elevation, Water)] = [(2100, 0), (2010, -1), (2000, 0), (2020, 0)]
  expect profile(stakes).average_between(2000, 2100) == -0.1
}

test "stakes at one elevation are averaged" {
  line = profile([(2000, -4), (3000, 1), (2000, -2)])
  expect line.points.map(point => point.elevation) == [2000, 3000]
  expect line.average_between(2000, 3000) == -1
}
