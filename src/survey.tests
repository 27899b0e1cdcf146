import ./samples { july, under_snow, usual, visit }

test "each usable stake keeps its own balance and elevation, around one that's left out" {
  all = [
    Stake("low", 2000, [visit(1, 1), visit(30, 3)]),
    Stake("lost", 2500, [visit(1, 1)]),
    Stake("high", 3000, [visit(1, 1), under_snow(visit(30, 1), 1)]),
  ]
  measured = Survey(all, Period { start: july(1), end: july(30) }, usual)
  expect measured.left_out == [LeftOut { name: "lost", reason: :not_read_near(july(30)) }]
  expect measured.points()
    == [Point { elevation: 2000, balance: -1.8 }, Point { elevation: 3000, balance: -0.5 }]
}

test "a date that isn't given is the first or the last of any stake's" {
  all = [
    Stake("A", 2000, [visit(5, 1), visit(30, 2)]),
    Stake("B", 2500, []),
    Stake("C", 3000, [visit(2, 1), visit(20, 2)]),
  ]
  expect choose_period(all, none, none) == Period { start: july(2), end: july(30) }
  expect choose_period(all, july(1), none) == Period { start: july(1), end: july(30) }
  expect choose_period(all, none, july(3)) == Period { start: july(2), end: july(3) }
  expect choose_period(all, july(31), none) fails NoPeriod.empty(july(31), july(30))
}
