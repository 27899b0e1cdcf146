import ./samples { july, redrill, under_snow, usual, visit }
import ./units { Depth }

fn balance(log: [Reading], start: Int, end: Int, method: Method = usual) -> Balance {
  Stake("A", 2500, log).balance(Period { start: july(start), end: july(end) }, method)
}

test "only the readings of the period count" {
  expect balance([visit(1, 1), visit(10, 2), visit(20, 4), visit(30, 8)], 10, 20) == Balance {
    start: july(10),
    end: july(20),
    change: Change { snow: 0, ice: -1.8 },
    redrills: 0,
  }
}

test "a reading stands for a date within the slack, and no further" {
  log = [visit(5, 1), visit(25, 2)]
  expect balance(log, 2, 28).start == july(5)
  expect balance(log, 8, 22).end == july(25)
  expect balance(log, 1, 25) fails Unusable.not_read_near(july(1))
  expect balance(log, 5, 21) fails Unusable.not_read_near(july(21))
  expect balance([], 5, 25) fails Unusable.not_read_near(july(5))
}

test "of several readings within the slack, the nearest is used" {
  found = balance([visit(2, 1), visit(4, 2), visit(8, 3), visit(22, 4), visit(26, 5)], 5, 25)
  expect found.start == july(4) and found.end == july(26) and found.change.ice == -2.7
}

test "two seasons add up to the whole, even if two readings are as near to the date between" {
  log = [visit(1, 1), visit(14, 2), visit(16, 2.5), visit(30, 4)]
  expect balance(log, 1, 15).end == july(14)
  expect balance(log, 1, 15).change.ice + balance(log, 15, 30).change.ice
    == balance(log, 1, 30).change.ice
}

test "one visit isn't a balance of zero" {
  expect balance([visit(11, 1)], 10, 12) fails Unusable.nothing_measured
  expect balance([visit(10, 3), redrill(12, 1)], 10, 12) fails Unusable.nothing_measured
}

test "a redrill is joined to a reading within the gap" {
  joined = balance([visit(1, 1), visit(10, 3), redrill(each(10..=13), 0), visit(30, 1)], 1, 30)
  expect joined.change.ice == -2.7 and joined.redrills == 1
}

test "the gap says how long a redrill may follow its reading, whatever the slack" {
  gap = each(0, 1, 3, 10)
  method = Method { ..usual, slack: each(0, 3, 30), redrill_gap: gap }
  in_time = [visit(1, 1), visit(10, 3), redrill(10 + gap, 0), visit(30, 1)]
  expect balance(in_time, 1, 30, method).change.ice == -2.7

  late = [visit(1, 1), visit(10, 3), redrill(11 + gap, 0), visit(30, 1)]
  expect balance(late, 1, 30, method) fails Unusable.not_read_before_redrill(july(11 + gap))
}

test "every step of the period is checked, and none outside it" {
  log = [visit(1, 3), visit(10, 1), visit(20, 2), visit(30, 0)]
  expect balance(log, 10, 20).change.ice == -0.9
  expect balance(log, 1, 20) fails Unusable.ice_rose(2, july(1), july(10))
  expect balance(log, 10, 30) fails Unusable.ice_rose(2, july(20), july(30))
}

test "a stake that was lost and replaced is usable before and after, but not across" {
  log = [visit(1, 1), visit(10, 3), redrill(14, 0), visit(30, 1)]
  expect balance(log, 1, 30) fails Unusable.not_read_before_redrill(july(14))
  expect balance(log, 1, 10).change.ice == -1.8
  expect balance(log, 14, 30).change.ice == -0.9
}

test "a redrill that nobody marked isn't taken for a gain" {
  expect balance(
    [visit(1, 1), visit(10, 3), visit(11, 0.2), visit(30, 2)],
    1,
    30,
  ) fails Unusable.ice_rose(2.8, july(10), july(11))
}

test "a redrill that nobody marked is noticed under snow too" {
  // In each of these the ice is 3 m below the stake's top, and then 1.2 m.
  before = each(visit(1, 3), under_snow(visit(1, 1), 2))
  after = each(visit(30, 1.2), under_snow(visit(30, 0.2), 1))
  expect balance([before, after], 1, 30) fails Unusable.ice_rose(1.8, july(1), july(30))
}

test "deep snowfall isn't taken for a redrill" {
  expect balance([visit(1, 3), under_snow(visit(30, -2), 5)], 1, 30).change
    == Change { snow: 2, ice: 0 }
}

test "a little refrozen ice is a gain" {
  expect balance([visit(1, 1), visit(30, 0.5)], 1, 30).change.ice == 0.45
  expect balance([visit(1, 1), visit(30, 0.499)], 1, 30) fails Unusable.ice_rose(
    0.501,
    july(1),
    july(30),
  )
}

test "the ice can drop by the limit at each step, and no further" {
  expect balance([visit(1, 0), visit(10, 15), visit(30, 30)], 1, 30).change.ice == -27

  log = [visit(1, 0), visit(30, 15.001)]
  expect balance(log, 1, 30) fails Unusable.ice_dropped(15.001, july(1), july(30))
}

test "a drop isn't tested outside the period, or on the way to a redrill" {
  log = [visit(1, 0), visit(10, 20), redrill(10, 50), visit(20, 51), visit(30, 85)]
  expect balance(log, 10, 20).change.ice == -0.9
}

test "of several steps that can't be believed, the earliest gives the reason" {
  log = [visit(1, 1), visit(5, 85), visit(10, 2), redrill(20, 0), visit(30, 85)]
  expect balance(log, 1, 30) fails Unusable.ice_dropped(84, july(1), july(5))
  expect balance(log, 5, 30) fails Unusable.ice_rose(83, july(5), july(10))
  expect balance(log, 10, 30) fails Unusable.not_read_before_redrill(july(20))
}

// A year on bare ice, with a redrill on the 12th between these two depths of snow.
fn replanted(before: Depth, after: Depth) -> List<Reading> {
  marked = if after == 0 { redrill(12, 3) } else { under_snow(redrill(12, 3 - after), after) }
  [visit(1, 3), under_snow(visit(10, 3 - before), before), marked, visit(30, 3)]
}

test "snow can differ across a redrill by the limit, either way, and no further" {
  expect balance(replanted(2, 2.5), 1, 30).change.snow == -0.2
  expect balance(replanted(2, 1.5), 1, 30).change.snow == 0.2

  after: Depth = each(2.501, 1.499, 0.001)
  expect balance(replanted(2, after), 1, 30) fails Unusable.snow_changed(2, after, july(12))
}

test "snow that differs across a redrill costs only a period that spans it" {
  expect balance(replanted(2, 3), 1, 10).change.snow == 0.8
  expect balance(replanted(2, 3), 12, 30).change.snow == -1.2

  same_day = [visit(1, 3), visit(10, 3), under_snow(redrill(10, 1), 1), visit(30, 2)]
  expect balance(same_day, 1, 10).change.snow == 0
  expect balance(same_day, 10, 30) fails Unusable.snow_changed(0, 1, july(10))
}

test "a marked reading with no snow starts from a new surface, but only where that's allowed" {
  expect balance(replanted(2, 0), 1, 30).change.snow == 0.8
  expect balance(replanted(2, 0), 1, 30, Method {
    ..usual,
    allows_new_surface: false,
  }) fails Unusable.snow_changed(2, 0, july(12))
}

test "a redrill's gap comes before its snow, and its snow before a later step" {
  log = replanted(2, 3) + [visit(31, 85)]
  expect balance(log, 1, 31) fails Unusable.snow_changed(2, 3, july(12))
  expect balance(log, 1, 31, Method {
    ..usual,
    redrill_gap: 1,
  }) fails Unusable.not_read_before_redrill(july(12))
}

// The stake, if summers end on those days of July.
fn layered(log: [Reading], summer_ends: [Int], method: Method = usual) -> Stake {
  Stake("A", 2500, log).with_firn(summer_ends.map(day => july(day)), method)
}

fn Stake.change(self, start: Int, end: Int) -> Change {
  @balance(Period { start: july(start), end: july(end) }, usual).change
}

fn Stake.closing_days(self) -> List<Int> {
  @readings.filter(reading => reading.ends_summer).map(reading => Int(reading.date.day))
}

test "snow that's probed to last summer's surface isn't rising ice" {
  log = [visit(1, 5), under_snow(visit(10, 3), 2), under_snow(visit(20, 2), 1)]
  expect balance(log, 1, 20) fails Unusable.ice_rose(2, july(10), july(20))
  expect layered(log, [10]).change(1, 20) == Change { snow: 1.2, firn: 0, ice: 0 }
}

test "a summer ends at the reading that stands for it, or the last that's joined on after that" {
  log = [visit(8, 1), visit(10, 3), redrill(12, 1), redrill(15, 2), redrill(19, 0), visit(30, 1)]
  expect layered(log, [each(7, 9)]).closing_days() == [8]
  expect layered(log, [each(10, 12, 15)]).closing_days() == [15]
  expect layered(log, [19]).closing_days() == [19]
  expect layered(log, [10], Method { ..usual, redrill_gap: 1 }).closing_days() == [10]
}

test "a marked reading makes the layer, even if its snow differs past the limit" {
  log = [under_snow(visit(1, 2), 1), under_snow(redrill(2, 2), 2), visit(10, 2), visit(20, 5)]
  expect layered(log, [1]).change(10, 20) == Change { snow: 0, firn: -0.8, ice: -0.9 }
}

test "with no reading at an end of summer, nothing changes" {
  log = [visit(1, 3), under_snow(visit(10, 2), 1), visit(20, 4)]
  expect layered(log, [14]).readings == log
  expect layered([], [14]).readings == []
}

test "a reading that stands for two ends of summer makes one layer" {
  log = [under_snow(visit(10, 2), 1), visit(20, 4)]
  expect layered(log, [9, 11]).change(10, 20) == Change { snow: 0, firn: -0.4, ice: -0.9 }
}

test "a layer from before the period counts, less what had melted" {
  log = [under_snow(visit(1, 2), 1), visit(10, 2.25), visit(20, 4)]
  expect layered(log, [1]).change(10, 20) == Change { snow: 0, firn: -0.3, ice: -0.9 }
}

test "a redrill, joined or not, or a step past a limit, doesn't move the surface through the firn" {
  jump = each(redrill(6, 4), redrill(10, 4), visit(10, 17.001), visit(10, 1.499))
  log = [under_snow(visit(1, 2), 1), visit(5, 2), jump, visit(20, jump.exposed + 2)]
  expect layered(log, [1]).change(jump.date.day, 20) == Change { snow: 0, firn: -0.4, ice: -0.9 }
}

test "the limits apply to the surface under the snow, from the top of a new layer" {
  start = under_snow(visit(1, 2), 3)
  expect layered([start, visit(20, 1.5)], [1]).change(1, 20).ice == 0.45
  expect layered([start, visit(20, 1.499)], [1]).change(1, 20) fails Unusable.ice_rose(
    0.501,
    july(1),
    july(20),
  )
  expect layered([start, visit(20, 17)], [1]).change(1, 20).total() == -12
  expect layered([start, visit(20, 17.001)], [1]).change(1, 20) fails Unusable.ice_dropped(
    15.001,
    july(1),
    july(20),
  )
}
