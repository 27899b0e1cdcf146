// The terms that the claims in stakes.stet are written in. They resemble its code, and have to stay
// separate from it, or one slip would change both.

part of stakes

// Whether the readings are in order of time. On one day, a redrilled reading comes last.
pub spec fn is_in_order(readings: [Reading]) -> Bool {
  every later in 0..readings.size {
    every earlier in 0..later {
      readings[earlier].date < readings[later].date
        or readings[earlier].date == readings[later].date
          and (readings[later].is_redrilled or not readings[earlier].is_redrilled)
    }
  }
}

pub spec fn is_usable(stake: Stake, period: Period, method: Method) -> Bool {
  is_near_bands(stake, method) and any first in 0..stake.readings.size {
    any last in first + 1..stake.readings.size {
      covers(stake.readings, first, last, period, method)
    }
  }
}

spec fn is_near_bands(stake: Stake, method: Method) -> Bool {
  method.extent.bottom - 500 <= stake.elevation <= method.extent.top + 500
}

// Whether the readings from `first` to `last` stand for the period, can all be believed, and
// measure something besides redrills.
spec fn covers(readings: [Reading], first: Int, last: Int, period: Period, method: Method) -> Bool {
  stands_for(readings, first, period.start, method.slack)
    and stands_for(readings, last, period.end, method.slack)
    and (every at in first..last { is_believable(readings[at], readings[at + 1], method) })
    and (any at in first + 1..=last { not readings[at].is_redrilled })
}

// Whether a reading is within the slack of a date, and is the first of those nearest to it.
spec fn stands_for(readings: [Reading], at: Int, date: time.Date, slack: Int) -> Bool {
  reading = readings.get(at) else return false
  days = distance(reading.date, date)
  days <= slack
    and (every earlier in 0..at { distance(readings[earlier].date, date) > days })
    and (every later in at..readings.size { distance(readings[later].date, date) >= days })
}

// A redrill has to follow a reading within the gap, and have about as much snow, unless it starts
// from a new summer surface. At any other step the ice or firn can't rise or drop by more than its
// limit, whether it's bare or under snow.
spec fn is_believable(before: Reading, after: Reading, method: Method) -> Bool {
  if after.is_redrilled {
    change = millimetres_of_snow(after) - millimetres_of_snow(before)
    distance(before.date, after.date) <= method.redrill_gap
      and (change.abs() <= method.max_snow_change.units
        or method.allows_new_surface and millimetres_of_snow(after) == 0)
  } else {
    -method.max_ice_drop.units <= millimetres_risen(before, after) <= method.max_ice_rise.units
  }
}

spec fn is_balance_between(
  found: Balance,
  readings: [Reading],
  first: Int,
  last: Int,
  method: Method,
) -> Bool {
  run = readings[first..last + 1]
  found.start == readings[first].date
    and found.end == readings[last].date
    and found.change.snow.units == joined_snow(run)
    and found.change.firn.units == joined_firn(run)
    and found.change.ice.units == joined_ice(run) * method.ice_density
    and found.redrills == readings[first + 1..last + 1].count(each => each.is_redrilled)
}

// A balance starts and ends near the period's dates.
spec fn keeps_slack(found: Balance, period: Period, method: Method) -> Bool {
  (found.start.day_number() - period.start.day_number()).abs() <= method.slack
    and (found.end.day_number() - period.end.day_number()).abs() <= method.slack
}

// Whatever the slack, a balance never skips more days at a redrill than the gap.
spec fn keeps_redrill_gap(found: Balance, readings: [Reading], method: Method) -> Bool {
  every at in 1..readings.size {
    if readings[at].is_redrilled and found.start < readings[at].date <= found.end {
      distance(readings[at - 1].date, readings[at].date) <= method.redrill_gap
    }
  }
}

// Whatever was typed, no balance includes a drop in the ice that's past the limit.
spec fn keeps_drop_limit(found: Balance, readings: [Reading], method: Method) -> Bool {
  every at in 1..readings.size {
    if not readings[at].is_redrilled and found.start <= readings[at - 1].date < found.end {
      -millimetres_risen(readings[at - 1], readings[at]) <= method.max_ice_drop.units
    }
  }
}

// No balance goes on from snow that's much deeper or shallower than the snow that it had counted.
spec fn keeps_snow_limit(found: Balance, readings: [Reading], method: Method) -> Bool {
  every at in 1..readings.size {
    if readings[at].is_redrilled and found.start <= readings[at - 1].date < found.end {
      (millimetres_of_snow(readings[at]) - millimetres_of_snow(readings[at - 1])).abs()
          <= method.max_snow_change.units
        or method.allows_new_surface and millimetres_of_snow(readings[at]) == 0
    }
  }
}

spec fn is_true_of(reason: Unusable, stake: Stake, period: Period, method: Method) -> Bool {
  readings = stake.readings
  match reason {
    :outside_bands(elevation) => elevation == stake.elevation
    :not_read_near(date) => (date == period.start or date == period.end)
      and readings.all(reading => distance(reading.date, date) > method.slack)
    :nothing_measured => true  // This reason is only tested.
    :not_read_before_redrill(date) => any at in 1..readings.size {
      readings[at].date == date
        and readings[at].is_redrilled
        and not readings[at].is_mark_inherited
        and distance(readings[at - 1].date, date) > method.redrill_gap
    }
    :redrill_rejected(from, to) => any at in 1..readings.size {
      readings[at - 1].date == from
        and readings[at].date == to
        and readings[at].is_redrilled
        and readings[at].is_mark_inherited
        and distance(from, to) > method.redrill_gap
    }
    :snow_changed(before, after, date) => any at in 1..readings.size {
      readings[at].date == date
        and is_joined_on(readings, at, method)
        and before.units == millimetres_of_snow(readings[at - 1])
        and after.units == millimetres_of_snow(readings[at])
        and (after.units - before.units).abs() > method.max_snow_change.units
        and (not method.allows_new_surface or after > 0)
    }
    :ice_rose(rise, from, to) => any at in 1..readings.size {
      readings[at - 1].date == from
        and readings[at].date == to
        and not readings[at].is_redrilled
        and rise.units == millimetres_risen(readings[at - 1], readings[at])
        and rise > method.max_ice_rise
    }
    :ice_dropped(drop, from, to) => any at in 1..readings.size {
      readings[at - 1].date == from
        and readings[at].date == to
        and not readings[at].is_redrilled
        and drop.units == -millimetres_risen(readings[at - 1], readings[at])
        and drop > method.max_ice_drop
    }
  }
}

// Whether the step to `at` is the first of the period's that can't be believed.
spec fn is_first_bad_step(readings: [Reading], at: Int, period: Period, method: Method) -> Bool {
  0 < at < readings.size
    and not is_believable(readings[at - 1], readings[at], method)
    and (any last in at..readings.size { stands_for(readings, last, period.end, method.slack) })
    and any first in 0..at {
      stands_for(readings, first, period.start, method.slack) and every good in first..at - 1 {
        is_believable(readings[good], readings[good + 1], method)
      }
    }
}

spec fn is_about_step_to(reason: Unusable, reading: Reading) -> Bool {
  match reason {
    :not_read_before_redrill(to) | :redrill_rejected(_, to) | :snow_changed(_, _, to) =>
      reading.is_redrilled and to == reading.date
    :ice_rose(_, _, to) | :ice_dropped(_, _, to) => not reading.is_redrilled and to == reading.date
    else => false
  }
}

spec fn millimetres_of_snow(reading: Reading) -> Int {
  if reading.snow is some(snow) { snow.depth.units } else { 0 }
}

spec fn distance(a: time.Date, b: time.Date) -> Int { (a.day_number() - b.day_number()).abs() }
