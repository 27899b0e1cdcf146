// Decides which readings of a stake cover a period, and whether they can be trusted.

part summers, proofs/stakes

import time
import ./firn { Column, Measure, firn_fits, snow_below }
import ./glacier { Extent }
import ./method { Days, Method, max_outside }
import ./readings {
  Change, Reading, joined_firn, joined_ice, joined_snow, millimetres_risen, new_firn_grams,
  runs_add_up, surface_rise, total_change,
}
import ./units { Elevation, Metres }
import ./unusable { Unusable }

pub type Stake {
  pub readonly name: Text,
  pub readonly elevation: Elevation,
  pub readonly readings: List<Reading>,
}
  claim is_in_order(@readings)

pub data Period { start: time.Date, end: time.Date } where start < end

// The dates are those of the readings that were used, which may be off the period's by the slack.
pub data Balance { start: time.Date, end: time.Date, change: Change, redrills: Size }

pub fn Stake.new(take name: Text, elevation: Elevation, take readings: List<Reading>) -> Stake {
  proved require is_in_order(readings)

  claim result.name == old name and result.elevation == elevation
  claim result.readings == old readings

  Stake { name, elevation, readings }
}

pub fn Stake.balance(self, period: Period, method: Method) -> Balance {
  // The balance is that of a run of real readings, which starts and ends near the period's dates.
  claim if succeeds {
    any first in 0..@readings.size {
      any last in first + 1..@readings.size {
        result.start == @readings[first].date
          and result.end == @readings[last].date
          and result.change == total_change(@readings[first..last + 1], method.ice_density)
      }
    }
  }

  claim if succeeds {
    (result.start.day_number() - period.start.day_number()).abs() <= method.slack
      and (result.end.day_number() - period.end.day_number()).abs() <= method.slack
  }

  // A stake is used just when it's near the bands and a run of its readings covers the period, and
  // that's the run it uses.
  claim succeeds == is_usable(self, period, method)
  claim every first in 0..@readings.size {
    every last in first + 1..@readings.size {
      if is_near_bands(self, method) and covers(@readings, first, last, period, method) {
        succeeds
          and result.start == @readings[first].date
          and result.end == @readings[last].date
          and result.change.snow.units == joined_snow(@readings[first..last + 1])
          and result.change.firn.units == joined_firn(@readings[first..last + 1])
          and result.change.ice.units == joined_ice(@readings[first..last + 1]) * method.ice_density
          and result.redrills == @readings[first + 1..last + 1].count(each => each.is_redrilled)
      }
    }
  }

  // Whatever the slack, a balance never skips more days at a redrill than the gap.
  claim if succeeds {
    every at in 1..@readings.size {
      if @readings[at].is_redrilled and result.start < @readings[at].date <= result.end {
        distance(@readings[at - 1].date, @readings[at].date) <= method.redrill_gap
      }
    }
  }

  // Whatever was typed, no balance includes a drop in the ice that's past the limit.
  claim if succeeds {
    every at in 1..@readings.size {
      if not @readings[at].is_redrilled and result.start <= @readings[at - 1].date < result.end {
        -millimetres_risen(@readings[at - 1], @readings[at]) <= method.max_ice_drop.units
      }
    }
  }

  // No balance goes on from snow that's much deeper or shallower than the snow that it had counted.
  claim if succeeds {
    every at in 1..@readings.size {
      if @readings[at].is_redrilled and result.start <= @readings[at - 1].date < result.end {
        (millimetres_of_snow(@readings[at]) - millimetres_of_snow(@readings[at - 1])).abs()
            <= method.max_snow_change.units
          or method.allows_new_surface and millimetres_of_snow(@readings[at]) == 0
      }
    }
  }

  // The reason that's given for leaving a stake out is true. Its elevation comes before any other.
  claim (fails Unusable.outside_bands(_)) == not is_near_bands(self, method)
  claim if fails Unusable.outside_bands(elevation) { elevation == @elevation }

  claim if fails Unusable.not_read_near(date) {
    (date == period.start or date == period.end)
      and @readings.all(reading => distance(reading.date, date) > method.slack)
  }

  claim if fails Unusable.not_read_before_redrill(date) {
    any at in 1..@readings.size {
      @readings[at].date == date
        and @readings[at].is_redrilled
        and not @readings[at].is_mark_inherited
        and distance(@readings[at - 1].date, date) > method.redrill_gap
    }
  }

  claim if fails Unusable.redrill_rejected(from, to) {
    distance(from, to) > method.redrill_gap and any at in 1..@readings.size {
      @readings[at - 1].date == from
        and @readings[at].date == to
        and @readings[at].is_redrilled
        and @readings[at].is_mark_inherited
    }
  }

  claim if fails Unusable.snow_changed(before, after, date) {
    (after.units - before.units).abs() > method.max_snow_change.units
      and (not method.allows_new_surface or after > 0)
      and any at in 1..@readings.size {
        @readings[at].date == date
          and is_joined_on(@readings, at, method)
          and before.units == millimetres_of_snow(@readings[at - 1])
          and after.units == millimetres_of_snow(@readings[at])
      }
  }

  claim if fails Unusable.ice_rose(rise, from, to) {
    rise > method.max_ice_rise and any at in 1..@readings.size {
      @readings[at - 1].date == from
        and @readings[at].date == to
        and not @readings[at].is_redrilled
        and rise.units == millimetres_risen(@readings[at - 1], @readings[at])
    }
  }

  claim if fails Unusable.ice_dropped(drop, from, to) {
    drop > method.max_ice_drop and any at in 1..@readings.size {
      @readings[at - 1].date == from
        and @readings[at].date == to
        and not @readings[at].is_redrilled
        and drop.units == -millimetres_risen(@readings[at - 1], @readings[at])
    }
  }

  // Of the steps that can't be believed, the earliest gives the reason.
  claim every at in 1..@readings.size {
    if is_near_bands(self, method) and is_first_bad_step(@readings, at, period, method) {
      fails reason and is_about_step_to(reason, @readings[at])
    }
  }

  @check_elevation(method.extent)

  first = @nearest_reading(period.start, method.slack)
  last = @nearest_reading(period.end, method.slack)
  if first >= last { fail Unusable.nothing_measured }

  for at in first..last { check_step(@readings[at], @readings[at + 1], method) }

  used = @readings[first..last + 1]
  redrills = used[1..].count(reading => reading.is_redrilled)
  if redrills == used.size - 1 { fail Unusable.nothing_measured }

  // This is the run that shows the stake to be usable.
  prove covers(@readings, first, last, period, method)

  Balance {
    start: @readings[first].date,
    end: @readings[last].date,
    change: total_change(used, method.ice_density),
    redrills,
  }
}

fn Stake.check_elevation(self, extent: Extent) {
  outside = max(extent.bottom - @elevation, @elevation - extent.top)
  if outside > max_outside { fail Unusable.outside_bands(@elevation) }
}

// A tie goes to the earlier reading, whether the date starts a period or ends one, so that the
// balances of two seasons add up to the year's.
fn Stake.nearest_reading(self, date: time.Date, slack: Days) -> Size {
  claim if succeeds { stands_for(@readings, result, date, slack) }
  claim if fails reason {
    reason == :not_read_near(date) and @readings.all(each => distance(each.date, date) > slack)
  }

  if @readings.is_empty() { fail Unusable.not_read_near(date) }

  // A record asks this several times for each year, so it can't look at every reading.
  next = @count_before(date)
  earlier = @readings[max(next - 1, 0)].date
  later = @readings[min(next, @readings.size - 1)].date
  nearest = if days_apart(earlier, date) <= days_apart(later, date) { earlier } else { later }
  if days_apart(nearest, date) > slack { fail Unusable.not_read_near(date) }

  @count_before(nearest)
}

fn Stake.count_before(self, date: time.Date) -> Size {
  claim result <= @readings.size
  claim every at, reading in @readings { (reading.date < date) == (at < result) }

  @readings.partition_point(reading => reading.date < date)
}

// Fails if the change from one reading to the next is unknown, or can't be believed.
fn check_step(before: Reading, after: Reading, method: Method) {
  claim succeeds == is_believable(before, after, method)

  if after.is_redrilled {
    if not is_joined(before, after, method.redrill_gap) {
      if after.is_mark_inherited { fail Unusable.redrill_rejected(before.date, after.date) }
      fail Unusable.not_read_before_redrill(after.date)
    }

    (from, to) = (before.snow_depth(), after.snow_depth())
    is_new_surface = to == 0 and method.allows_new_surface
    if (to - from).abs() > method.max_snow_change and not is_new_surface {
      fail Unusable.snow_changed(from, to, after.date)
    }
  } else {
    rise = surface_rise(before, after)
    if rise > method.max_ice_rise { fail Unusable.ice_rose(rise, before.date, after.date) }
    if -rise > method.max_ice_drop { fail Unusable.ice_dropped(-rise, before.date, after.date) }
  }
}

// Whether two readings were taken just before and just after a redrill.
pub fn is_joined(before: Reading, after: Reading, redrill_gap: Days) -> Bool {
  claim result == (after.is_redrilled and distance(before.date, after.date) <= redrill_gap)

  after.is_redrilled and days_apart(before.date, after.date) <= redrill_gap
}

fn days_apart(a: time.Date, b: time.Date) -> Int { time.days_between(a, b).abs() }

// Whether the readings are in order of time. On one day, a redrilled reading comes last.
pub spec fn is_in_order(readings: [Reading]) -> Bool {
  every later in 0..readings.size {
    every earlier in 0..later {
      readings[earlier].date < readings[later].date
        or readings[earlier].date == readings[later].date
          and (readings[later].is_redrilled or not readings[earlier].is_redrilled)
    }
  }
}

pub spec fn is_usable(stake: Stake, period: Period, method: Method) -> Bool {
  is_near_bands(stake, method) and any first in 0..stake.readings.size {
    any last in first + 1..stake.readings.size {
      covers(stake.readings, first, last, period, method)
    }
  }
}

spec fn is_near_bands(stake: Stake, method: Method) -> Bool {
  method.extent.bottom - 500 <= stake.elevation <= method.extent.top + 500
}

// Whether the readings from `first` to `last` stand for the period, can all be believed, and
// measure something besides redrills.
spec fn covers(readings: [Reading], first: Int, last: Int, period: Period, method: Method) -> Bool {
  stands_for(readings, first, period.start, method.slack)
    and stands_for(readings, last, period.end, method.slack)
    and (every at in first..last { is_believable(readings[at], readings[at + 1], method) })
    and (any at in first + 1..=last { not readings[at].is_redrilled })
}

// Whether the step to `at` is the first of the period's that can't be believed.
spec fn is_first_bad_step(readings: [Reading], at: Int, period: Period, method: Method) -> Bool {
  0 < at < readings.size
    and not is_believable(readings[at - 1], readings[at], method)
    and (any last in at..readings.size { stands_for(readings, last, period.end, method.slack) })
    and any first in 0..at {
      stands_for(readings, first, period.start, method.slack) and every good in first..at - 1 {
        is_believable(readings[good], readings[good + 1], method)
      }
    }
}

spec fn is_about_step_to(reason: Unusable, reading: Reading) -> Bool {
  match reason {
    :not_read_before_redrill(to) | :redrill_rejected(_, to) | :snow_changed(_, _, to) =>
      reading.is_redrilled and to == reading.date
    :ice_rose(_, _, to) | :ice_dropped(_, _, to) => not reading.is_redrilled and to == reading.date
    else => false
  }
}

// Whether a reading is within the slack of a date, and is the first of those nearest to it.
spec fn stands_for(readings: [Reading], at: Int, date: time.Date, slack: Int) -> Bool {
  reading = readings.get(at) else return false
  days = distance(reading.date, date)
  days <= slack
    and (every earlier in 0..at { distance(readings[earlier].date, date) > days })
    and (every later in at..readings.size { distance(readings[later].date, date) >= days })
}

// A redrill has to follow a reading within the gap, and have about as much snow, unless it starts
// from a new summer surface. At any other step the ice or firn can't rise or drop by more than its
// limit, whether it's bare or under snow.
spec fn is_believable(before: Reading, after: Reading, method: Method) -> Bool {
  if after.is_redrilled {
    change = millimetres_of_snow(after) - millimetres_of_snow(before)
    distance(before.date, after.date) <= method.redrill_gap
      and (change.abs() <= method.max_snow_change.units
        or method.allows_new_surface and millimetres_of_snow(after) == 0)
  } else {
    -method.max_ice_drop.units <= millimetres_risen(before, after) <= method.max_ice_rise.units
  }
}

spec fn millimetres_of_snow(reading: Reading) -> Int {
  if reading.snow is some(snow) { snow.depth.units } else { 0 }
}

spec fn distance(a: time.Date, b: time.Date) -> Int { (a.day_number() - b.day_number()).abs() }
