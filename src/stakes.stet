// Decides which readings of a stake cover a period, and whether they can be trusted.

part stake_rules, summers, proofs/stakes

import time
import ./firn { Column, Measure, firn_fits, snow_below }
import ./glacier { Extent }
import ./method { Days, Method, max_outside }
import ./readings {
  Change, Reading, joined_firn, joined_ice, joined_snow, millimetres_risen, new_firn_grams,
  runs_add_up, surface_rise, total_change,
}
import ./units { Elevation, Metres }
import ./unusable { Unusable }

pub type Stake {
  pub readonly name: Text,
  pub readonly elevation: Elevation,
  pub readonly readings: List<Reading>,
}
  claim is_in_order(@readings)

pub data Period { start: time.Date, end: time.Date } where start < end

// The dates are those of the readings that were used, which may be off the period's by the slack.
pub data Balance { start: time.Date, end: time.Date, change: Change, redrills: Size }

pub fn Stake.new(take name: Text, elevation: Elevation, take readings: List<Reading>) -> Stake {
  proved require is_in_order(readings)

  claim result.name == old name and result.elevation == elevation
  claim result.readings == old readings

  Stake { name, elevation, readings }
}

pub fn Stake.balance(self, period: Period, method: Method) -> Balance {
  // The main rule. A stake is used just when it's near the bands and a run of its readings covers
  // the period, and its balance is that run's.
  claim succeeds == is_usable(self, period, method)
  claim every first in 0..@readings.size {
    every last in first + 1..@readings.size {
      if is_near_bands(self, method) and covers(@readings, first, last, period, method) {
        succeeds and is_balance_between(result, @readings, first, last, method)
      }
    }
  }

  // Its consequences. These state each limit again, so that they don't share a slip in `covers`.
  claim if succeeds { keeps_slack(result, period, method) }
  claim if succeeds { keeps_redrill_gap(result, @readings, method) }
  claim if succeeds { keeps_drop_limit(result, @readings, method) }
  claim if succeeds { keeps_snow_limit(result, @readings, method) }

  // The reason for leaving a stake out is true. Its elevation comes before any other, and then the
  // earliest of the period's steps that can't be believed.
  claim if fails reason { is_true_of(reason, self, period, method) }
  claim (fails Unusable.outside_bands(_)) == not is_near_bands(self, method)
  claim every at in 1..@readings.size {
    if is_near_bands(self, method) and is_first_bad_step(@readings, at, period, method) {
      fails reason and is_about_step_to(reason, @readings[at])
    }
  }

  @check_elevation(method.extent)

  first = @nearest_reading(period.start, method.slack)
  last = @nearest_reading(period.end, method.slack)
  if first >= last { fail Unusable.nothing_measured }

  for at in first..last { check_step(@readings[at], @readings[at + 1], method) }

  used = @readings[first..last + 1]
  redrills = used[1..].count(reading => reading.is_redrilled)
  if redrills == used.size - 1 { fail Unusable.nothing_measured }

  // This is the run that shows the stake to be usable.
  prove covers(@readings, first, last, period, method)

  Balance {
    start: @readings[first].date,
    end: @readings[last].date,
    change: total_change(used, method.ice_density),
    redrills,
  }
}

fn Stake.check_elevation(self, extent: Extent) {
  outside = max(extent.bottom - @elevation, @elevation - extent.top)
  if outside > max_outside { fail Unusable.outside_bands(@elevation) }
}

// A tie goes to the earlier reading, whether the date starts a period or ends one, so that the
// balances of two seasons add up to the year's.
fn Stake.nearest_reading(self, date: time.Date, slack: Days) -> Size {
  claim if succeeds { stands_for(@readings, result, date, slack) }
  claim if fails reason {
    reason == :not_read_near(date) and @readings.all(each => distance(each.date, date) > slack)
  }

  if @readings.is_empty() { fail Unusable.not_read_near(date) }

  // A record asks this several times for each year, so it can't look at every reading.
  next = @count_before(date)
  earlier = @readings[max(next - 1, 0)].date
  later = @readings[min(next, @readings.size - 1)].date
  nearest = if days_apart(earlier, date) <= days_apart(later, date) { earlier } else { later }
  if days_apart(nearest, date) > slack { fail Unusable.not_read_near(date) }

  @count_before(nearest)
}

fn Stake.count_before(self, date: time.Date) -> Size {
  claim result <= @readings.size
  claim every at, reading in @readings { (reading.date < date) == (at < result) }

  @readings.partition_point(reading => reading.date < date)
}

// Fails if the change from one reading to the next is unknown, or can't be believed.
fn check_step(before: Reading, after: Reading, method: Method) {
  claim succeeds == is_believable(before, after, method)

  if after.is_redrilled {
    if not is_joined(before, after, method.redrill_gap) {
      if after.is_mark_inherited { fail Unusable.redrill_rejected(before.date, after.date) }
      fail Unusable.not_read_before_redrill(after.date)
    }

    (from, to) = (before.snow_depth(), after.snow_depth())
    is_new_surface = to == 0 and method.allows_new_surface
    if (to - from).abs() > method.max_snow_change and not is_new_surface {
      fail Unusable.snow_changed(from, to, after.date)
    }
  } else {
    rise = surface_rise(before, after)
    if rise > method.max_ice_rise { fail Unusable.ice_rose(rise, before.date, after.date) }
    if -rise > method.max_ice_drop { fail Unusable.ice_dropped(-rise, before.date, after.date) }
  }
}

// Whether two readings were taken just before and just after a redrill.
pub fn is_joined(before: Reading, after: Reading, redrill_gap: Days) -> Bool {
  claim result == (after.is_redrilled and distance(before.date, after.date) <= redrill_gap)

  after.is_redrilled and days_apart(before.date, after.date) <= redrill_gap
}

fn days_apart(a: time.Date, b: time.Date) -> Int { time.days_between(a, b).abs() }
