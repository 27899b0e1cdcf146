// All of a glacier's stakes over one period.

import time
import ./glacier { Band, Estimate, estimate }
import ./method { Method }
import ./profile { Point }
import ./stakes { Balance, Period, Stake, is_usable }
import ./units { Elevation, Water }
import ./unusable { Unusable }

pub data Measured { name: Text, elevation: Elevation, balance: Balance }
pub data LeftOut { name: Text, reason: Unusable }
pub data Survey { period: Period, usable: List<Measured>, left_out: List<LeftOut> }

pub type NoPeriod = no_readings | empty(start: time.Date, end: time.Date)

// A date that isn't given is that of the first or the last reading.
pub fn choose_period(all: [Stake], from: time.Date?, to: time.Date?) -> Period {
  claim if succeeds and from is some(date) { result.start == date }
  claim if succeeds and to is some(date) { result.end == date }
  claim if succeeds and from is none {
    is_read_on(all, result.start)
      and all.all(stake => stake.readings.all(each => result.start <= each.date))
  }

  claim if succeeds and to is none {
    is_read_on(all, result.end)
      and all.all(stake => stake.readings.all(each => each.date <= result.end))
  }

  dates = all.flat_map(stake => stake.readings.map(reading => reading.date))
  first = dates.min() else fail NoPeriod.no_readings
  last = dates.max() else fail NoPeriod.no_readings

  start = from else first
  end = to else last
  if start >= end { fail NoPeriod.empty(start, end) }

  Period { start, end }
}

pub fn Survey.new(all: [Stake], period: Period, method: Method) -> Survey {
  // No stake is dropped without a word.
  claim result.usable.size + result.left_out.size == all.size
  claim result.period == period

  // Each stake goes to one list, in order, with its own name, elevation and balance or reason.
  spec used = all.filter(stake => is_usable(stake, period, method))
  spec unused = all.filter(stake => not is_usable(stake, period, method))
  claim are_measured(result.usable, used, period, method)
  claim are_left_out(result.left_out, unused, period, method)

  var usable = List<Measured>(), left_out = List<LeftOut>()
  for at, stake in all {
    invariant are_measured(
      usable,
      all[..at].filter(each => is_usable(each, period, method)),
      period,
      method,
    )
    invariant are_left_out(
      left_out,
      all[..at].filter(each => not is_usable(each, period, method)),
      period,
      method,
    )

    balance = stake.balance(period, method) catch reason {
      left_out.push(LeftOut { name: stake.name, reason })
      continue
    }

    usable.push(Measured { name: stake.name, elevation: stake.elevation, balance })
  }

  Survey { period, usable, left_out }
}

pub fn Survey.points(self) -> List<Point> {
  claim result.size == @usable.size
  claim every at, stake in @usable {
    result[at].elevation == stake.elevation
      and result[at].balance.units
        == stake.balance.change.snow.units
          + stake.balance.change.firn.units
          + stake.balance.change.ice.units
  }

  @usable.map(stake => Point { elevation: stake.elevation, balance: stake.balance.change.total() })
}

// The points are those of the usable stakes, each with its own balance at its own elevation.
pub proof fn points_are_the_usable_stakes(all: [Stake], period: Period, method: Method) {
  spec used = all.filter(stake => is_usable(stake, period, method))
  claim if Survey(all, period, method) returns measured and measured.points() returns points {
    are_points_of(points, used, period, method)
  }
}

// From the stakes' readings to the estimate, as main works it out.
pub proof fn estimate_rests_on_usable_stakes(
  all: [Stake],
  period: Period,
  method: Method,
  bands: [Band],
) {
  spec used = all.filter(stake => is_usable(stake, period, method))

  require not used.is_empty(), bands.any(band => band.area > 0)

  claim if Survey(all, period, method) returns measured
      and measured.points() returns points
      and estimate(points, bands) returns whole {
    rests_on(whole, used, period, method)
  }

  points_are_the_usable_stakes(all, period, method)
  if Survey(all, period, method) returns measured and measured.points() returns points {
    estimate_rests_on_points(points, used, period, method, bands)
  }
}

proof fn estimate_rests_on_points(
  points: [Point],
  used: [Stake],
  period: Period,
  method: Method,
  bands: [Band],
) {
  require are_points_of(points, used, period, method),
    not used.is_empty(),
    bands.any(band => band.area > 0)

  claim if estimate(points, bands) returns whole { rests_on(whole, used, period, method) }

  prove every point in points {
    any stake in used {
      stake.elevation == point.elevation and gain(stake, period, method) == point.balance.units
    }
  }
}

// No band gains or loses more than one of these stakes did, and nor does the glacier. A band goes
// unflagged just when one of them is at or beyond each of its ends.
spec fn rests_on(whole: Estimate, stakes: [Stake], period: Period, method: Method) -> Bool {
  is_among(whole.balance, stakes, period, method) and every each in whole.bands {
    is_among(each.balance, stakes, period, method)
      and (each.coverage is :within)
        == (stakes.any(stake => stake.elevation <= each.band.bottom)
          and stakes.any(stake => stake.elevation >= each.band.top))
  }
}

spec fn are_points_of(points: [Point], stakes: [Stake], period: Period, method: Method) -> Bool {
  points.size == stakes.size and every at, stake in stakes {
    points[at].elevation == stake.elevation
      and points[at].balance.units == gain(stake, period, method)
  }
}

// Whether one of the stakes gained no more than this, and one no less.
spec fn is_among(water: Water, stakes: [Stake], period: Period, method: Method) -> Bool {
  (any stake in stakes { gain(stake, period, method) <= water.units })
    and (any stake in stakes { gain(stake, period, method) >= water.units })
}

// A usable stake's snow, firn and ice together, in units of Water.
spec fn gain(stake: Stake, period: Period, method: Method) -> Int {
  opaque
  if stake.balance(period, method) returns found {
    found.change.snow.units + found.change.firn.units + found.change.ice.units
  } else {
    0
  }
}

spec fn are_measured(found: [Measured], stakes: [Stake], period: Period, method: Method) -> Bool {
  found.size == stakes.size and every at, stake in stakes {
    found[at].name == stake.name
      and found[at].elevation == stake.elevation
      and stake.balance(period, method) returns balance
      and found[at].balance == balance
  }
}

spec fn are_left_out(found: [LeftOut], stakes: [Stake], period: Period, method: Method) -> Bool {
  found.size == stakes.size and every at, stake in stakes {
    found[at].name == stake.name
      and stake.balance(period, method) fails reason
      and found[at].reason == reason
  }
}

spec fn is_read_on(stakes: [Stake], date: time.Date) -> Bool {
  stakes.any(stake => stake.readings.any(reading => reading.date == date))
}
