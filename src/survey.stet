// All of a glacier's stakes over one period.

import time
import ./profile { Point }
import ./stakes { Balance, Method, Period, Stake, Unusable }
import ./units { Elevation }

pub data Measured { name: Text, elevation: Elevation, balance: Balance }
pub data LeftOut { name: Text, reason: Unusable }
pub data Survey { period: Period, usable: List<Measured>, left_out: List<LeftOut> }

pub type NoPeriod = no_readings | empty(start: time.Date, end: time.Date)

// A date that isn't given is that of the first or the last reading.
pub fn choose_period(all: [Stake], from: time.Date?, to: time.Date?) -> Period {
  dates = all.flat_map(stake => stake.readings.map(reading => reading.date))
  first = dates.min() else fail NoPeriod.no_readings
  last = dates.max() else fail NoPeriod.no_readings

  start = from else first
  end = to else last
  if start >= end { fail NoPeriod.empty(start, end) }

  Period { start, end }
}

pub fn Survey.new(all: [Stake], period: Period, method: Method) -> Survey {
  // No stake is dropped without a word.
  claim result.usable.size + result.left_out.size == all.size

  var usable = List<Measured>(), left_out = List<LeftOut>()
  for stake in all {
    balance = stake.balance(period, method) catch reason {
      left_out.push(LeftOut { name: stake.name, reason })
      continue
    }

    usable.push(Measured { name: stake.name, elevation: stake.elevation, balance })
  }

  Survey { period, usable, left_out }
}

pub fn Survey.points(self) -> List<Point> {
  @usable.map(stake => Point { elevation: stake.elevation, balance: stake.balance.change.total() })
}
