// The years that a glacier's record is kept in.

import time
import ./method { Method }
import ./stakes { Period, Stake }

// A period that ends later than this after the last end of summer has passed one that isn't listed.
const max_days_since_summer = 400

// It runs from one end of summer to the next.
pub data Year { whole: Period, winter_end: time.Date? }
  where winter_end is not some(end) or whole.start < end < whole.end

pub data OutOfDate { last_summer: time.Date, period_end: time.Date }

pub OutOfDate is Shown {
  fn text(self) -> Text {
    "the period ends on {@period_end}, more than {max_days_since_summer} days after the last end "
      + "of summer in the seasons, {@last_summer}; add the later ones"
  }
}

pub fn Year.winter(self) -> Period? { Period { start: @whole.start, end: try @winter_end } }

// A summer that isn't listed makes no firn, so its snow would be taken for ice.
pub fn check_up_to_date(years: [Year], period: Period) {
  last_summer = years.last()?.whole.end else return
  if time.days_between(last_summer, period.end) > max_days_since_summer {
    fail OutOfDate { last_summer, period_end: period.end }
  }
}

// Gives each stake the firn of these years. With no years, there's none.
pub fn with_firn(take all: List<Stake>, years: [Year], method: Method) -> List<Stake> {
  claim if years.is_empty() { result == old all }
  claim result.size == (old all).size
  claim if not years.is_empty() {
    every at, stake in result { stake == (old all)[at].with_firn(summer_ends(years), method) }
  }

  if years.is_empty() { return all }

  dates = summer_ends(years)
  for edit stake in all { stake = stake.with_firn(dates, method) }
  all
}

fn summer_ends(years: [Year]) -> List<time.Date> {
  require not years.is_empty()

  claim result.size == years.size + 1 and result[0] == years[0].whole.start
  claim every at, year in years { result[at + 1] == year.whole.end }

  var dates: List<time.Date> = [years[0].whole.start]
  dates.extend(years.map(year => year.whole.end))
  dates
}
