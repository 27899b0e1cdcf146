// The years that a glacier's record is kept in.

import time
import ./method { Method }
import ./stakes { Period, Stake }

// A period that ends later than this after the last end of summer has passed one that isn't listed.
const max_days_since_summer = 400

// It runs from one end of summer to the next.
pub data Year { whole: Period, winter_end: time.Date? }
  where winter_end is not some(end) or whole.start < end < whole.end

// What the seasons file lists, earliest first. A run without that file has no Seasons.
pub data Seasons { years: List<Year> } where not years.is_empty()

pub data OutOfDate { last_summer: time.Date, period_end: time.Date }

pub OutOfDate is Shown {
  fn text(self) -> Text {
    "the period ends on {@period_end}, more than {max_days_since_summer} days after the last end "
      + "of summer in the seasons, {@last_summer}; add the later ones"
  }
}

pub fn Year.winter(self) -> Period? { Period { start: @whole.start, end: try @winter_end } }

// A summer that isn't listed makes no firn, so its snow would be taken for ice.
pub fn Seasons.check_up_to_date(self, period: Period) {
  last_summer = @years[@years.size - 1].whole.end
  if time.days_between(last_summer, period.end) > max_days_since_summer {
    fail OutOfDate { last_summer, period_end: period.end }
  }
}

// Gives each stake the firn that the seasons make. Without them, there's none.
pub fn with_firn(take all: List<Stake>, seasons: Seasons?, method: Method) -> List<Stake> {
  claim if seasons is none { result == old all }
  claim result.size == (old all).size
  claim if seasons is some(listed) {
    every at, stake in result {
      stake == (old all)[at].with_firn(listed.summer_ends(), method)
    }
  }

  dates = seasons?.summer_ends() else return all
  for edit stake in all { stake = stake.with_firn(dates, method) }
  all
}

fn Seasons.summer_ends(self) -> List<time.Date> {
  claim result.size == @years.size + 1 and result[0] == @years[0].whole.start
  claim every at, year in @years { result[at + 1] == year.whole.end }

  var dates: List<time.Date> = [@years[0].whole.start]
  dates.extend(@years.map(year => year.whole.end))
  dates
}
