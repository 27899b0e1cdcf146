// A glacier's figures for each of many years.

import ./equilibrium { Altitude, accumulation_area_ratio, altitude }
import ./glacier { Band, Estimate, estimate }
import ./method { Method }
import ./profile { Profile }
import ./seasons { Year }
import ./stakes { Period, Stake }
import ./survey { LeftOut, Survey }
import ./units { Percent, SquareKilometres, Water }

// A figure is none if it lacks a date or a usable stake.
pub data Figures {
  year: Period,
  winter: Water?,
  annual: Water?,
  altitude: Altitude?,
  area_ratio: Percent?,
  extrapolated: SquareKilometres?,
  omissions: List<Omission>,  // the winter's first
}

// The stakes that were left out of a period.
pub data Omission { period: Period, stakes: List<LeftOut> }

pub data Row { figures: Figures, cumulative: Water? }

pub data Record { period: Period, rows: List<Row> }

pub fn Record.new(all: [Stake], years: [Year], method: Method, bands: [Band]) -> Record {
  require not years.is_empty(), bands.any(band => band.area > 0)

  claim result.rows.size == years.size
  claim every at, row in result.rows { are_totals_of(row.figures, years[at], all, method, bands) }

  // A sum that would skip a year is never given.
  claim every at, row in result.rows {
    (row.cumulative is none) == result.rows[..at + 1].any(each => each.figures.annual is none)
  }

  claim every at, row in result.rows {
    if row.cumulative is some(sum) { sum.units == annual_sum(result.rows[..at + 1]) }
  }

  var rows = List<Row>(), cumulative: Water? = 0
  for done, year in years {
    invariant rows.size == done
    invariant (cumulative is none) == rows.any(row => row.figures.annual is none)
    invariant if cumulative is some(sum) { sum.units == annual_sum(rows) }

    figures = Figures(all, year, method, bands)
    cumulative = if cumulative is some(sum) and figures.annual is some(gain) {
      sum + gain
    } else {
      none
    }

    rows.push(Row { figures, cumulative })
  }

  Record {
    period: Period { start: years[0].whole.start, end: years[years.size - 1].whole.end },
    rows,
  }
}

fn Figures.new(all: [Stake], year: Year, method: Method, bands: [Band]) -> Figures {
  require bands.any(band => band.area > 0)

  claim are_totals_of(result, year, all, method, bands)

  var omissions = List<Omission>(), winter: Estimate? = none
  if year.winter() is some(period) {
    measured = Survey(all, period, method)
    winter = estimate_of(measured, bands)
    omissions.push(Omission { period, stakes: measured.left_out })
  }

  whole_year = Survey(all, year.whole, method)
  annual = estimate_of(whole_year, bands)
  omissions.push(Omission { period: year.whole, stakes: whole_year.left_out })

  line: Profile? = if whole_year.usable.is_empty() { none } else { Profile(whole_year.points()) }
  Figures {
    year: year.whole,
    winter: winter?.balance,
    annual: annual?.balance,
    altitude: line.map(each => altitude(each)),
    area_ratio: line.map(each => accumulation_area_ratio(each, bands)),
    extrapolated: greater(winter?.extrapolated, annual?.extrapolated),
    omissions,
  }
}

pub fn Figures.summer(self) -> Water? {
  claim (result is none) == (@annual is none or @winter is none)
  claim if result is some(summer) and @winter is some(winter) and @annual is some(annual) {
    winter.units + summer.units == annual.units
  }

  (try @annual) - (try @winter)
}

fn estimate_of(measured: Survey, bands: [Band]) -> Estimate? {
  require bands.any(band => band.area > 0)

  if measured.usable.is_empty() { none } else { estimate(measured.points(), bands) }
}

fn greater(a: SquareKilometres?, b: SquareKilometres?) -> SquareKilometres? {
  if a is some(first) and b is some(second) { max(first, second) } else { a else b }
}

spec fn annual_sum(rows: [Row]) -> Int { rows.sum(row => row.figures.annual?.units else 0) }

spec fn are_totals_of(
  figures: Figures,
  year: Year,
  all: [Stake],
  method: Method,
  bands: [Band],
) -> Bool {
  figures.year == year.whole
    and is_total(figures.annual, all, year.whole, method, bands)
    and if year.winter_end is some(end) {
      is_total(figures.winter, all, Period { start: year.whole.start, end }, method, bands)
    } else {
      figures.winter is none
    }
}

// Whether a figure is the total that main works out when it's given this period, or none if it
// fails.
spec fn is_total(
  total: Water?,
  all: [Stake],
  period: Period,
  method: Method,
  bands: [Band],
) -> Bool {
  if Survey(all, period, method) returns measured {
    (total is none) == measured.usable.is_empty()
      and if total is some(balance)
          and bands.any(band => band.area > 0)
          and measured.points() returns points
          and estimate(points, bands) returns whole {
            balance == whole.balance
          }
  }
}
