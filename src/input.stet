// Reads the files that describe a glacier: its stakes, its bands and its seasons. The readings are
// in field_book.stet.

import time
import ./glacier { Band }
import ./seasons { Seasons, Year }
import ./sheet { Mistake, Row, each_row }
import ./stakes { Period }
import ./units { Area, Elevation, Metres, SquareKilometres }

const stake_columns: [Str] = ["stake", "elevation_m"]
const band_columns: [Str] = ["bottom_m", "top_m", "area_km2"]
const season_columns: [Str] = ["date", "end_of"]

// Returns each stake's elevation, by its name.
pub fn parse_stakes(text: Str) -> Map<Text, Elevation> {
  var found = Map<Text, Elevation>()
  each_row(text, stake_columns, row => {
    name = row.text("stake")
    if name.is_empty() { fail row.bad_cell("stake", "the stake's name") }
    if found.has(name) { fail row.mistake("stake {name} is listed twice") }
    found[name] = elevation(row, "elevation_m")
  })

  found
}

// Returns the bands from lowest to highest.
pub fn parse_bands(text: Str) -> List<Band> {
  // No ground is counted twice, and there's some.
  claim if succeeds {
    every at in 1..result.size { result[at - 1].top <= result[at].bottom }
  }

  claim if succeeds { result.any(band => band.area > 0) }

  var found = List<(Band, Size)>(), total_area: Area = 0
  each_row(text, band_columns, row => {
    invariant total_area == 0 or found.any(((band, _)) => band.area > 0)

    bottom = elevation(row, "bottom_m")
    top = elevation(row, "top_m")
    if top <= bottom { fail row.bad_cell("top_m", "above bottom_m") }

    area = row.number<SquareKilometres>("area_km2", 0, 20_000_000)
    total_area = Area.of(total_area + area)
      else fail row.mistake("the bands cover more than all the ice on Earth; is area_km2 in km²?")
    found.push((Band { bottom, top, area }, row.line()))
  })

  found.sort_by(((band, _)) => band.bottom)
  for at in 1..found.size {
    (lower, lower_line) = found[at - 1]
    (upper, line) = found[at]
    if upper.bottom < lower.top {
      fail Mistake { line, message: "this band overlaps the one at line {lower_line}" }
    }
  }

  if total_area == 0 { fail Mistake { line: none, message: "no band has any area" } }

  found.map(((band, _)) => band)
}

pub fn parse_seasons(text: Str) -> Seasons {
  // There's a year, and no day is left out of them or counted twice.
  claim if succeeds {
    not result.years.is_empty() and every at in 1..result.years.size {
      result.years[at - 1].whole.end == result.years[at].whole.start
    }
  }

  var lines = Map<time.Date, Size>(), summers = List<time.Date>(), winters = List<time.Date>()
  each_row(text, season_columns, row => {
    date = row.date("date")
    match row.text("end_of").lower_ascii() {
      "summer" => summers.push(date)
      "winter" => winters.push(date)
      else => fail row.bad_cell("end_of", "winter or summer")
    }

    if lines.get(date) is some(earlier) {
      fail row.mistake("{date} is already listed, at line {earlier}")
    }

    lines[date] = row.line()
  })

  if summers.size < 2 {
    fail Mistake { line: none, message: "there have to be two ends of summer, to make a year" }
  }

  summers.sort()
  var years = List.filled_by(summers.size - 1, at => Year {
    whole: Period { start: summers[at], end: summers[at + 1] },
    winter_end: none,
  })

  for date in winters {
    edit year = years.first_where(each => each.whole.start < date < each.whole.end) else continue
    if year.winter_end is some(earlier) {
      fail Mistake {
        line: lines[date],
        message: "the year from {year.whole.start} to {year.whole.end} already has an end of "
          + "winter, at line {lines[earlier]}",
      }
    }

    year.winter_end = date
  }

  Seasons { years }
}

fn elevation(row: Row, column: Str) -> Elevation { row.number<Metres>(column, -1000, 10_000) }
