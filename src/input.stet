// The files that describe a glacier.

import time
import ./glacier { Band }
import ./method { Days }
import ./readings { Reading, Snow }
import ./seasons { Seasons, Year }
import ./sheet { Mistake, Optional, Row, each_row }
import ./stakes { Period, Stake, is_joined }
import ./units { Area, Density, Elevation, Metres, SquareKilometres }

type WholeNumber = Decimal(0)

// A reading, and whether its snow was given the default density for want of its own.
data Entry { reading: Reading, is_density_assumed: Bool }

// All that's kept of one stake's rows.
data Logbook { entries: List<Entry> = [], rejected_redrills: List<time.Date> = [] }

// Where each reading is written, by its stake, its date and whether it's marked redrilled.
type Sources = Map<(Text, time.Date, Bool), Source>
data Source { line: Size, is_mark_empty: Bool }

const stake_columns: [Str] = ["stake", "elevation_m"]
const band_columns: [Str] = ["bottom_m", "top_m", "area_km2"]
const season_columns: [Str] = ["date", "end_of"]

const reading_columns: [Str] = [
  "stake", "date", "exposed_m", "snow_depth_m", "snow_density_kg_m3", "redrilled",
]

const rejected_column = Optional { name: "rejected", stem: "reject" }

// Returns each stake's elevation, by its name.
pub fn parse_stakes(text: Str) -> Map<Text, Elevation> {
  var found = Map<Text, Elevation>()
  each_row(text, stake_columns, row => {
    name = row.text("stake")
    if name.is_empty() { fail row.bad_cell("stake", "the stake's name") }
    if found.has(name) { fail row.mistake("stake {name} is listed twice") }
    found[name] = elevation(row, "elevation_m")
  })

  found
}

// Returns the stakes from lowest to highest, each with its readings in order of time, whatever the
// order of the rows. `snow_density` is for the readings that don't give one.
pub fn parse_readings(
  text: Str,
  elevations: Map<Text, Elevation>,
  snow_density: Density?,
  redrill_gap: Days,
) -> List<Stake> {
  claim if succeeds {
    every at in 1..result.size { result[at - 1].elevation <= result[at].elevation }
  }

  // Every stake is kept, at its own elevation, even if it was never read.
  claim if succeeds {
    result.size == elevations.size
      and (every stake in result { elevations.get(stake.name) == stake.elevation })
      and (every name, _ in elevations {
        any stake in result { stake.name == name }
      })
  }

  claim before share_densities(entries, days) {
    pass_on_marks returned entries and days == redrill_gap
  }

  var logs = Map.of(elevations.keys(), name => (name, Logbook {}))
  var sources = Sources()
  each_row(text, reading_columns, optional: [rejected_column], row => {
    name = row.text("stake")
    edit log = logs.get(name) else fail row.bad_cell("stake", "a name from the stakes file")
    if row.is_yes("rejected") {
      date = row.date("date")
      if row.is_yes("redrilled") { log.rejected_redrills.push(date) }
      return
    }

    reading = parse_reading(row, snow_density) else return

    key: (Text, time.Date, Bool) = (name, reading.date, reading.is_redrilled)
    if sources.get(key) is some(earlier) {
      fail row.mistake(
        "stake {name} was already read on {reading.date}, at line {earlier.line}; "
          + "a day can have one reading before a redrill, and one marked redrilled after it"
      )
    }

    sources[key] = Source { line: row.line(), is_mark_empty: not row.has("redrilled") }
    is_density_assumed = reading.snow is not none and not row.has("snow_density_kg_m3")
    log.entries.push(Entry { reading, is_density_assumed })
  })

  check_rejected_redrills(logs, sources)

  var found = elevations.map((name, height) => {
    log = logs.swap_remove(name) else panic("every stake has a log")
    entries = pass_on_marks(log.entries, log.rejected_redrills)
    Stake(name, height, share_densities(entries, redrill_gap))
  })

  found.sort_by(stake => (stake.elevation, stake.name[..]))
  found
}

// If a day's only marked rows are rejected, its reading may be the one that was taken in their
// place. So it has to say whether it came before the reset or after.
fn check_rejected_redrills(logs: Map<Text, Logbook>, sources: Sources) {
  var in_doubt = List<(Size, Text, time.Date)>()
  for name, log in logs {
    for date in log.rejected_redrills {
      source = sources.get((name, date, false)) else continue
      if source.is_mark_empty and not sources.has((name, date, true)) {
        in_doubt.push((source.line, name, date))
      }
    }
  }

  (line, name, date) = in_doubt.min() else return
  fail Mistake {
    line,
    message: "stake {name}'s redrill on {date} is on a rejected row, so redrilled can't be empty "
      + "here; put no if this was read before the reset, or yes if after",
  }
}

// A stake was still reset, even if the reading after that is rejected. So the mark passes to its
// next reading, or the reset would look like snowfall or melt.
fn pass_on_marks(take log: List<Entry>, redrills: [time.Date]) -> List<Entry> {
  spec written = (old log).sorted_by(entry => (entry.reading.date, entry.reading.is_redrilled))
  claim if redrills.is_empty() { result == old log }
  claim result.size == (old log).size

  // An ordinary reading is marked just when it's the first since a rejected redrill.
  claim if not redrills.is_empty() { are_marked_for(result, written, redrills) }

  // No step that's measured has a rejected redrill within it.
  claim every date in redrills {
    every at in 1..result.size {
      if result[at - 1].reading.date < date < result[at].reading.date {
        result[at].reading.is_redrilled
      }
    }
  }

  if redrills.is_empty() { return log }

  log.sort_by(entry => (entry.reading.date, entry.reading.is_redrilled))
  var marked = log
  for at, date in redrills {
    invariant are_marked_for(marked, log, redrills[..at])

    next = log.partition_point(entry => is_before_redrill(entry.reading, date))
    if next < log.size and not log[next].reading.is_redrilled {
      marked[next].reading.is_redrilled = true
      marked[next].reading.is_mark_inherited = true
    }
  }

  marked
}

// On the day of a redrill, the ordinary reading is first.
fn is_before_redrill(reading: Reading, date: time.Date) -> Bool {
  reading.date < date or reading.date == date and not reading.is_redrilled
}

// The rows of a redrill are one visit, so a density that's measured on one stands for the other
// too. Otherwise the same snow would be weighed at one density as it fell and at another as it
// melted.
fn share_densities(take log: List<Entry>, redrill_gap: Days) -> List<Reading> {
  // No reading changes, except to take a density from one that it's joined to.
  spec written = (old log).sorted_by(entry => (entry.reading.date, entry.reading.is_redrilled))
  claim result.size == written.size
  claim every at, reading in result {
    is_as_written(reading, written[at])
      and (reading == written[at].reading or has_joined_density(reading, written, at, redrill_gap))
  }

  log.sort_by(entry => (entry.reading.date, entry.reading.is_redrilled))
  prove log == written
  for at in 1..log.size {
    // A borrowed density can be traced to a measured one, so it's safe to pass it on again.
    invariant are_accounted_for(log, written, redrill_gap)

    if is_joined(log[at - 1].reading, log[at].reading, redrill_gap) {
      log[at].borrow_density(log[at - 1])
    }
  }

  for at in reverse 1..log.size {
    invariant are_accounted_for(log, written, redrill_gap)

    if is_joined(log[at - 1].reading, log[at].reading, redrill_gap) {
      log[at - 1].borrow_density(log[at])
    }
  }

  log.map(entry => entry.reading)
}

fn Entry.borrow_density(edit self, other: Entry) {
  if @is_density_assumed
      and not other.is_density_assumed
      and other.reading.snow is some(measured)
      and edit @reading.snow is some(snow) {
    snow.density = measured.density
    @is_density_assumed = false
  }
}

// Returns none for a missed visit, which is a row with no exposed length.
fn parse_reading(row: Row, snow_density: Density?) -> Reading? {
  date = row.date("date")
  is_redrilled = row.is_yes("redrilled")

  // Skipping a redrill's row would make the reset look like a gain.
  if not row.has("exposed_m") and not is_redrilled { return none }

  exposed = row.number<Metres>("exposed_m", -100, 100)
  Reading { date, exposed, snow: parse_snow(row, snow_density), is_redrilled }
}

fn parse_snow(row: Row, snow_density: Density?) -> Snow? {
  depth = row.number<Metres>("snow_depth_m", 0, 100)
  if depth == 0 { return none }

  if row.has("snow_density_kg_m3") {
    return Snow { depth, density: row.number<WholeNumber>("snow_density_kg_m3", 10, 1000).units }
  }

  density = snow_density
    else fail row.mistake("there's snow, so fill in snow_density_kg_m3 or give --snow-density")
  Snow { depth, density }
}

// Returns the bands from lowest to highest.
pub fn parse_bands(text: Str) -> List<Band> {
  // No ground is counted twice, and there's some.
  claim if succeeds {
    every at in 1..result.size { result[at - 1].top <= result[at].bottom }
  }

  claim if succeeds { result.any(band => band.area > 0) }

  var found = List<(Band, Size)>(), total_area: Area = 0
  each_row(text, band_columns, row => {
    invariant total_area == 0 or found.any(((band, _)) => band.area > 0)

    bottom = elevation(row, "bottom_m")
    top = elevation(row, "top_m")
    if top <= bottom { fail row.bad_cell("top_m", "above bottom_m") }

    area = row.number<SquareKilometres>("area_km2", 0, 20_000_000)
    total_area = Area.of(total_area + area)
      else fail row.mistake("the bands cover more than all the ice on Earth; is area_km2 in km²?")
    found.push((Band { bottom, top, area }, row.line()))
  })

  found.sort_by(((band, _)) => band.bottom)
  for at in 1..found.size {
    (lower, lower_line) = found[at - 1]
    (upper, line) = found[at]
    if upper.bottom < lower.top {
      fail Mistake { line, message: "this band overlaps the one at line {lower_line}" }
    }
  }

  if total_area == 0 { fail Mistake { line: none, message: "no band has any area" } }

  found.map(((band, _)) => band)
}

pub fn parse_seasons(text: Str) -> Seasons {
  // There's a year, and no day is left out of them or counted twice.
  claim if succeeds {
    not result.years.is_empty() and every at in 1..result.years.size {
      result.years[at - 1].whole.end == result.years[at].whole.start
    }
  }

  var lines = Map<time.Date, Size>(), summers = List<time.Date>(), winters = List<time.Date>()
  each_row(text, season_columns, row => {
    date = row.date("date")
    match row.text("end_of").lower_ascii() {
      "summer" => summers.push(date)
      "winter" => winters.push(date)
      else => fail row.bad_cell("end_of", "winter or summer")
    }

    if lines.get(date) is some(earlier) {
      fail row.mistake("{date} is already listed, at line {earlier}")
    }

    lines[date] = row.line()
  })

  if summers.size < 2 {
    fail Mistake { line: none, message: "there have to be two ends of summer, to make a year" }
  }

  summers.sort()
  var years = List.filled_by(summers.size - 1, at => Year {
    whole: Period { start: summers[at], end: summers[at + 1] },
    winter_end: none,
  })

  for date in winters {
    edit year = years.first_where(each => each.whole.start < date < each.whole.end) else continue
    if year.winter_end is some(earlier) {
      fail Mistake {
        line: lines[date],
        message: "the year from {year.whole.start} to {year.whole.end} already has an end of "
          + "winter, at line {lines[earlier]}",
      }
    }

    year.winter_end = date
  }

  Seasons { years }
}

fn elevation(row: Row, column: Str) -> Elevation { row.number<Metres>(column, -1000, 10_000) }

// Whether the entries are as written, apart from the marks that rejected redrills pass on.
spec fn are_marked_for(log: [Entry], written: [Entry], redrills: [time.Date]) -> Bool {
  log.size == written.size and every at, entry in written {
    if not entry.reading.is_redrilled and redrills.any(date => is_first_since(written, at, date)) {
      marked = Reading { ..entry.reading, is_redrilled: true, is_mark_inherited: true }
      log[at] == Entry { ..entry, reading: marked }
    } else {
      log[at] == entry
    }
  }
}

// Whether an entry is the first to follow a redrill on this date.
spec fn is_first_since(log: [Entry], at: Int, date: time.Date) -> Bool {
  follows(log[at].reading, date)
    and every earlier in 0..at { not follows(log[earlier].reading, date) }
}

spec fn follows(reading: Reading, redrill: time.Date) -> Bool {
  if reading.is_redrilled { redrill <= reading.date } else { redrill < reading.date }
}

spec fn are_accounted_for(log: [Entry], written: [Entry], redrill_gap: Days) -> Bool {
  log.size == written.size and every at, entry in log {
    is_as_written(entry.reading, written[at])
      and if entry.is_density_assumed {
        entry == written[at]
      } else {
        has_joined_density(entry.reading, written, at, redrill_gap)
      }
  }
}

// Whether a reading is the entry's, apart from a density that was only assumed.
spec fn is_as_written(reading: Reading, entry: Entry) -> Bool {
  reading.date == entry.reading.date
    and reading.is_redrilled == entry.reading.is_redrilled
    and reading.is_mark_inherited == entry.reading.is_mark_inherited
    and reading.exposed == entry.reading.exposed
    and reading.firn == entry.reading.firn
    and reading.ends_summer == entry.reading.ends_summer
    and reading.snow?.depth == entry.reading.snow?.depth
    and (entry.is_density_assumed or reading.snow == entry.reading.snow)
}

// Whether a reading's density was measured at `at`, or with only joined redrills in between.
spec fn has_joined_density(reading: Reading, written: [Entry], at: Int, redrill_gap: Days) -> Bool {
  any source in 0..written.size {
    not written[source].is_density_assumed
      and written[source].reading.snow?.density == reading.snow?.density
      and every step in 1..written.size {
        if source < step <= at or at < step <= source {
          is_joined(written[step - 1].reading, written[step].reading, redrill_gap)
        }
      }
  }
}
