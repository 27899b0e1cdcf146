// Reads the file of readings, and gives each stake its own.

import time
import ./logbook { Entry, pass_on_marks, share_densities }
import ./method { Days }
import ./readings { Reading, Snow }
import ./sheet { Mistake, Optional, Row, each_row }
import ./stakes { Stake }
import ./units { Density, Elevation, Metres }

type WholeNumber = Decimal(0)

// All that's kept of one stake's rows.
data Logbook { entries: List<Entry> = [], rejected_redrills: List<time.Date> = [] }

// Where each reading is written, by its stake, its date and whether it's marked redrilled.
type Sources = Map<(Text, time.Date, Bool), Source>
data Source { line: Size, is_mark_empty: Bool }

const reading_columns: [Str] = [
  "stake", "date", "exposed_m", "snow_depth_m", "snow_density_kg_m3", "redrilled",
]

const rejected_column = Optional { name: "rejected", stem: "reject" }

// Returns the stakes from lowest to highest, each with its readings in order of time, whatever the
// order of the rows. `snow_density` is for the readings that don't give one.
pub fn parse_readings(
  text: Str,
  elevations: Map<Text, Elevation>,
  snow_density: Density?,
  redrill_gap: Days,
) -> List<Stake> {
  claim if succeeds {
    every at in 1..result.size { result[at - 1].elevation <= result[at].elevation }
  }

  // Every stake is kept, at its own elevation, even if it was never read.
  claim if succeeds {
    result.size == elevations.size
      and (every stake in result { elevations.get(stake.name) == stake.elevation })
      and (every name, _ in elevations {
        any stake in result { stake.name == name }
      })
  }

  claim before share_densities(entries, days) {
    pass_on_marks returned entries and days == redrill_gap
  }

  var logs = Map.of(elevations.keys(), name => (name, Logbook {}))
  var sources = Sources()
  each_row(text, reading_columns, optional: [rejected_column], row => {
    name = row.text("stake")
    edit log = logs.get(name) else fail row.bad_cell("stake", "a name from the stakes file")
    if row.is_yes("rejected") {
      date = row.date("date")
      if row.is_yes("redrilled") { log.rejected_redrills.push(date) }
      return
    }

    reading = parse_reading(row, snow_density) else return

    key: (Text, time.Date, Bool) = (name, reading.date, reading.is_redrilled)
    if sources.get(key) is some(earlier) {
      fail row.mistake(
        "stake {name} was already read on {reading.date}, at line {earlier.line}; "
          + "a day can have one reading before a redrill, and one marked redrilled after it"
      )
    }

    sources[key] = Source { line: row.line(), is_mark_empty: not row.has("redrilled") }
    is_density_assumed = reading.snow is not none and not row.has("snow_density_kg_m3")
    log.entries.push(Entry { reading, is_density_assumed })
  })

  check_rejected_redrills(logs, sources)

  var found = elevations.map((name, height) => {
    log = logs.swap_remove(name) else panic("every stake has a log")
    entries = pass_on_marks(log.entries, log.rejected_redrills)
    Stake(name, height, share_densities(entries, redrill_gap))
  })

  found.sort_by(stake => (stake.elevation, stake.name[..]))
  found
}

// If a day's only marked rows are rejected, its reading may be the one that was taken in their
// place. So it has to say whether it came before the reset or after.
fn check_rejected_redrills(logs: Map<Text, Logbook>, sources: Sources) {
  var in_doubt = List<(Size, Text, time.Date)>()
  for name, log in logs {
    for date in log.rejected_redrills {
      source = sources.get((name, date, false)) else continue
      if source.is_mark_empty and not sources.has((name, date, true)) {
        in_doubt.push((source.line, name, date))
      }
    }
  }

  (line, name, date) = in_doubt.min() else return
  fail Mistake {
    line,
    message: "stake {name}'s redrill on {date} is on a rejected row, so redrilled can't be empty "
      + "here; put no if this was read before the reset, or yes if after",
  }
}

// Returns none for a missed visit, which is a row with no exposed length.
fn parse_reading(row: Row, snow_density: Density?) -> Reading? {
  date = row.date("date")
  is_redrilled = row.is_yes("redrilled")

  // Skipping a redrill's row would make the reset look like a gain.
  if not row.has("exposed_m") and not is_redrilled { return none }

  exposed = row.number<Metres>("exposed_m", -100, 100)
  Reading { date, exposed, snow: parse_snow(row, snow_density), is_redrilled }
}

fn parse_snow(row: Row, snow_density: Density?) -> Snow? {
  depth = row.number<Metres>("snow_depth_m", 0, 100)
  if depth == 0 { return none }

  if row.has("snow_density_kg_m3") {
    return Snow { depth, density: row.number<WholeNumber>("snow_density_kg_m3", 10, 1000).units }
  }

  density = snow_density
    else fail row.mistake("there's snow, so fill in snow_density_kg_m3 or give --snow-density")
  Snow { depth, density }
}
