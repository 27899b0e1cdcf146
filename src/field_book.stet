// Reads the file of readings, and gives each stake its own.

import ./logbook { Entry, Logbook }
import ./method { Days }
import ./readings { Reading, Snow }
import ./sheet { Mistake, Optional, Row, each_row }
import ./stakes { Stake }
import ./units { Density, Elevation, Metres }

type WholeNumber = Decimal(0)

const reading_columns: [Str] = [
  "stake", "date", "exposed_m", "snow_depth_m", "snow_density_kg_m3", "redrilled",
]

const rejected_column = Optional { name: "rejected", stem: "reject" }

// Returns the stakes from lowest to highest, each with its readings in order of time, whatever the
// order of the rows. `snow_density` is for the readings that don't give one.
pub fn parse_readings(
  text: Str,
  elevations: Map<Text, Elevation>,
  snow_density: Density?,
  redrill_gap: Days,
) -> List<Stake> {
  claim if succeeds {
    every at in 1..result.size { result[at - 1].elevation <= result[at].elevation }
  }

  // Every stake is kept, at its own elevation, even if it was never read.
  claim if succeeds {
    result.size == elevations.size
      and (every stake in result { elevations.get(stake.name) == stake.elevation })
      and (every name, _ in elevations {
        any stake in result { stake.name == name }
      })
  }

  claim before Logbook.readings(_, days) { days == redrill_gap }

  var logs = Map.of(elevations.keys(), name => (name, Logbook()))
  each_row(text, reading_columns, optional: [rejected_column], row => {
    edit log =
      logs.get(row.text("stake")) else fail row.bad_cell("stake", "a name from the stakes file")
    add_row(edit log, row, snow_density)
  })

  check_none_in_doubt(logs)

  var found = elevations.map((name, height) => {
    log = logs.swap_remove(name) else panic("every stake has a log")
    Stake(name, height, log.readings(redrill_gap))
  })

  found.sort_by(stake => (stake.elevation, stake.name[..]))
  found
}

fn add_row(edit log: Logbook, row: Row, snow_density: Density?) {
  is_rejected = row.is_yes("rejected")
  date = row.date("date")
  is_redrilled = row.is_yes("redrilled")
  if is_rejected {
    if is_redrilled { log.add_rejected_redrill(date) }
    return
  }

  // This is a missed visit. Skipping a redrill's row would make the reset look like a gain.
  if not row.has("exposed_m") and not is_redrilled { return }

  exposed = row.number<Metres>("exposed_m", -100, 100)
  snow = parse_snow(row, snow_density)
  entry = Entry {
    reading: Reading { date, exposed, snow, is_redrilled },
    line: row.line(),
    is_mark_empty: not row.has("redrilled"),
    is_density_assumed: snow is not none and not row.has("snow_density_kg_m3"),
  }

  log.add(entry) catch earlier {
    fail row.mistake(
      "stake {row.text("stake")} was already read on {date}, at line {earlier.line}; "
        + "a day can have one reading before a redrill, and one marked redrilled after it"
    )
  }
}

fn parse_snow(row: Row, snow_density: Density?) -> Snow? {
  depth = row.number<Metres>("snow_depth_m", 0, 100)
  if depth == 0 { return none }

  if row.has("snow_density_kg_m3") {
    return Snow { depth, density: row.number<WholeNumber>("snow_density_kg_m3", 10, 1000).units }
  }

  density = snow_density
    else fail row.mistake("there's snow, so fill in snow_density_kg_m3 or give --snow-density")
  Snow { depth, density }
}

// Of all the stakes' readings that are in doubt, the first in the file is reported.
fn check_none_in_doubt(logs: Map<Text, Logbook>) {
  in_doubt = logs.filter_map((name, log) => ("{name}", try log.first_in_doubt()))
  (name, entry) = in_doubt.min_by(((_, each)) => each.line) else return
  fail Mistake {
    line: entry.line,
    message: "stake {name}'s redrill on {entry.reading.date} is on a rejected row, so redrilled "
      + "can't be empty here; put no if this was read before the reset, or yes if after",
  }
}
