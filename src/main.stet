import cli
import io
import system
import time
import ./field_book
import ./glacier { Band }
import ./input
import ./method { Days, Method }
import ./record { Record }
import ./report
import ./seasons { Seasons, with_firn }
import ./sheet { Mistake }
import ./stakes { Period, Stake }
import ./survey { Survey, choose_period }
import ./units { Density, Depth }

// Turns glacier stake readings into water gained or lost, by elevation band and in all.
data Options {
  stakes: cli.File,  // stake,elevation_m
  // stake,date,exposed_m,snow_depth_m,snow_density_kg_m3,redrilled[,rejected]
  readings: cli.File,
  bands: cli.File,               // bottom_m,top_m,area_km2
  seasons: cli.File?,            // date,end_of; without --from or --to, print each year
  from: time.Date?,              // the period's start, if not the first reading
  to: time.Date?,                // the period's end, if not the last reading
  snow_density: Density?,        // for readings that give none
  ice_density: Density = 900,    // for all that's under the snow, apart from layers of firn
  slack: Days = 3,               // how far a reading can be from the period's start or end
  redrill_gap: Days = 3,         // the most days from a reading to the marked one after it
  max_ice_rise: Depth = 0.5,     // leave out a stake whose ice rises more between two visits
  max_ice_drop: Depth = 15,      // leave out a stake whose ice drops more between two visits
  max_snow_change: Depth = 0.5,  // leave out a stake whose snow differs more across a redrill
  csv: Bool,                     // print the bands and the total, or the years, as CSV
}

Options is cli.Cli {
  stakes as "--stakes CSV",
  readings as "--readings CSV",
  bands as "--bands CSV",
  seasons as "--seasons CSV",
  from as "--from DATE",
  to as "--to DATE",
  snow_density as "--snow-density KG_M3",
  ice_density as "--ice-density KG_M3",
  slack as "--slack DAYS",
  redrill_gap as "--redrill-gap DAYS",
  max_ice_rise as "--max-ice-rise METRES",
  max_ice_drop as "--max-ice-drop METRES",
  max_snow_change as "--max-snow-change METRES"
}

table Cause   | exit_code: u8 {
  bad_data    | 1
  unreadable  | 2
  output_lost | 3
}

type Failure { cause: Cause, message: Text }

fn load<T: Owned>(file: cli.File, parse: fn(Str) -> T fails Mistake) -> T {
  text = io.read_text(file.path()) catch e {
    fail Failure { cause: :unreadable, message: "{file.text()}: {e.reason}" }
  }

  parse(text) catch mistake {
    place = if mistake.line is some(line) { "{file.text()}: line {line}" } else { file.text() }
    fail Failure { cause: :bad_data, message: "{place}: {mistake.message}" }
  }
}

fn run(options: Options) {
  claim before field_book.parse_readings(_, heights, snow_density, redrill_gap) {
    input.parse_stakes returned heights
      and snow_density == options.snow_density
      and redrill_gap == options.redrill_gap
  }

  claim before with_firn(as_read, seasons, method) {
    field_book.parse_readings returned as_read
      and (seasons is none) == (options.seasons is none)
      and (if seasons is some(listed) { input.parse_seasons returned listed })
      and method.ice_density == options.ice_density
      and method.slack == options.slack
      and method.redrill_gap == options.redrill_gap
      and method.max_ice_rise == options.max_ice_rise
      and method.max_ice_drop == options.max_ice_drop
      and method.max_snow_change == options.max_snow_change
      and method.allows_new_surface == (seasons is none)
      and glacier.extent_of returned method.extent
  }

  claim before glacier.extent_of(bands) { input.parse_bands returned bands }

  // One period and the record of all the years are worked out from the same things.
  claim before period_output(all, period, method, bands, is_csv, shows_firn) {
    with_firn(_, _, method) returned all
      and choose_period(all, options.from, options.to) returned period
      and input.parse_bands returned bands
      and is_csv == options.csv
      and shows_firn == (options.seasons is not none)
  }

  claim before record_output(all, seasons, method, bands, _) {
    with_firn(_, seasons, method) returned all and input.parse_bands returned bands
  }

  // No period is worked out if it ends over 400 days after the last end of summer that's listed.
  claim before Survey.new(_, period, _) {
    every input.parse_seasons(_) returned seasons {
      seasons.years.any(year => period.end.day_number() - year.whole.end.day_number() <= 400)
    }
  }

  elevations = load(options.stakes, text => input.parse_stakes(text))
  as_read = load(options.readings, text => {
    field_book.parse_readings(text, elevations, options.snow_density, options.redrill_gap)
  })

  bands = load(options.bands, text => input.parse_bands(text))
  seasons = options.seasons.map(file => load(file, text => input.parse_seasons(text)))

  method = Method {
    ice_density: options.ice_density,
    slack: options.slack,
    redrill_gap: options.redrill_gap,
    max_ice_rise: options.max_ice_rise,
    max_ice_drop: options.max_ice_drop,
    max_snow_change: options.max_snow_change,
    allows_new_surface: seasons is none,  // With them, each end of summer makes the new surface.
    extent: glacier.extent_of(bands),
  }

  all = with_firn(as_read, seasons, method)
  output = if seasons is some(listed) and options.from is none and options.to is none {
    record_output(all, listed, method, bands, options.csv)
  } else {
    period = checked_period(all, seasons, options.from, options.to, options.readings)
    period_output(all, period, method, bands, options.csv, shows_firn: seasons is not none)
  }

  io.write_stdout(output) catch e {
    fail Failure { cause: :output_lost, message: "the output is incomplete: {e.reason}" }
  }
}

fn checked_period(
  all: [Stake],
  seasons: Seasons?,
  from: time.Date?,
  to: time.Date?,
  readings: cli.File,
) -> Period {
  period = choose_period(all, from, to) catch e {
    message: Text = match e {
      :no_readings => "{readings.text()}: there are no readings"
      :empty(start, end) => "the period from {start} to {end} has to end after it starts"
    }

    fail Failure { cause: :bad_data, message }
  }

  if seasons is some(listed) {
    listed.check_up_to_date(period) catch e { fail Failure { cause: :bad_data, message: "{e}" } }
  }

  period
}

fn period_output(
  all: [Stake],
  period: Period,
  method: Method,
  bands: [Band],
  is_csv: Bool,
  shows_firn: Bool,
) -> Text {
  // These are the calls that survey.estimate_rests_on_usable_stakes is about.
  claim before Survey.new(surveyed, dates, used) {
    surveyed == all and dates == period and used == method
  }

  claim before Survey.points(measured) { Survey.new returned measured }
  claim before glacier.estimate(points, estimated) {
    Survey.points returned points and estimated == bands
  }

  measured = Survey(all, period, method)
  if measured.usable.is_empty() {
    warn(report.left_out_lines(measured))
    fail Failure {
      cause: :bad_data,
      message: "no stake is usable from {period.start} to {period.end}; see --from, --to and --slack",
    }
  }

  whole = glacier.estimate(measured.points(), bands)
  if is_csv {
    warn(report.left_out_lines(measured))
    report.as_csv(measured, whole)
  } else {
    report.as_text(measured, whole, shows_firn)
  }
}

fn record_output(
  all: [Stake],
  seasons: Seasons,
  method: Method,
  bands: [Band],
  is_csv: Bool,
) -> Text {
  claim before Record.new(surveyed, listed, used, estimated) {
    surveyed == all and listed == seasons.years and used == method and estimated == bands
  }

  found = Record(all, seasons.years, method, bands)
  if found.rows.all(row => row.figures.annual is none) {
    warn(report.omission_lines(found))
    fail Failure {
      cause: :bad_data,
      message: "no stake is usable for a whole year from {found.period.start} "
        + "to {found.period.end}; see --seasons and --slack",
    }
  }

  if is_csv {
    warn(report.omission_lines(found))
    report.record_as_csv(found)
  } else {
    report.record_as_text(found)
  }
}

fn warn(lines: Str) {
  for line in lines.lines() { io.print_error(line) }
}

fn main() -> u8 {
  options = cli.read<Options>("mass-balance", reject_repeats: true) catch e { return cli.report(e) }
  run(options) catch failure {
    return io.report(
      failure.cause.exit_code,
      "mass-balance: {system.unquoted_line(failure.message)}",
    )
  }

  0
}
