// Makes up a glacier whose true gains and losses are known, writes the field book that its visitors
// would have kept, and expects the command to find the truth from that. The model tracks the mass
// itself, adds up the glacier in thin slices, and calls none of the program's code but main.
import csv
import time
import server/scenarios
import ./harness { Files, header_with_rejected }

// Elevations are counted in slices of 10 m. With so few, stakes and bands' edges often coincide.
type Level = Int where 0 <= it <= 12
type Centimetres = Int where 0 <= it <= 300
type SnowDensity = Int where 100 <= it <= 600
type IceDensity = Int where 830 <= it <= 917
type BandHeight = Int where 1 <= it <= 5
type Hectares = Int where 1 <= it <= 500
type Days = Int where 0 <= it <= 6
type Slack = Int where 0 <= it <= 6 or 28 <= it <= 40  // A wide one reaches the next month's visit.
type DropLimit = Int where 0 <= it <= 1500
type Offset = Int where -4 <= it <= 4

// Visits are planned for every 30th day. Nothing melts or falls while a redrill is under way.
data Month {
  ice_melt: Centimetres,
  snow: Centimetres,  // what lies there at the month's end
  density: SnowDensity,
  visit: Visit,
  mishap: Mishap,
  days_late: Offset,
}

type Visit = missed | seen | redrilled(Centimetres)

type Mishap =
  | refrozen(Centimetres)        // the ice really rises
  | lost(Centimetres)            // the stake is gone, and a new one is planted
  | unmarked_reset(Centimetres)  // by enough to be noticed, since nothing could find a smaller one
  | mistyped(Centimetres)        // one length is written over 15 m too long
  | slow_redrill(Days)
  | second_visit(Days)  // a little more has melted by then
  | no_density
  | one_density(is_before: Bool, wait: Days)         // only one row of a redrill has it
  | other_snow(is_deeper: Bool, past_limit: Offset)  // at the stake's new place
  | new_surface                                      // a redrill's marked row has no snow
  | rejected_visit(Scrawl)
  | measured_twice(Scrawl)  // each of the visit's rows has a rejected twin
  | rejected_redrill(Centimetres, Scrawl, Sequel)

// When a stake is next read, after its redrill's row was rejected.
type Sequel = next_visit | marked(Days) | unmarked(Days)

// A rejected row's length, depth and density.
table Scrawl | cells: Str {
  plausible  | "1.5,0.5,400"
  too_deep   | "1.5,85,400"
  no_density | "1.5,0.5,"
  words      | "leaning,?,\"ice, 4000\""
  empty      | ",,"
}

// With every mishap at every stake, hardly one would be usable. So they're only in one month each.
type MonthNumber = Int where 0 <= it <= 6
data Site { slice: Level, months: [Month; 5], unlucky_month: MonthNumber, is_punctual: Bool }
data Strip { height: BandHeight, area: Hectares }

// One stake may be listed about 500 m outside the bands, in place of its site's elevation.
type Name = Int where 0 <= it <= 7
data Stray { name: Name, is_above: Bool, slices_further: Offset }

// What's none is left off the command line.
data Options {
  from: Start,
  to: End,
  slack: Slack?,
  redrill_gap: Days?,
  ice_density: IceDensity?,
  max_ice_rise: Centimetres?,
  max_ice_drop: DropLimit?,
  max_snow_change: Centimetres?,
  snow_density: SnowDensity?,
}

table Start     | day: Int? {
  first_month   | 0
  second_month  | 30
  first_reading | none
}

table End      | day: Int? {
  last_month   | 120
  month_before | 90
  last_reading | none
}

// A row of the field book, and the truth behind it. Lengths are in centimetres.
data Entry {
  day: Int,
  ice: Int,
  snow: Int,
  density: Int,
  stake_top: Int,
  is_marked: Bool,
  follows_rejected: Bool = false,  // the mark is on a rejected row, and not on this one
}

// A stake that was usable, and the water that it really gained.
data Truth { name: Int, slice: Int, used: List<Entry>, snow: F64, ice: F64 }

type Unusable { reason: Text }

fn metres(centimetres: Int) -> Text { (F64(centimetres) / 100.0).to_fixed(2) }

fn date(day: Int) -> time.Date {
  time.Date { year: 2024, month: 1, day: 15 }.plus_days(day) else panic("that's in 2024")
}

fn Options.flags(self) -> Text {
  var flags = ""
  if @from.day is some(day) { flags.add(" --from {date(day)}") }
  if @to.day is some(day) { flags.add(" --to {date(day)}") }
  if @slack is some(days) { flags.add(" --slack {days}") }
  if @redrill_gap is some(days) { flags.add(" --redrill-gap {days}") }
  if @ice_density is some(density) { flags.add(" --ice-density {density}") }
  if @max_ice_rise is some(rise) { flags.add(" --max-ice-rise {metres(rise)}") }
  if @max_ice_drop is some(drop) { flags.add(" --max-ice-drop {metres(drop)}") }
  if @max_snow_change is some(change) { flags.add(" --max-snow-change {metres(change)}") }
  if @snow_density is some(density) { flags.add(" --snow-density {density}") }
  flags
}

fn Scrawl.row(self, name: Int, day: Int, is_marked: Bool) -> Text {
  "{name},{date(day)},{@cells},{is_marked},yes"
}

// Adds a site's rows to the field book, and returns them in the order that they were taken.
fn visit_site(name: Int, site: Site, options: Options, edit book: List<Text>) -> List<Entry> {
  var ice = 0, stake_top = 100, entries = List<Entry>(), is_reset_unread = false
  for at, month in site.months {
    mishap: Mishap? = if at == site.unlucky_month { month.mishap } else { none }
    ice += if mishap is some(:refrozen(rise)) { rise } else { -month.ice_melt }

    var day = 30 * at + if site.is_punctual { 0 } else { month.days_late }
    visit: Visit = if mishap is some(:rejected_redrill(exposed, _, _)) {
      :redrilled(exposed)
    } else {
      month.visit
    }

    if visit is :missed {
      if at % 2 == 0 { book.push("{name},{date(day)},,,,,") }
      continue
    }

    if mishap is some(:rejected_visit(scrawl)) {
      book.push(scrawl.row(name, day, is_marked: false))
      continue
    }

    assumed = if mishap is some(:no_density) { options.snow_density } else { none }
    density = assumed else month.density
    snow = month.snow

    match mishap {
      some(:lost(exposed)) => stake_top = ice + snow + exposed
      some(:unmarked_reset(extra)) => if entries.last() is some(last) {
        stake_top -= last.ice - ice + (options.max_ice_rise else 50) + 1 + extra
      }
      else => {}
    }

    var row_without_density: Size? = none
    first_row = entries.size
    entries.push(Entry { day, ice, snow, density, stake_top, is_marked: mishap is some(:lost(_)) })
    if is_reset_unread {
      entries[first_row].is_marked = true
      entries[first_row].follows_rejected = true
      is_reset_unread = false
    }

    if mishap is some(:mistyped(extra)) { entries[first_row].stake_top += 1501 + extra }
    if mishap is some(:second_visit(wait)) {
      day += wait + 1
      ice -= 5
      entries.push(Entry { day, ice, snow, density, stake_top, is_marked: false })
    }

    if visit is :redrilled(exposed) and mishap is not some(:lost(_)) {
      if mishap is some(:slow_redrill(wait)) { day += wait }
      if mishap is some(:one_density(is_before, wait)) and options.snow_density is not none {
        day += min(wait, options.redrill_gap else 3)
        row_without_density = if is_before { 1 } else { 0 }
      }

      new_snow = match mishap {
        some(:other_snow(is_deeper, past_limit)) => {
          change = (options.max_snow_change else 50) + past_limit
          max(if is_deeper { snow + change } else { snow - change }, 0)
        }
        some(:new_surface) => 0
        else => snow
      }

      stake_top = ice + new_snow + exposed
      after = Entry { day, ice, snow: new_snow, density, stake_top, is_marked: true }
      if mishap is some(:rejected_redrill(_, scrawl, sequel)) {
        book.push(scrawl.row(name, day, is_marked: true))
        match sequel {
          :next_visit => is_reset_unread = true
          :marked(wait) => entries.push(Entry { ..after, day: day + wait })
          :unmarked(wait) =>
            entries.push(Entry { ..after, day: day + wait + 1, follows_rejected: true })
        }
      } else {
        entries.push(after)
      }
    }

    // A reading has to say that it came first, if its day's only marked row is rejected.
    says_no = mishap is some(:rejected_redrill(_, _, sequel)) and sequel is not :marked(0)
    for row, entry in entries[first_row..] {
      no = if says_no and row == 0 { "no" } else { "" }
      cells: List<Text> = [
        "{name}",
        "{date(entry.day)}",
        metres(entry.stake_top - entry.ice - entry.snow),
        metres(entry.snow),
        if assumed is none and row_without_density != row { "{density}" } else { "" },
        if entry.is_marked and not entry.follows_rejected { "yes" } else { no },
        if at % 2 == 0 { "no" } else { "" },
      ]
      book.push(cells.join(","))
      if mishap is some(:measured_twice(scrawl)) {
        book.push(scrawl.row(name, entry.day, entry.is_marked))
      }
    }
  }

  entries
}

// Looks outward from a day, at the earlier side first.
fn entry_near(entries: [Entry], day: Int, slack: Int) -> Size {
  for gap in 0..=slack {
    for tried in [day - gap, day + gap] {
      if entries.find_where(entry => entry.day == tried) is some(at) { return at }
    }
  }

  fail Unusable { reason: "it wasn't read on or near {date(day)}" }
}

fn truth_at(
  name: Int,
  slice: Int,
  entries: [Entry],
  start: Int,
  end: Int,
  options: Options,
) -> Truth {
  slack = options.slack else 3
  first = entry_near(entries, start, slack)
  last = entry_near(entries, end, slack)

  var is_measured = false, never_fell = 0
  for at in first..last {
    (before, after) = (entries[at], entries[at + 1])
    if after.is_marked {
      if after.day - before.day <= (options.redrill_gap else 3) {
        if after.snow > 0 and (after.snow - before.snow).abs() > (options.max_snow_change else 50) {
          fail Unusable {
            reason: "its snow changed from {metres(before.snow)}0 m to {metres(after.snow)}0 m "
              + "at its redrill on {date(after.day)}",
          }
        }

        never_fell += after.snow * after.density - before.snow * before.density
        continue
      }

      if after.follows_rejected {
        fail Unusable {
          reason: "it was redrilled between {date(before.day)} and {date(after.day)}, "
            + "and the marked row is rejected",
        }
      }

      fail Unusable { reason: "it wasn't read just before its redrill on {date(after.day)}" }
    }

    is_measured = true
    rise = (after.ice - before.ice) + (before.stake_top - after.stake_top)
    if rise > (options.max_ice_rise else 50) {
      fail Unusable {
        reason: "its ice rose {metres(rise)}0 m from {date(before.day)} to {date(after.day)}, "
          + "which suggests an unmarked redrill",
      }
    }

    if -rise > (options.max_ice_drop else 1500) {
      fail Unusable {
        reason: "its ice dropped {metres(-rise)}0 m from {date(before.day)} to {date(after.day)}, "
          + "which suggests a mistyped length",
      }
    }
  }

  if not is_measured {
    fail Unusable { reason: "it has no two visits to compare in this period" }
  }

  (before, after) = (entries[first], entries[last])
  snow = F64(after.snow * after.density - before.snow * before.density - never_fell) / 100_000.0
  ice = F64((after.ice - before.ice) * (options.ice_density else 900)) / 100_000.0
  Truth { name, slice, used: entries[first..last + 1], snow, ice }
}

fn gain_at_stakes(truths: [Truth], slice: Int) -> F64 {
  here = truths.filter(truth => truth.slice == slice)
  here.sum(truth => truth.snow + truth.ice) / F64(here.size)
}

// The gain in the slice that starts at `slice`, and whether it lacks a stake on one side.
fn gain_in_slice(truths: [Truth], slice: Int) -> (F64, Bool) {
  levels = truths.map(truth => truth.slice)
  below = levels.filter(level => level <= slice).max()
  above = levels.filter(level => level > slice).min()
  if below is some(low) and above is some(high) {
    share = (F64(slice - low) + 0.5) / F64(high - low)
    return (
      gain_at_stakes(truths, low) * (1.0 - share) + gain_at_stakes(truths, high) * share,
      false,
    )
  }

  nearest = below else above else panic("there's a stake")
  (gain_at_stakes(truths, nearest), true)
}

fn flag_of(truths: [Truth], bottom: Int, top: Int) -> Text {
  slices = List.filled_by(top - bottom, up => bottom + up)
  below = slices.count(slice => truths.all(truth => truth.slice > slice))
  above = slices.count(slice => truths.all(truth => truth.slice <= slice))

  var sides = List<Text>()
  if below > 0 { sides.push("below") }
  if above > 0 { sides.push("above") }
  if 0 < max(below, above) < slices.size { "partly {sides.join(" and ")}" } else { sides.join("") }
}

data Printed {
  from: time.Date,
  to: time.Date,
  area_km2: F64,
  balance_m_we: F64,
  water_m3: Int,
  extrapolated_km2: F64,
  flag: Text,
}

Printed is csv.Csv

// The program rounds to a millionth four times on the way to the total, by at most a half each
// time.
fn is_close(printed: F64, exact: F64) -> Bool { (printed - exact).abs() < 0.000_002_1 }

fn check_rows(rows: [Printed], truths: [Truth], strips: [Strip], edges: [Int]) {
  expect rows.size == strips.size + 1

  var water = 0.0, area = 0.0, extrapolated = 0.0
  for at, strip in strips {
    slices = List.filled_by(strip.height, up => gain_in_slice(truths, edges[at] + up))
    gain = slices.sum(slice => slice.0) / F64(strip.height)
    outside = slices.count(slice => slice.1)
    expect is_close(rows[at].balance_m_we, gain)
    expect rows[at].flag == flag_of(truths, edges[at], edges[at + 1])

    square_kilometres = F64(strip.area) / 100.0
    expect is_close(rows[at].area_km2, square_kilometres)
    expect (F64(rows[at].water_m3) - rows[at].balance_m_we * square_kilometres * 1e6).abs() < 0.501

    water += gain * square_kilometres
    area += square_kilometres
    extrapolated += square_kilometres * F64(outside) / F64(strip.height)
  }

  expect is_close(rows[strips.size].balance_m_we, water / area)
  expect is_close(rows[strips.size].extrapolated_km2, extrapolated)
  expect is_close(rows[strips.size].area_km2, area)
  expect rows[strips.size].water_m3 == rows[..strips.size].sum(row => row.water_m3)
}

// The report shows three places.
fn shows(word: Str, exact: F64) -> Bool {
  word.to_float() is some(shown) and (shown - exact).abs() < 0.000_500_1
}

// The report's stakes have to match the truth, and its bands and total the CSV's checked rows.
fn check_report(report: Str, truths: [Truth], left_out: Str, rows: [Printed]) {
  [_, stake_part, band_part, summary] =
    report.split_text("\n\n").list() else panic("it has four parts")
  stake_lines = stake_part.lines()[1..]
  expect stake_lines[truths.size..] == left_out.lines()
  for at, truth in truths {
    words = stake_lines[at].words().list()
    redrills = truth.used[1..].count(entry => entry.is_marked)
    dates = "{date(truth.used[0].day)} {date(truth.used[truth.used.size - 1].day)}"
    expect words[..5].join(" ") == "{truth.name} {truth.slice * 10} {dates} {redrills}"
    expect shows(words[5], truth.snow) and shows(words[6], truth.ice)
    expect shows(words[7], truth.snow + truth.ice)
  }

  band_lines = band_part.lines()[1..]
  expect band_lines.size == rows.size - 1
  for at, line in band_lines {
    words = line.words().list()
    expect shows(words[3], rows[at].area_km2) and shows(words[4], rows[at].balance_m_we)
    expect words[5].replace(",", "") == "{rows[at].water_m3}"
    expect shows(words[6], rows[at].extrapolated_km2) and words[7..].join(" ") == rows[at].flag
  }

  total = rows[rows.size - 1]
  direction = if total.water_m3 < 0 { "lost" } else { "gained" }
  expect shows(summary.words().list()[1], total.balance_m_we)
  expect summary.contains(" {total.water_m3.abs().with_commas()} m³ of water {direction}.")
  expect shows(summary.lines()[1].words().list()[1], total.extrapolated_km2)
  expect summary.ends_with(" {truths[0].slice * 10} to {truths[truths.size - 1].slice * 10} m.\n")
}

test "the command recovers a made-up glacier's true balance" (
  sites: [Site; 8],
  strips: [Strip; 4],
  stray: Stray?,
  options: Options,
  is_newest_first: Bool,
) with scenarios {
  var bands = List<Text>(), edges: List<Int> = [0]
  for at, strip in strips {
    edges.push(edges[at] + strip.height)
    bands.push("{edges[at] * 10},{edges[at + 1] * 10},{F64(strip.area) / 100.0}")
  }

  var slices = sites.map(site => Int(site.slice)), too_far: Name? = none
  if stray is some(moved) {
    outside = 50 + moved.slices_further
    slices[moved.name] = if moved.is_above { edges[strips.size] + outside } else { -outside }
    if moved.slices_further > 0 { too_far = moved.name }
  }

  var stakes = List<Text>(), book = List<Text>(), logs = List<List<Entry>>()
  for name, site in sites {
    stakes.push("{name},{slices[name] * 10}")
    logs.push(visit_site(name, site, options, edit book))
  }

  if is_newest_first { book.reverse() }
  files = Files { stakes, reading_header: header_with_rejected, readings: book, bands }
  outcome = files.run("{options.flags()} --csv")

  days = logs.flat_map(log => log.map(entry => entry.day))
  start = options.from.day else days.min() else 0
  end = options.to.day else days.max() else 0
  if days.is_empty() or start >= end {
    expect outcome.exit_code == 1 and outcome.stdout == ""
    return
  }

  var truths = List<Truth>(), left_out = ""
  for name in List.filled_by(sites.size, at => at).sorted_by(at => slices[at]) {
    if too_far == name {
      left_out.add("Stake {name} is left out: its elevation, {slices[name] * 10} m, ")
      left_out.add("is more than 500 m outside the bands.\n")
      continue
    }

    truths.push(truth_at(name, slices[name], logs[name], start, end, options) catch e {
      left_out.add("Stake {name} is left out: {e.reason}.\n")
      continue
    })
  }

  if truths.is_empty() {
    expect outcome.exit_code == 1 and outcome.stdout == ""
    expect outcome.stderr.starts_with(left_out + "mass-balance: no stake is usable")
    return
  }

  expect outcome.exit_code == 0 and outcome.stderr == left_out
  rows = csv.decode<Printed>(outcome.stdout, ',')
  expect rows.all(row => row.from == date(start) and row.to == date(end))
  check_rows(rows, truths, strips, edges)

  report = files.run(options.flags())
  expect report.exit_code == 0 and report.stderr == ""
  check_report(report.stdout, truths, left_out, rows)
}
