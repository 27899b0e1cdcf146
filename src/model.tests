// Makes up a glacier whose true gains and losses are known, writes the field book that its visitors
// would have kept, and expects the command to find the truth from that. The model tracks the mass
// itself, adds up the glacier in thin slices, and calls none of the program's code but main.
import csv
import time
import server/scenarios
import ./harness { Files, header_with_rejected }

// Elevations are counted in slices of 10 m. With so few, stakes and bands' edges often coincide.
type Level = Int where 0 <= it <= 12
type Centimetres = Int where 0 <= it <= 300
type SnowDensity = Int where 100 <= it <= 600
type IceDensity = Int where 830 <= it <= 917
type BandHeight = Int where 1 <= it <= 5
type Hectares = Int where 1 <= it <= 500
type Days = Int where 0 <= it <= 6
type Slack = Int where 0 <= it <= 6 or 28 <= it <= 40  // A wide one reaches the next month's visit.
type DropLimit = Int where 0 <= it <= 1500
type Offset = Int where -4 <= it <= 4

// Visits are planned for every 30th day. Nothing melts or falls while a redrill is under way.
data Month {
  ice_melt: Centimetres,
  snow: Centimetres,  // what lies there at the month's end
  density: SnowDensity,
  visit: Visit,
  mishap: Mishap,
  days_late: Offset,
}

type Visit = missed | seen | redrilled(Centimetres)

type Mishap =
  | refrozen(Centimetres)        // the ice really rises
  | lost(Centimetres)            // the stake is gone, and a new one is planted
  | unmarked_reset(Centimetres)  // by enough to be noticed, since nothing could find a smaller one
  | mistyped(Centimetres)        // one length is written over 15 m too long
  | slow_redrill(Days)
  | second_visit(Days)  // a little more has melted by then
  | no_density
  | one_density(is_before: Bool, wait: Days)         // only one row of a redrill has it
  | other_snow(is_deeper: Bool, past_limit: Offset)  // at the stake's new place
  | new_surface                                      // a redrill's marked row has no snow
  | rejected_visit(Scrawl)
  | measured_twice(Scrawl)  // each of the visit's rows has a rejected twin
  | rejected_redrill(Centimetres, Scrawl, Sequel)

// When a stake is next read, after its redrill's row was rejected.
type Sequel = next_visit | marked(Days) | unmarked(Days)

// A rejected row's length, depth and density.
table Scrawl | cells: Str {
  plausible  | "1.5,0.5,400"
  too_deep   | "1.5,85,400"
  no_density | "1.5,0.5,"
  words      | "leaning,?,\"ice, 4000\""
  empty      | ",,"
}

// With every mishap at every stake, hardly one would be usable. So they're only in one month each.
type MonthNumber = Int where 0 <= it <= 6
data Site { slice: Level, months: [Month; 5], unlucky_month: MonthNumber, is_punctual: Bool }
data Strip { height: BandHeight, area: Hectares }

// One stake may be listed about 500 m outside the bands, in place of its site's elevation.
type Name = Int where 0 <= it <= 7
data Stray { name: Name, is_above: Bool, slices_further: Offset }

// What's none is left off the command line.
data Options {
  from: Start,
  to: End,
  slack: Slack?,
  redrill_gap: Days?,
  ice_density: IceDensity?,
  max_ice_rise: Centimetres?,
  max_ice_drop: DropLimit?,
  max_snow_change: Centimetres?,
  snow_density: SnowDensity?,
}

table Start     | day: Int? {
  first_month   | 0
  second_month  | 30
  first_reading | none
}

table End      | day: Int? {
  last_month   | 120
  month_before | 90
  last_reading | none
}

// A site as it really is. Lengths are in centimetres, and heights are from where the ice began.
data Ground {
  day: Int = 0,
  ice: Int = 0,
  snow: Int = 0,
  density: Int = 0,
  stake_top: Int = 100,
  ice_last_seen: Int? = none,
}

// A reading, and the truth behind it.
data Entry {
  day: Int,
  ice: Int,
  snow: Int,
  density: Int,
  stake_top: Int,
  is_marked: Bool,
  follows_rejected: Bool = false,  // the mark is on a rejected row, and not on this one
}

// How a reading is written in the field book. A rejected row has a scrawl for its measurements.
data Row {
  entry: Entry,
  scrawl: Scrawl? = none,
  has_density: Bool = true,
  says_not_redrilled: Bool = false,
}

// A stake that was usable, and the water that it really gained.
data Truth { name: Int, slice: Int, used: List<Entry>, snow: F64, ice: F64 }

type Unusable { reason: Text }

fn metres(centimetres: Int) -> Text { (F64(centimetres) / 100.0).to_fixed(2) }

fn date(day: Int) -> time.Date {
  time.Date { year: 2024, month: 1, day: 15 }.plus_days(day) else panic("that's in 2024")
}

fn Options.flags(self) -> Text {
  var flags = ""
  if @from.day is some(day) { flags.add(" --from {date(day)}") }
  if @to.day is some(day) { flags.add(" --to {date(day)}") }
  if @slack is some(days) { flags.add(" --slack {days}") }
  if @redrill_gap is some(days) { flags.add(" --redrill-gap {days}") }
  if @ice_density is some(density) { flags.add(" --ice-density {density}") }
  if @max_ice_rise is some(rise) { flags.add(" --max-ice-rise {metres(rise)}") }
  if @max_ice_drop is some(drop) { flags.add(" --max-ice-drop {metres(drop)}") }
  if @max_snow_change is some(change) { flags.add(" --max-snow-change {metres(change)}") }
  if @snow_density is some(density) { flags.add(" --snow-density {density}") }
  flags
}

// A density can only be left out if the option gives one.
fn Site.mishap_in(self, month: Size, options: Options) -> Mishap? {
  if month != @unlucky_month { return none }

  mishap = @months[month].mishap
  if mishap is :no_density | :one_density(_, _) and options.snow_density is none { return none }
  mishap
}

fn Ground.pass_month(edit self, day: Int, month: Month, mishap: Mishap?, options: Options) {
  @day = day
  @ice += if mishap is some(:refrozen(rise)) { rise } else { -month.ice_melt }
  @snow = month.snow

  // Where no density is written, the option's is the true one.
  assumed = if mishap is some(:no_density) { options.snow_density } else { none }
  @density = assumed else month.density
}

fn Ground.measure(edit self, is_marked: Bool = false) -> Entry {
  @ice_last_seen = @ice
  Entry { day: @day, ice: @ice, snow: @snow, density: @density, stake_top: @stake_top, is_marked }
}

fn Ground.redrill(edit self, exposed: Int) -> Entry {
  @stake_top = @ice + @snow + exposed
  @measure(is_marked: true)
}

// Reads the stake. If a redrill is planned, it follows after `wait` days.
fn Ground.follow(edit self, plan: Visit, wait: Int = 0, extra_snow: Int = 0) -> List<Entry> {
  before = @measure()
  :redrilled(exposed) = plan else return [before]

  @day += wait
  @snow = max(@snow + extra_snow, 0)
  [before, @redrill(exposed)]
}

// Does what the visitors did, and returns what they'd have measured if they made no slip.
fn Ground.visit(edit self, plan: Visit, mishap: Mishap?, options: Options) -> List<Entry> {
  if plan is :missed and mishap is not some(:rejected_redrill(_, _, _)) { return [] }

  trouble = mishap else return @follow(plan)
  match trouble {
    :refrozen(_) | :mistyped(_) | :no_density | :measured_twice(_) => @follow(plan)
    :lost(exposed) => [@redrill(exposed)]
    :unmarked_reset(extra) => {
      if @ice_last_seen is some(ice) {
        @stake_top -= ice - @ice + (options.max_ice_rise else 50) + 1 + extra
      }

      @follow(plan)
    }
    :slow_redrill(wait) => @follow(plan, wait)
    :second_visit(wait) => {
      first = @measure()
      @day += wait + 1
      @ice -= 5
      [first] + @follow(plan)
    }
    :one_density(_, wait) => @follow(plan, wait: min(wait, options.redrill_gap else 3))
    :other_snow(is_deeper, past_limit) => {
      change = (options.max_snow_change else 50) + past_limit
      @follow(plan, extra_snow: if is_deeper { change } else { -change })
    }
    :new_surface => @follow(plan, extra_snow: -@snow)
    :rejected_visit(_) => [@measure()]
    :rejected_redrill(exposed, _, sequel) => {
      redrill = @follow(:redrilled(exposed))
      redrill + @measure_again(sequel)
    }
  }
}

fn Ground.measure_again(edit self, sequel: Sequel) -> List<Entry> {
  @day += match sequel {
    :next_visit => return []
    :marked(wait) => wait
    :unmarked(wait) => wait + 1
  }

  [@measure(is_marked: sequel is :marked(_))]
}

// Turns what was measured at one visit into rows, with the slips that were made in writing them.
fn write_up(measured: [Entry], mishap: Mishap?) -> List<Row> {
  var rows = measured.map(entry => Row { entry })
  trouble = mishap else return rows
  match trouble {
    :refrozen(_) | :lost(_) | :unmarked_reset(_) | :slow_redrill(_) | :second_visit(_) => {}
    :other_snow(_, _) | :new_surface => {}
    :mistyped(extra) => rows[0].entry.stake_top += 1501 + extra
    :no_density => for edit row in rows { row.has_density = false }
    :one_density(is_before, _) => if rows.size == 2 {
      rows[if is_before { 1 } else { 0 }].has_density = false
    }
    :rejected_visit(scrawl) => rows[0].scrawl = scrawl
    :measured_twice(scrawl) => rows = rows.flat_map(row => [Row { ..row, scrawl }, row])
    :rejected_redrill(_, scrawl, sequel) => {
      // A reading has to say that it came first, if its day's only marked row is rejected.
      rows[0].says_not_redrilled = sequel is not :marked(0)
      rows[1].scrawl = scrawl
    }
  }

  rows
}

// `not_rejected` is what a row that's kept has in its last cell.
fn Row.line(self, name: Int, not_rejected: Str) -> Text {
  entry = @entry
  if @scrawl is some(scrawl) {
    return "{name},{date(entry.day)},{scrawl.cells},{entry.is_marked},yes"
  }

  exposed = metres(entry.stake_top - entry.ice - entry.snow)
  density = if @has_density { "{entry.density}" } else { "" }
  mark = if entry.is_marked { "yes" } else if @says_not_redrilled { "no" } else { "" }
  "{name},{date(entry.day)},{exposed},{metres(entry.snow)},{density},{mark},{not_rejected}"
}

// Adds a site's rows to the field book, and returns those that aren't missed visits, in order.
fn visit_site(name: Int, site: Site, options: Options, edit book: List<Text>) -> List<Row> {
  var ground = Ground {}, rows = List<Row>()
  for at, month in site.months {
    mishap = site.mishap_in(at, options)
    day = 30 * at + if site.is_punctual { 0 } else { month.days_late }
    ground.pass_month(day, month, mishap, options)
    measured = ground.visit(month.visit, mishap, options)

    // Every other month, the book also says what could go without saying.
    is_thorough = at % 2 == 0
    if measured.is_empty() {
      if is_thorough { book.push("{name},{date(day)},,,,,") }
      continue
    }

    for row in write_up(measured, mishap) {
      book.push(row.line(name, not_rejected: if is_thorough { "no" } else { "" }))
      rows.push(row)
    }
  }

  rows
}

// A stake was reset even if that row is rejected, so the next one that's kept takes its mark.
fn kept_entries(rows: [Row]) -> List<Entry> {
  var entries = List<Entry>()
  for at, row in rows {
    if row.scrawl is not none { continue }

    was_reset = at > 0 and rows[at - 1].scrawl is not none and rows[at - 1].entry.is_marked
    if was_reset and not row.entry.is_marked {
      entries.push(Entry { ..row.entry, is_marked: true, follows_rejected: true })
    } else {
      entries.push(row.entry)
    }
  }

  entries
}

// Looks outward from a day, at the earlier side first.
fn entry_near(entries: [Entry], day: Int, slack: Int) -> Size {
  for gap in 0..=slack {
    for tried in [day - gap, day + gap] {
      if entries.find_where(entry => entry.day == tried) is some(at) { return at }
    }
  }

  fail Unusable { reason: "it wasn't read on or near {date(day)}" }
}

fn truth_at(
  name: Int,
  slice: Int,
  entries: [Entry],
  start: Int,
  end: Int,
  options: Options,
) -> Truth {
  slack = options.slack else 3
  first = entry_near(entries, start, slack)
  last = entry_near(entries, end, slack)

  var is_measured = false, never_fell = 0
  for at in first..last {
    (before, after) = (entries[at], entries[at + 1])
    if after.is_marked {
      if after.day - before.day <= (options.redrill_gap else 3) {
        if after.snow > 0 and (after.snow - before.snow).abs() > (options.max_snow_change else 50) {
          fail Unusable {
            reason: "its snow changed from {metres(before.snow)}0 m to {metres(after.snow)}0 m "
              + "at its redrill on {date(after.day)}",
          }
        }

        never_fell += after.snow * after.density - before.snow * before.density
        continue
      }

      if after.follows_rejected {
        fail Unusable {
          reason: "it was redrilled between {date(before.day)} and {date(after.day)}, "
            + "and the marked row is rejected",
        }
      }

      fail Unusable { reason: "it wasn't read just before its redrill on {date(after.day)}" }
    }

    is_measured = true
    rise = (after.ice - before.ice) + (before.stake_top - after.stake_top)
    if rise > (options.max_ice_rise else 50) {
      fail Unusable {
        reason: "its ice rose {metres(rise)}0 m from {date(before.day)} to {date(after.day)}, "
          + "which suggests an unmarked redrill",
      }
    }

    if -rise > (options.max_ice_drop else 1500) {
      fail Unusable {
        reason: "its ice dropped {metres(-rise)}0 m from {date(before.day)} to {date(after.day)}, "
          + "which suggests a mistyped length",
      }
    }
  }

  if not is_measured {
    fail Unusable { reason: "it has no two visits to compare in this period" }
  }

  (before, after) = (entries[first], entries[last])
  snow = F64(after.snow * after.density - before.snow * before.density - never_fell) / 100_000.0
  ice = F64((after.ice - before.ice) * (options.ice_density else 900)) / 100_000.0
  Truth { name, slice, used: entries[first..last + 1], snow, ice }
}

fn gain_at_stakes(truths: [Truth], slice: Int) -> F64 {
  here = truths.filter(truth => truth.slice == slice)
  here.sum(truth => truth.snow + truth.ice) / F64(here.size)
}

// The gain in the slice that starts at `slice`, and whether it lacks a stake on one side.
fn gain_in_slice(truths: [Truth], slice: Int) -> (F64, Bool) {
  levels = truths.map(truth => truth.slice)
  below = levels.filter(level => level <= slice).max()
  above = levels.filter(level => level > slice).min()
  if below is some(low) and above is some(high) {
    share = (F64(slice - low) + 0.5) / F64(high - low)
    return (
      gain_at_stakes(truths, low) * (1.0 - share) + gain_at_stakes(truths, high) * share,
      false,
    )
  }

  nearest = below else above else panic("there's a stake")
  (gain_at_stakes(truths, nearest), true)
}

fn flag_of(truths: [Truth], bottom: Int, top: Int) -> Text {
  slices = List.filled_by(top - bottom, up => bottom + up)
  below = slices.count(slice => truths.all(truth => truth.slice > slice))
  above = slices.count(slice => truths.all(truth => truth.slice <= slice))

  var sides = List<Text>()
  if below > 0 { sides.push("below") }
  if above > 0 { sides.push("above") }
  if 0 < max(below, above) < slices.size { "partly {sides.join(" and ")}" } else { sides.join("") }
}

data Printed {
  from: time.Date,
  to: time.Date,
  area_km2: F64,
  balance_m_we: F64,
  water_m3: Int,
  extrapolated_km2: F64,
  flag: Text,
}

Printed is csv.Csv

// The program rounds to a millionth four times on the way to the total, by at most a half each
// time.
fn is_close(printed: F64, exact: F64) -> Bool { (printed - exact).abs() < 0.000_002_1 }

fn check_rows(rows: [Printed], truths: [Truth], strips: [Strip], edges: [Int]) {
  expect rows.size == strips.size + 1

  var water = 0.0, area = 0.0, extrapolated = 0.0
  for at, strip in strips {
    slices = List.filled_by(strip.height, up => gain_in_slice(truths, edges[at] + up))
    gain = slices.sum(slice => slice.0) / F64(strip.height)
    outside = slices.count(slice => slice.1)
    expect is_close(rows[at].balance_m_we, gain)
    expect rows[at].flag == flag_of(truths, edges[at], edges[at + 1])

    square_kilometres = F64(strip.area) / 100.0
    expect is_close(rows[at].area_km2, square_kilometres)
    expect (F64(rows[at].water_m3) - rows[at].balance_m_we * square_kilometres * 1e6).abs() < 0.501

    water += gain * square_kilometres
    area += square_kilometres
    extrapolated += square_kilometres * F64(outside) / F64(strip.height)
  }

  expect is_close(rows[strips.size].balance_m_we, water / area)
  expect is_close(rows[strips.size].extrapolated_km2, extrapolated)
  expect is_close(rows[strips.size].area_km2, area)
  expect rows[strips.size].water_m3 == rows[..strips.size].sum(row => row.water_m3)
}

// The report shows three places.
fn shows(word: Str, exact: F64) -> Bool {
  word.to_float() is some(shown) and (shown - exact).abs() < 0.000_500_1
}

// The report's stakes have to match the truth, and its bands and total the CSV's checked rows.
fn check_report(report: Str, truths: [Truth], left_out: Str, rows: [Printed]) {
  [_, stake_part, band_part, summary] =
    report.split_text("\n\n").list() else panic("it has four parts")
  stake_lines = stake_part.lines()[1..]
  expect stake_lines[truths.size..] == left_out.lines()
  for at, truth in truths {
    words = stake_lines[at].words().list()
    redrills = truth.used[1..].count(entry => entry.is_marked)
    dates = "{date(truth.used[0].day)} {date(truth.used[truth.used.size - 1].day)}"
    expect words[..5].join(" ") == "{truth.name} {truth.slice * 10} {dates} {redrills}"
    expect shows(words[5], truth.snow) and shows(words[6], truth.ice)
    expect shows(words[7], truth.snow + truth.ice)
  }

  band_lines = band_part.lines()[1..]
  expect band_lines.size == rows.size - 1
  for at, line in band_lines {
    words = line.words().list()
    expect shows(words[3], rows[at].area_km2) and shows(words[4], rows[at].balance_m_we)
    expect words[5].replace(",", "") == "{rows[at].water_m3}"
    expect shows(words[6], rows[at].extrapolated_km2) and words[7..].join(" ") == rows[at].flag
  }

  total = rows[rows.size - 1]
  direction = if total.water_m3 < 0 { "lost" } else { "gained" }
  expect shows(summary.words().list()[1], total.balance_m_we)
  expect summary.contains(" {total.water_m3.abs().with_commas()} m³ of water {direction}.")
  expect shows(summary.lines()[1].words().list()[1], total.extrapolated_km2)
  expect summary.ends_with(" {truths[0].slice * 10} to {truths[truths.size - 1].slice * 10} m.\n")
}

test "the command recovers a made-up glacier's true balance" (
  sites: [Site; 8],
  strips: [Strip; 4],
  stray: Stray?,
  options: Options,
  is_newest_first: Bool,
) with scenarios {
  var bands = List<Text>(), edges: List<Int> = [0]
  for at, strip in strips {
    edges.push(edges[at] + strip.height)
    bands.push("{edges[at] * 10},{edges[at + 1] * 10},{F64(strip.area) / 100.0}")
  }

  var slices = sites.map(site => Int(site.slice)), too_far: Name? = none
  if stray is some(moved) {
    outside = 50 + moved.slices_further
    slices[moved.name] = if moved.is_above { edges[strips.size] + outside } else { -outside }
    if moved.slices_further > 0 { too_far = moved.name }
  }

  var stakes = List<Text>(), book = List<Text>(), logs = List<List<Entry>>()
  for name, site in sites {
    stakes.push("{name},{slices[name] * 10}")
    logs.push(kept_entries(visit_site(name, site, options, edit book)))
  }

  if is_newest_first { book.reverse() }
  files = Files { stakes, reading_header: header_with_rejected, readings: book, bands }
  outcome = files.run("{options.flags()} --csv")

  days = logs.flat_map(log => log.map(entry => entry.day))
  start = options.from.day else days.min() else 0
  end = options.to.day else days.max() else 0
  if days.is_empty() or start >= end {
    expect outcome.exit_code == 1 and outcome.stdout == ""
    return
  }

  var truths = List<Truth>(), left_out = ""
  for name in List.filled_by(sites.size, at => at).sorted_by(at => slices[at]) {
    if too_far == name {
      left_out.add("Stake {name} is left out: its elevation, {slices[name] * 10} m, ")
      left_out.add("is more than 500 m outside the bands.\n")
      continue
    }

    truths.push(truth_at(name, slices[name], logs[name], start, end, options) catch e {
      left_out.add("Stake {name} is left out: {e.reason}.\n")
      continue
    })
  }

  if truths.is_empty() {
    expect outcome.exit_code == 1 and outcome.stdout == ""
    expect outcome.stderr.starts_with(left_out + "mass-balance: no stake is usable")
    return
  }

  expect outcome.exit_code == 0 and outcome.stderr == left_out
  rows = csv.decode<Printed>(outcome.stdout, ',')
  expect rows.all(row => row.from == date(start) and row.to == date(end))
  check_rows(rows, truths, strips, edges)

  report = files.run(options.flags())
  expect report.exit_code == 0 and report.stderr == ""
  check_report(report.stdout, truths, left_out, rows)
}
