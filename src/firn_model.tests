// Makes up three years of a field book, for two tests. One works out the firn from the rules in
// README.md, as a pile of slices that are each a centimetre thick. The other compares each year of
// the record with what --from and --to print. They call none of the program's code but main.
import time
import server/scenarios
import ./harness { Files, header_with_rejected }

type Snow = Int where 0 <= it <= 80  // Lengths are in centimetres.
type Rise = Int where -90 <= it <= 30
type Density = Int where 100 <= it <= 900  // Firn that's as dense as ice is still firn.
type Offset = Int where -3 <= it <= 3
type Wait = Int where 0 <= it <= 3
type Slack = Int where 2 <= it <= 4
type Turn = Int where 0 <= it <= 30  // A turn after the last visit never comes.
type VisitNumber = Int where 0 <= it <= 9

// Visits are planned for every 100th day. Each third one ends a summer, and the next a winter.
data Visit { rise: Rise, snow: Snow, density: Density, days_late: Offset, redrill: Redrill? }
data Redrill { wait: Wait, snow: Snow, density: Density, is_repeated: Bool }

data Site {
  visits: [Visit; 10],
  is_punctual: Bool,
  missed: Turn,
  mistyped: Turn,
  slow_redrill: Turn,
  rejected: Turn,  // counted in rows, so it can be a redrill's
}

data Entry { day: Int, exposed: Int, snow: Int, density: Int, is_marked: Bool }

// In grams on a square metre.
data Gain { snow: Int = 0, firn: Int = 0, ice: Int = 0 }

const summer_ends = [0, 300, 600, 900]
const gap = 3
const max_rise = 25
const max_drop = 1500
const max_snow_change = 50

fn date(day: Int) -> time.Date {
  time.Date { year: 2020, month: 9, day: 30 }.plus_days(day) else panic("that's within 3 years")
}

fn metres(centimetres: Int) -> Text { (F64(centimetres) / 100.0).to_fixed(2) }

fn Site.rows(self) -> List<Entry> {
  var entries = List<Entry>(), to_surface = 300
  for at, visit in @visits {
    to_surface -= visit.rise
    if at == @missed { continue }

    var day = 100 * at + if @is_punctual { 0 } else { visit.days_late }
    var snow = visit.snow
    exposed = to_surface - snow + if at == @mistyped { 2000 } else { 0 }
    entries.push(Entry { day, exposed, snow, density: visit.density, is_marked: false })

    if visit.redrill is some(redrill) {
      for again in 0..=if redrill.is_repeated { 1 } else { 0 } {
        day += max(redrill.wait, again) + if at == @slow_redrill { gap } else { 0 }
        snow = redrill.snow + again
        to_surface = 100 + snow
        entries.push(Entry { day, exposed: 100, snow, density: redrill.density, is_marked: true })
      }
    }

    if at % 3 == 0 { to_surface -= snow }
  }

  entries
}

// The rows that are used. A stake was reset even if that row is rejected.
fn Site.entries(self) -> List<Entry> {
  var entries = @rows()
  if @rejected >= entries.size { return entries }

  rejected = entries.remove(@rejected)
  if rejected.is_marked and @rejected < entries.size { entries[@rejected].is_marked = true }
  entries
}

// Looks outward from a day, at the earlier side first.
fn entry_near(entries: [Entry], day: Int, slack: Int) -> Size? {
  for days in 0..=slack {
    for tried in [day - days, day + days] {
      if entries.find_where(entry => entry.day == tried) is some(at) { return at }
    }
  }

  none
}

// Each slice is firn of some density, or none for ice.
data Pile { slices: List<Int?> = [], surface: Int = 0 }

fn Pile.move_surface(edit self, rise: Int) -> Gain {
  var gain = Gain {}
  for height in min(@surface, @surface + rise)..max(@surface, @surface + rise) {
    if 0 <= height < @slices.size and @slices[height] is some(density) {
      gain.firn += 10 * density * rise.sign()
    } else {
      gain.ice += 10 * 900 * rise.sign()
    }
  }

  @surface += rise
  gain
}

fn Pile.end_summer(edit self, entry: Entry) {
  while @slices.size < @surface { @slices.push(none) }
  @slices.truncate(max(@surface, 0))
  for _ in 0..entry.snow { @slices.push(entry.density) }
  @surface = @slices.size
}

// The gain from each entry to the next, or none if that step leaves the stake out.
fn steps(entries: [Entry], slack: Int) -> List<Gain?> {
  var closing = Set<Int>()
  for day in summer_ends {
    var at = entry_near(entries, day, slack) else continue
    while entries.get(at + 1) is some(next)
        and next.is_marked
        and next.day - entries[at].day <= gap {
      at += 1
    }

    closing.add(at)
  }

  var pile = Pile {}, gains = List<Gain?>()
  for at in 1..entries.size {
    var before = entries[at - 1]
    if closing.has(at - 1) {
      pile.end_summer(before)
      before.snow = 0
    }

    after = entries[at]
    rise = before.exposed + before.snow - after.exposed - after.snow
    if after.is_marked {
      is_like = (after.snow - before.snow).abs() <= max_snow_change
      gains.push(if after.day - before.day <= gap and is_like { Gain {} } else { none })
    } else if -max_drop <= rise <= max_rise {
      snow = 10 * (after.snow * after.density - before.snow * before.density)
      gains.push(Gain { ..pile.move_surface(rise), snow })
    } else {
      gains.push(none)
    }
  }

  gains
}

fn gain_between(entries: [Entry], start: Int, end: Int, slack: Int) -> Gain? {
  first = try entry_near(entries, start, slack)
  last = try entry_near(entries, end, slack)

  var sum = Gain {}
  for step in steps(entries, slack)[first..last] {
    gain = try step
    sum = Gain { snow: sum.snow + gain.snow, firn: sum.firn + gain.firn, ice: sum.ice + gain.ice }
  }

  sum
}

// Stake n stands at 2000 + 100 n metres.
fn files_for(sites: [Site], winter_ends: [Int]) -> Files {
  var stakes = List<Text>(), readings = List<Text>()
  for name, site in sites {
    stakes.push("{name},{2000 + 100 * name}")
    for at, entry in site.rows() {
      readings.push(
        "{name},{date(entry.day)},{metres(entry.exposed)},{metres(entry.snow)},"
          + "{entry.density},{entry.is_marked},{at == site.rejected}"
      )
    }
  }

  var seasons = winter_ends.map(day => "{date(day)},winter")
  for day in reverse summer_ends { seasons.push("{date(day)},summer") }

  bands: List<Text> = ["1950,2120,1", "2120,2250,3"]
  Files { stakes, reading_header: header_with_rejected, readings, bands, seasons }
}

fn options(slack: Int) -> Text { "--max-ice-rise {metres(max_rise)} --slack {slack}" }

// The report shows three places.
fn shows(word: Str, grams: Int) -> Bool {
  word.to_float() is some(shown) and (shown - F64(grams) / 1e6).abs() < 0.000_500_1
}

test "a period's snow, firn and ice agree with a pile of slices" (
  sites: [Site; 6],
  one: VisitNumber,
  other: VisitNumber,
  slack: Slack,
) with scenarios {
  start = 100 * min(one, other)
  end = 100 * max(one, other)
  if start == end { return }

  files = files_for(sites, [])
  outcome = files.run("{options(slack)} --from {date(start)} --to {date(end)}")
  lines = (outcome.stdout + outcome.stderr).lines().map(line => line.words().map(word => "{word}"))
  for name, site in sites {
    gain = gain_between(site.entries(), start, end, slack) else {
      expect lines.any(words => words.first_items(4).join(" ") == "Stake {name} is left")
      continue
    }

    words = lines.first_where(each => each.first() == "{name}") else panic("the stake is usable")
    expect shows(words[5], gain.snow) and shows(words[6], gain.firn) and shows(words[7], gain.ice)
    expect shows(words[8], gain.snow + gain.firn + gain.ice)
  }
}

type Exact = Decimal(6)

// What --from and --to give.
data Total { balance: Exact?, extrapolated: Exact?, left_out: Text }

fn total_between(files: Files, start: Int, end: Int, slack: Int) -> Total {
  outcome = files.run("{options(slack)} --csv --from {date(start)} --to {date(end)}")
  reasons = outcome.stderr.lines().filter(line => line.starts_with("Stake"))
  left_out = reasons.map(line => "{date(start)} to {date(end)}: {line}\n").join("")

  last = outcome.stdout.lines().last()
    else return Total { balance: none, extrapolated: none, left_out }
  cells = last.split(',').list()
  Total { balance: Exact.read(cells[6]), extrapolated: Exact.read(cells[8]), left_out }
}

fn cell(figure: Exact?) -> Text { figure.map(each => "{each}") else "" }

fn plus(a: Exact?, b: Exact?) -> Exact? { (try a) + (try b) }

test "a year's figures are those that --from and --to give" (
  sites: [Site; 3],
  lacks_winter: [Bool; 3],
  slack: Slack,
) with scenarios {
  winter_ends = [0, 1, 2].filter(year => not lacks_winter[year]).map(year => 300 * year + 100)
  files = files_for(sites, winter_ends)
  outcome = files.run("{options(slack)} --csv")
  rows = outcome.stdout.lines()

  var left_out = "", cumulative: Exact? = 0, expected = List<List<Text>>(), has_annual = false
  for year in 0..3 {
    start = 300 * year
    winter = if lacks_winter[year] {
      Total { balance: none, extrapolated: none, left_out: "" }
    } else {
      total_between(files, start, start + 100, slack)
    }

    annual = total_between(files, start, start + 300, slack)
    left_out.add(winter.left_out + annual.left_out)
    has_annual = has_annual or annual.balance is not none
    cumulative = plus(cumulative, annual.balance)
    summer = plus(annual.balance, winter.balance.map(early => -early))
    extrapolated = [winter.extrapolated, annual.extrapolated].filter_map(area => area).max()
    expected.push([
      "{date(start)}",
      "{date(start + 300)}",
      cell(winter.balance),
      cell(summer),
      cell(annual.balance),
      cell(cumulative),
      cell(extrapolated),
    ])
  }

  if not has_annual {
    expect outcome.exit_code == 1 and outcome.stdout == ""
    expect outcome.stderr.starts_with(left_out + "mass-balance: no stake is usable")
    return
  }

  expect outcome.exit_code == 0 and outcome.stderr == left_out and rows.size == 4
  for year, cells in expected {
    printed = rows[year + 1].split(',').map(each => "{each}")
    expect printed[..6] == cells[..6] and printed[8] == cells[6]
    expect printed[6..8].all(figure => figure.is_empty() == cells[4].is_empty())
  }
}
