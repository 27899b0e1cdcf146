import ./harness { header_with_rejected, reading_header }
import ./units { Exposed }

const one_stake: Map<Text, Elevation> = Map.of_pairs([("A", 2500)])

// The readings of the only stake, which is A.
fn readings_in(rows: Str, snow_density: Density? = none) -> List<Reading> {
  parse_readings("{reading_header}\n{rows}", one_stake, snow_density, redrill_gap: 3)[0].readings
}

test "a reading's stake has to be named in the same case" {
  expect readings_in("a,2025-05-01,1,0,,") fails Mistake { line: 2, .. }
}

test "stakes are listed from the lowest up, and then by name, each with its own readings" {
  found = parse_readings(
    "{reading_header}\nA,2025-05-01,1,0,,\nD,2025-05-01,4,0,,\nB,2025-05-01,2,0,,",
    Map.of_pairs([("D", 2500), ("A", 3000), ("C", 900), ("B", 2500)]),
    none,
    redrill_gap: 3,
  )
  expect found.map(stake => stake.name) == ["C", "B", "D", "A"]
  expect found.map(stake => stake.readings.map(reading => reading.exposed)) == [[], [2], [4], [1]]
}

test "readings are put in order, with a redrill after that day's other reading" {
  found = readings_in("A,2025-09-01,2,0,,\nA,2025-07-01,0.5,0,,yes\nA,2025-07-01,3,0,,no")
  expect found.map(reading => (reading.exposed, reading.is_redrilled))
    == [(3, false), (0.5, true), (2, false)]
}

test "a reading's own snow density comes before the option's" {
  found = readings_in("A,2025-05-01,1,2,412.6,\nA,2025-06-01,2,1,,\nA,2025-07-01,3,0,0,", 500)
  expect found.map(reading => reading.snow)
    == [Snow { depth: 2, density: 413 }, Snow { depth: 1, density: 500 }, none]
}

// Each row is a day of May, a snow depth, a density and a mark. The default density is 500.
fn densities_in(rows: [Str]) -> List<Density?> {
  text = rows.map(row => "A,2025-05-{row[..2]},1{row[2..]}").join("\n")
  readings_in(text, 500).map(reading => reading.snow?.density)
}

test "a density that's measured at a redrill stands for all of its rows that give none" {
  expect densities_in(["04,2,,yes", "01,2,400,"]) == [400, 400]
  expect densities_in(["01,2,,", "01,2,,yes", "02,3,400,yes"]) == [400, 400, 400]
  expect densities_in(["01,2,400,", "01,2,,yes", "02,3,,yes"]) == [400, 400, 400]
}

test "a density doesn't replace a measured one, or reach another visit" {
  expect densities_in(["01,2,400,", "01,2,450,yes"]) == [400, 450]
  expect densities_in(["01,2,400,", "05,2,,yes"]) == [400, 500]
  expect densities_in(["01,2,,", "05,2,400,yes"]) == [500, 400]
  expect densities_in(["01,2,,", "02,2,400,", "02,2,,yes", "03,2,,"]) == [500, 400, 400, 500]
  expect densities_in(["01,2,400,", "01,0,,yes"]) == [400, none]
}

type Wait = Int where 0 <= it <= 4
data Pit { wait: Wait, is_marked: Bool, is_measured: Bool }

test "a measured density reaches the readings that it's joined to, and no others" (
  pits: [Pit; 5],
  redrill_gap: Wait,
) {
  // Each row has a density of its own, and a number that it shares with those that it's joined to.
  var rows = List<Text>(), day = 0, visits = List<Int>()
  for at, pit in pits {
    is_second_today = at > 0 and pit.is_marked and not pits[at - 1].is_marked
    wait = if is_second_today { pit.wait } else { pit.wait + 1 }
    day += wait
    visits.push(if at > 0 and pit.is_marked and wait <= redrill_gap { visits[at - 1] } else { at })

    density = if pit.is_measured { "{400 + at}" } else { "" }
    mark = if pit.is_marked { "yes" } else { "" }
    rows.push("A,2025-05-{day.zero_pad(2)},1,2,{density},{mark}")
  }

  text = "{reading_header}\n{rows.join("\n")}"
  found = parse_readings(text, one_stake, 500, redrill_gap)[0].readings
  for at in 0..pits.size {
    sources = List
      .filled_by(pits.size, other => other)
      .filter(other => pits[other].is_measured and visits[other] == visits[at])
    source = sources.last_where(other => other <= at) else sources.first()
    expect found[at].snow?.density == if source is some(other) { 400 + other } else { 500 }
  }
}

test "a reading can reach the ends of each range, and no further" {
  found = readings_in("A,2025-05-01,-100,100,10,\nA,2025-06-01,100,0.001,1000,")
  expect found.map(reading => reading.exposed) == [-100, 100]
  expect found.map(reading => reading.snow)
    == [Snow { depth: 100, density: 10 }, Snow { depth: 0.001, density: 1000 }]

  cells = each("-100.001,0,", "100.001,0,", "1,100.001,400", "1,-0.001,400", "1,1,9", "1,1,1001")
  expect readings_in("A,2025-05-01,{cells},") fails Mistake { line: 2, .. }
}

test "the option's snow density doesn't stand in for a mistaken one" {
  expect readings_in("A,2025-05-01,1,1,{each("0.4", "x")},", 500) fails Mistake { line: 2, .. }
}

test "a second reading of either kind on one day is refused, and names the first" {
  mark = each("", "yes")
  expect readings_in(
    "A,2025-05-01,1,0,,{mark}\nA,2025-06-01,2,0,,\nA,2025-05-01,3,0,,{mark}"
  ) fails Mistake {
    line: 4,
    message: "stake A was already read on 2025-05-01, at line 2; "
      + "a day can have one reading before a redrill, and one marked redrilled after it",
  }
}

test "a missed visit still needs a real stake and date" {
  expect readings_in(each("B,2025-05-01,,,,", "A,May,,,,")) fails Mistake { line: 2, .. }
}

test "a row with no exposed length is a missed visit" {
  expect readings_in("A,2025-05-01,,,,\nA,2025-06-01,,2.5,400,") == []
}

test "a reading that would have to be guessed at is refused" {
  row = each(
    "B,2025-07-01,1,0,,",       // an unknown stake
    "A,2025-02-30,1,0,,",       // no such date
    "A,2025-05-01,2,0,,",       // a second reading that day
    "A,2025-07-01,250,0,,",     // centimetres
    "A,2025-07-01,1,,,",        // no snow depth
    "A,2025-07-01,1,-1,400,",   // a negative snow depth
    "A,2025-07-01,1,1,,",       // snow with no density
    "A,2025-07-01,1,1,0.4,",    // g/cm³
    "A,2025-07-01,1,0,,reset",  // neither yes nor no
    "A,2025-07-01,,0,,yes",     // a redrill with no length
  )
  expect readings_in("A,2025-05-01,1,0,,\n{row}") fails Mistake { line: 3, .. }
}

// The readings that stake A keeps, from rows that end with a cell for `rejected`.
fn readings_kept(rows: [Text], snow_density: Density? = none) -> List<Reading> {
  text = "{header_with_rejected}\n{rows.join("\n")}"
  parse_readings(text, one_stake, snow_density, redrill_gap: 3)[0].readings
}

test "rejected takes the same values as redrilled" {
  expect readings_kept(["A,2025-05-01,1,0,,,{each("yes", " Y ", "TRUE", "1")}"]) == []
  expect readings_kept(["A,2025-05-01,1,0,,,{each("", "no", "false", "0")}"])
    == readings_in("A,2025-05-01,1,0,,")
}

table Affix        | text: Str {
  nothing          | ""
  space            | " "
  no_break_space   | "\u{a0}"
  zero_width_space | "\u{200b}"
  byte_order_mark  | "\u{feff}"
  past_tense       | "ed"
  word             | "is_"
}

test "however its heading is dressed up, a file is refused or its rejected row is left out" (
  prefixes: [Affix; 2],
  suffixes: [Affix; 2],
  capitals: [Bool; 6],
  column: Column,
  has_blank_line: Bool,
) {
  var heading = prefixes.map(affix => affix.text).join("")
  for at, letter in ["r", "e", "j", "e", "c", "t"] {
    heading.add(if capitals[at] { letter.upper_ascii() } else { letter })
  }

  heading.add(suffixes.map(affix => affix.text).join(""))

  var headings = reading_header.split(',').map(name => "{name}")
  var cells: List<Text> = ["A", "2025-05-01", "8.5", "0", "", ""]
  headings.insert(column, heading)
  cells.insert(column, "yes")

  text = "{if has_blank_line { "\n" } else { "" }}{headings.join(",")}\n{cells.join(",")}"
  found = parse_readings(text, one_stake, none, redrill_gap: 3) catch mistake {
    expect heading.trim().lower_ascii() != "rejected"
    expect mistake.line == if has_blank_line { 2 } else { 1 }
    return
  }

  expect found[0].readings == []
}

test "a row that isn't used is still checked, apart from its measurements" {
  row = each(
    ",2025-07-01,1,0,,,yes",        // no stake
    "A,2025-02-30,1,0,,,yes",       // no such date
    "A,,1,0,,,yes",                 // no date
    "A,2025-07-01,1,0,,reset,yes",  // neither redrilled nor not
    "A,2025-07-01,,,,,maybe",       // a missed visit that's neither rejected nor not
  )
  expect readings_kept(["A,2025-05-01,1,0,,,", row]) fails Mistake { line: 3, .. }
}

test "a rejected row doesn't excuse a second reading on its day" {
  rows: List<Text> = ["A,2025-05-01,1,0,,,", "A,2025-05-01,2,0,,,yes", "A,2025-05-01,3,0,,,no"]
  expect readings_kept(rows) fails Mistake { line: 4, .. }
}

test "a rejected row's density isn't shared with a redrill" {
  rows: List<Text> = ["A,2025-05-01,1,2,400,,yes", "A,2025-05-01,1,2,,,", "A,2025-05-01,3,2,,yes,"]
  expect readings_kept(rows, 500).map(reading => reading.snow?.density) == [500, 500]
}

test "whatever a rejected row's measurements hold, the readings are the same" (
  cells: [Text; 3],
  is_marked: Bool,
) {
  // A line break could make a cell look like a stray quote, which is refused in any row.
  quoted = cells.map(cell => "\"{cell.replace("\"", "\"\"").replace("\n", " ")}\"").join(",")
  others: List<Text> = ["A,2025-05-01,1,2,,no,", "A,2025-05-02,3,2,,,"]
  expect readings_kept(others + ["A,2025-05-01,{quoted},{is_marked},yes"], 500)
    == readings_kept(others + ["A,2025-05-01,,,,{is_marked},yes"], 500)
}

// Each row is a day of May, and its cells for `redrilled` and `rejected`. A reading comes back as
// its day, then "yes" if it's marked, and "inherited" if a rejected row marked it.
fn marks_in(rows: [Str]) -> List<Text> {
  readings_kept(rows.map(row => "A,2025-05-{row[..2]},1,0,{row[2..]}")).map(reading => {
    mark = if reading.is_redrilled { " yes" } else { "" }
    source = if reading.is_mark_inherited { " inherited" } else { "" }
    "{reading.date.day}{mark}{source}"
  })
}

test "a rejected redrill marks the next reading, which isn't that day's ordinary one" {
  expect marks_in(["30,,", "10,yes,yes", "20,,", "10,no,"]) == ["10", "20 yes inherited", "30"]
  expect marks_in(["10,no,", "10,yes,yes", "20,,yes", "30,,"]) == ["10", "30 yes inherited"]
  expect marks_in(["10,yes,yes", "20,no,", "20,yes,yes", "30,,"])
    == ["20 yes inherited", "30 yes inherited"]
  expect marks_in(["10,no,", "10,yes,yes"]) == ["10"]
  expect marks_in(["10,yes,yes"]) == []
}

test "a missed visit doesn't take a rejected redrill's mark" {
  rows: List<Text> = ["A,2025-05-01,1,0,,yes,yes", "A,2025-05-02,,,,,", "A,2025-05-03,1,0,,,"]
  expect readings_kept(rows).map(reading => reading.is_redrilled) == [true]
}

test "a redrill that's measured again needs no other mark" {
  expect marks_in(["10,,", "10,yes,", "10,yes,yes", "20,,"]) == ["10", "10 yes", "20"]
  expect marks_in(["10,no,", "10,yes,yes", "11,yes,", "20,,"]) == ["10", "11 yes", "20"]
}

test "several rejected redrills in a row mark only one reading" {
  expect marks_in(["12,yes,yes", "11,yes,yes", "13,yes,yes", "20,,", "30,,"])
    == ["20 yes inherited", "30"]
}

test "a reading that takes a mark stays before its own day's redrill" {
  expect marks_in(["20,yes,", "20,,", "10,yes,yes"]) == ["20 yes inherited", "20 yes"]
}

// A day's visit, which may be read before a reset, after it, or both.
data Round { is_read_before: Bool, reset: Reset?, leaves_mark_empty: Bool }
type Reset = kept | rejected | rejected_and_read_again
type Rotation = Int where 0 <= it <= 20

test "wherever redrilled is left empty, a file is refused or no step is measured across a reset" (
  rounds: [[Round; 3]; 2],
  rotation: Rotation,
) {
  // A row's length is the number of resets so far. It's in doubt if nothing shows which came first.
  var rows = List<Text>(), in_doubt = Set<Text>()
  for at, name in ["A", "B"] {
    var resets = 0
    for day, round in rounds[at] {
      start = "{name},2025-05-0{day + 1}"
      if round.is_read_before {
        row = "{start},{resets},0,,{if round.leaves_mark_empty { "" } else { "no" }},"
        if round.leaves_mark_empty and round.reset is some(:rejected) { in_doubt.add(row) }
        rows.push(row)
      } else {
        rows.push("{start},,,,,")
      }

      reset = round.reset else continue
      resets += 1
      rows.push("{start},{resets},0,,yes,{reset is not :kept}")
      if reset is :rejected_and_read_again {
        // A second unmarked reading on one day would be refused for that.
        is_empty = round.leaves_mark_empty and not round.is_read_before
        row = "{start},{resets},0,,{if is_empty { "" } else { "yes" }},"
        if is_empty { in_doubt.add(row) }
        rows.push(row)
      }
    }
  }

  rows = rows[rotation % rows.size..] + rows[..rotation % rows.size]
  text = "{header_with_rejected}\n{rows.join("\n")}"
  elevations: Map<Text, Elevation> = Map.of_pairs([("A", 2500), ("B", 2600)])
  found = parse_readings(text, elevations, none, redrill_gap: 3) catch mistake {
    expect mistake.line is some(line) and rows.find_where(row => in_doubt.has(row)) == line - 2
    return
  }

  for stake in found {
    for at in 1..stake.readings.size {
      (before, after) = (stake.readings[at - 1], stake.readings[at])
      expect after.is_redrilled or after.exposed == before.exposed
    }
  }
}

type Column = Int where 0 <= it <= 6

table Note       | cell: Str {
  blank          | ""
  ditto          | "\""
  unclosed       | "\"wet"
  inches         | "slush 6\""
  quoted         | "\"wet, windy\""
  two_line_quote | "\"wet,\nwindy\""
}

data Visit { note: Note, is_missed: Bool }

test "whatever its notes hold, a file is refused or gives every reading" (
  visits: [Visit; 4],
  note_column: Column,
) {
  var headings = reading_header.split(',').map(name => "{name}")
  headings.insert(note_column, "note")

  var text = headings.join(","), written = List<(Int, Exposed)>()
  for at, visit in visits {
    day = at + 1
    var cells: List<Text> = ["A", "2025-05-0{day}", "", "", "", ""]
    if not visit.is_missed {
      (cells[2], cells[3]) = ("0.00{day}", "0")
      written.push((day, Metres.units(day)))
    }

    cells.insert(note_column, visit.note.cell)
    text.add("\n{cells.join(",")}")
  }

  found = parse_readings(text, one_stake, none, redrill_gap: 3) catch _ {
    expect visits.any(visit => visit.note is :ditto | :unclosed | :inches)
    return
  }

  expect found[0].readings.map(reading => (Int(reading.date.day), reading.exposed)) == written
}
