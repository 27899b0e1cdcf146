// Stray quotes, such as ditto marks, must never lose a row, and real notes must still be read.
import server/scenarios
import ./harness { Files, band_header, header_with_rejected, reading_header }
import ./sheet { each_row }

const stray_quote = "a quote here takes in the next row; remove it, or keep its cell on one line"

test "ditto marks in a column of notes don't hide a redrill" with scenarios {
  files = Files {
    reading_header: "{reading_header},note",
    readings: [
      "A,2025-05-01,1,0,,,wet ice",
      `A,2025-07-01,3,0,,,"`,
      `A,2025-07-01,1,0,,yes,"`,
      "A,2025-09-01,3.5,0,,,",
    ],
  }

  files.expect_refusal("", "readings.csv: line 3: {stray_quote}")
}

// A year with a redrill in July, whose two rows end with these three cells each.
fn with_remarks(before: Str, after: Str) -> Files {
  Files {
    reading_header: "{reading_header},observer,weather,note",
    readings: [
      "A,2024-09-30,1.0,0,,,JB,sun,ok",
      "A,2025-07-01,3.0,0,,,{before}",
      "A,2025-07-01,0.5,0,,yes,{after}",
      "A,2025-09-30,3.0,0,,,JB,fog,ok",
    ],
  }
}

test "several ditto marks on a row don't hide a redrill" with scenarios {
  (before, after) = each(
    (`",","`, `",","`),
    (`JB,",ok`, `",","`),
    (`",","`, `JB,",ok`),
    (`",","`, `JB,slush 6",ok`),
    (`"`, `",fog,ok`),  // The first row is cut short too.
  )
  with_remarks(before, after).expect_refusal("", "readings.csv: line 3: {stray_quote}")
}

test "ditto marks on rejected rows don't hide a redrill" with scenarios {
  (first, second) = each(
    (`A,2025-07-01,",",",yes,yes`, `B,2025-07-01,",",",,yes`),
    (`A,2025-07-01,",,,yes,yes`, `",",",",",,yes`),
  )
  files = Files {
    stakes: ["A,2500", "B,2550"],
    reading_header: header_with_rejected,
    readings: ["A,2024-09-30,1,0,,,", first, second, "A,2025-09-30,3,0,,,"],
  }

  files.expect_refusal("", "readings.csv: line 3: {stray_quote}")
}

test "ditto marks don't hide a band" with scenarios {
  files = Files {
    ..with_remarks(",,", ",,"),
    band_header: "{band_header},source,year,by",
    bands: ["2400,2600,1,map,2020,JB", `2600,2800,1,",","`, `2800,3000,3,",","`],
  }

  files.expect_refusal("", "bands.csv: line 3: {stray_quote}")
}

test "a ditto mark in the header doesn't hide the first row" with scenarios {
  files = Files {
    reading_header: "{reading_header},\"",
    readings: [`A,2023-09-30,0,0,,,"`, "A,2024-09-30,1,0,,,", "A,2025-09-30,3,0,,,"],
  }

  files.expect_refusal("", "readings.csv: line 1: {stray_quote}")
}

test "real notes of several lines are read, however many commas a row's notes have" with scenarios {
  remarks = each(
    "JB,sun,\"tape read in cm,\nsee the 2025 book, page 12\"",
    "\"JB, KL, MN, OP\",\"sun, wind, fog, rain\",\"read twice:\n3.0, 3.1, 2.9\"",
    "JB,\"\n1.5, 1.6\n\",\"\nwet, windy, cold, late, dark, steep, icy, slow, tired\n\"",
    "JB,\"\n\",\"\nsee page 12,\"",
  )
  with_remarks(remarks, remarks).expect_total("", "-4.050")
}

test "real notes on both rows of a redrill are read" with scenarios {
  files = Files {
    reading_header: "{reading_header},observer,note",
    readings: [
      "A,2024-09-30,1,0,,,\"JB, KL\",",
      "A,2025-07-01,3,0,,,JB,\"leaning,\nsee the 2025 book, page 12\"",
      "A,2025-07-01,0.5,0,,yes,JB,\"read twice:\n0.5, 0.5\"",
      "A,2025-09-30,3,0,,,JB,",
    ],
  }

  files.expect_report(
    "",
    """
      Mass balance from 2024-09-30 to 2025-09-30
      Balances are in metres of water equivalent (m w.e.), and a gain is positive.

      Stake  Elevation (m)  From        To          Redrills   Snow     Ice  Balance
      A               2500  2024-09-30  2025-09-30         1  0.000  -4.050   -4.050

      Band (m)      Area (km²)  Balance  Water (m³)  Extrapolated (km²)  Flag
      2400 to 2600       1.000   -4.050  -4,050,000               1.000  partly below and above

      Glacier: -4.050 m w.e. over 1.000 km², or 4,050,000 m³ of water lost.
      Extrapolated: 1.000 km² (100.0%) is outside the range of usable stakes, 2500 to 2500 m.

      """,
  )
}

// How many rows are read from these lines, or none if they're refused.
fn rows_read(lines: [List<Text>], line_end: Str) -> Int? {
  var count = 0
  text = lines.map(cells => cells.join(",")).join(line_end)
  each_row(text, [], _ => { count += 1 }) catch _ { return none }
  count
}

test "however ditto marks fall in a small sheet, it's refused or every row is read" {
  (width, height) = each((2, 6), (3, 4), (4, 4), (5, 3))
  filler = each("1", "x")
  for pattern in 0..1 << (width * height) {
    lines = List.filled_by(height, line => List.filled_by(width, column => {
      if (pattern >> (line * width + column)) & 1 == 1 { "\"" } else { "{filler}" }
    }))

    if rows_read(lines, "\n") is some(count) { expect (lines, count) == (lines, height - 1) }
  }
}

table Cell     | text: Str {
  empty        | ""
  number       | "1.5"
  word         | "wet"
  ditto        | "\""
  spaced_ditto | "\" "
  late_ditto   | " \""
  double_ditto | "\"\""
  triple_ditto | "\"\"\""
  quoted       | "\"wet, windy\""
  two_lines    | "\"wet,\nwindy\""
  padded_lines | "\"\nwet\n\""
}

table LineEnd | text: Str {
  lf          | "\n"
  crlf        | "\r\n"
  blank_line  | "\n\n"
}

// Most mixtures aren't CSV at all, so each run tries every way to mix two kinds of cell with
// dittos.
test "however ditto marks fall among other cells, a sheet is refused or every row is read" (
  one: Cell,
  other: Cell,
  line_end: LineEnd,
) {
  kinds = [Cell.ditto, one, other]
  for pattern in 0..3.pow(6) {
    cells = List.filled_by(6, at => "{kinds[pattern / 3.pow(at) % 3].text}")
    lines: List<List<Text>> = [["a", "b", "c", "d"], ["A"] + cells[..3], cells[3..] + ["B"]]
    if rows_read(lines, line_end.text) is some(count) { expect (lines, count) == (lines, 2) }
  }
}

table Phrase | text: Str {
  word       | "wet"
  list       | "wet, windy, cold"
  year       | "near the 2019 moraine"
  quotation  | "the \"\"red\"\" one"
}

data Remark { first: Phrase, second: Phrase?, starts_with_break: Bool, ends_with_break: Bool }

test "real notes are read, whatever their lines and commas" (
  remarks: [[Remark; 3]; 2],
  line_end: LineEnd,
) {
  var lines: List<List<Text>> = [["a", "b", "c"]]
  for row in remarks {
    lines.push(
      row
        .map(remark => {
          start = if remark.starts_with_break { line_end.text } else { "" }
          second = remark.second.map(phrase => ",{line_end.text}{phrase.text}") else ""
          end = if remark.ends_with_break { line_end.text } else { "" }
          "\"{start}{remark.first.text}{second}{end}\""
        })
        .list()
    )
  }

  expect rows_read(lines, line_end.text) == 2
}
