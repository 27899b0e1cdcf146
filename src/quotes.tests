// Stray quotes, such as ditto marks, must never lose a row, and real notes must still be read.
import server/scenarios
import ./harness { Files, band_header, header_with_rejected, reading_header }

const stray_quote = "a quote here takes in the next row; remove it, or keep its cell on one line"

test "ditto marks in a column of notes don't hide a redrill" with scenarios {
  files = Files {
    reading_header: "{reading_header},note",
    readings: [
      "A,2025-05-01,1,0,,,wet ice",
      `A,2025-07-01,3,0,,,"`,
      `A,2025-07-01,1,0,,yes,"`,
      "A,2025-09-01,3.5,0,,,",
    ],
  }

  files.expect_refusal("", "readings.csv: line 3: {stray_quote}")
}

// A year with a redrill in July, whose two rows end with these three cells each.
fn with_remarks(before: Str, after: Str) -> Files {
  Files {
    reading_header: "{reading_header},observer,weather,note",
    readings: [
      "A,2024-09-30,1.0,0,,,JB,sun,ok",
      "A,2025-07-01,3.0,0,,,{before}",
      "A,2025-07-01,0.5,0,,yes,{after}",
      "A,2025-09-30,3.0,0,,,JB,fog,ok",
    ],
  }
}

test "several ditto marks on a row don't hide a redrill" with scenarios {
  (before, after) = each(
    (`",","`, `",","`),
    (`JB,",ok`, `",","`),
    (`",","`, `JB,",ok`),
    (`",","`, `JB,slush 6",ok`),
    (`"`, `",fog,ok`),  // The first row is cut short too.
  )
  with_remarks(before, after).expect_refusal("", "readings.csv: line 3: {stray_quote}")
}

test "ditto marks on rejected rows don't hide a redrill" with scenarios {
  (first, second) = each(
    (`A,2025-07-01,",",",yes,yes`, `B,2025-07-01,",",",,yes`),
    (`A,2025-07-01,",,,yes,yes`, `",",",",",,yes`),
  )
  files = Files {
    stakes: ["A,2500", "B,2550"],
    reading_header: header_with_rejected,
    readings: ["A,2024-09-30,1,0,,,", first, second, "A,2025-09-30,3,0,,,"],
  }

  files.expect_refusal("", "readings.csv: line 3: {stray_quote}")
}

test "ditto marks don't hide a band" with scenarios {
  files = Files {
    ..with_remarks(",,", ",,"),
    band_header: "{band_header},source,year,by",
    bands: ["2400,2600,1,map,2020,JB", `2600,2800,1,",","`, `2800,3000,3,",","`],
  }

  files.expect_refusal("", "bands.csv: line 3: {stray_quote}")
}

test "a ditto mark in the header doesn't hide the first row" with scenarios {
  files = Files {
    reading_header: "{reading_header},\"",
    readings: [`A,2023-09-30,0,0,,,"`, "A,2024-09-30,1,0,,,", "A,2025-09-30,3,0,,,"],
  }

  files.expect_refusal("", "readings.csv: line 1: {stray_quote}")
}

test "real notes of several lines are read, however many commas a row's notes have" with scenarios {
  remarks = each(
    "JB,sun,\"tape read in cm,\nsee the 2025 book, page 12\"",
    "\"JB, KL, MN, OP\",\"sun, wind, fog, rain\",\"read twice:\n3.0, 3.1, 2.9\"",
    "JB,\"\n1.5, 1.6\n\",\"\nwet, windy, cold, late, dark, steep, icy, slow, tired\n\"",
    "JB,\"\n\",\"\nsee page 12,\"",
  )
  with_remarks(remarks, remarks).expect_total("", "-4.050")
}

test "real notes on both rows of a redrill are read" with scenarios {
  files = Files {
    reading_header: "{reading_header},observer,note",
    readings: [
      "A,2024-09-30,1,0,,,\"JB, KL\",",
      "A,2025-07-01,3,0,,,JB,\"leaning,\nsee the 2025 book, page 12\"",
      "A,2025-07-01,0.5,0,,yes,JB,\"read twice:\n0.5, 0.5\"",
      "A,2025-09-30,3,0,,,JB,",
    ],
  }

  files.expect_report(
    "",
    """
      Mass balance from 2024-09-30 to 2025-09-30
      Balances are in metres of water equivalent (m w.e.), and a gain is positive.

      Stake  Elevation (m)  From        To          Redrills   Snow     Ice  Balance
      A               2500  2024-09-30  2025-09-30         1  0.000  -4.050   -4.050

      Band (m)      Area (km²)  Balance  Water (m³)  Extrapolated (km²)  Flag
      2400 to 2600       1.000   -4.050  -4,050,000               1.000  partly below and above

      Glacier: -4.050 m w.e. over 1.000 km², or 4,050,000 m³ of water lost.
      Extrapolated: 1.000 km² (100.0%) is outside the range of usable stakes, 2500 to 2500 m.

      """,
  )
}
