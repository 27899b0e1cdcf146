// The whole command, on rejected rows, rejected redrills and the `rejected` column's heading.
import server/scenarios
import ./harness { Files, band_header, header_with_rejected, reading_header }

// Each test gives it readings.
const two_stakes = Files {
  stakes: ["A,2500", "B,2900"],
  reading_header: header_with_rejected,
  readings: [],
  bands: ["2400,2700,1", "2700,3000,2"],
}

const two_years: List<Text> = ["2023-09-30,summer", "2024-09-30,summer", "2025-09-30,summer"]

test "a rejected length doesn't cost the stake its year" with scenarios {
  files = Files {
    ..two_stakes,
    readings: [
      "A,2024-09-30,0.4,0,,,",
      "A,2025-06-15,85,0,,,yes",
      "A,2025-09-30,3.2,0,,,",
      "B,2024-09-30,2.0,0,,,",
      "B,2025-09-30,2.6,0,,,no",
    ],
  }

  files.expect_report(
    "",
    """
      Mass balance from 2024-09-30 to 2025-09-30
      Balances are in metres of water equivalent (m w.e.), and a gain is positive.

      Stake  Elevation (m)  From        To          Redrills   Snow     Ice  Balance
      A               2500  2024-09-30  2025-09-30         0  0.000  -2.520   -2.520
      B               2900  2024-09-30  2025-09-30         0  0.000  -0.540   -0.540

      Band (m)      Area (km²)  Balance  Water (m³)  Extrapolated (km²)  Flag
      2400 to 2700       1.000   -2.190  -2,190,000               0.333  partly below
      2700 to 3000       2.000   -0.870  -1,740,000               0.667  partly above

      Glacier: -1.310 m w.e. over 3.000 km², or 3,930,000 m³ of water lost.
      Extrapolated: 1.000 km² (33.3%) is outside the range of usable stakes, 2500 to 2900 m.

      """,
  )
}

test "a rejected row doesn't stand for the period's end" with scenarios {
  files = Files {
    ..two_stakes,
    stakes: ["A,2500", "B,2900", "C,2700"],
    readings: [
      "A,2024-09-30,0.4,0,,,",
      "A,2025-09-30,3.2,0,,,",
      "B,2024-09-30,2.0,0,,,",
      "B,2025-09-30,2.6,0,,,no",
      "C,2024-09-30,1.0,0,,,",
      "C,2025-07-15,1.5,0,,,",
      "C,2025-09-30,1.1,0,,,yes",
    ],
  }

  files.expect_report(
    "",
    """
      Mass balance from 2024-09-30 to 2025-09-30
      Balances are in metres of water equivalent (m w.e.), and a gain is positive.

      Stake  Elevation (m)  From        To          Redrills   Snow     Ice  Balance
      A               2500  2024-09-30  2025-09-30         0  0.000  -2.520   -2.520
      B               2900  2024-09-30  2025-09-30         0  0.000  -0.540   -0.540
      Stake C is left out: it wasn't read on or near 2025-09-30.

      Band (m)      Area (km²)  Balance  Water (m³)  Extrapolated (km²)  Flag
      2400 to 2700       1.000   -2.190  -2,190,000               0.333  partly below
      2700 to 3000       2.000   -0.870  -1,740,000               0.667  partly above

      Glacier: -1.310 m w.e. over 3.000 km², or 3,930,000 m³ of water lost.
      Extrapolated: 1.000 km² (33.3%) is outside the range of usable stakes, 2500 to 2900 m.

      """,
  )
}

test "rejected rows can hold anything, and share a day with a reading" with scenarios {
  files = Files {
    ..two_stakes,
    readings: [
      "A,2024-09-30,0.4,0,,,",
      "A,2025-04-30,leaning,?,4000,,yes",
      "A,2025-04-30,-1.2,1.6,400,,",
      "A,2025-04-30,-0.9,1.3,,,YES",
      "B,2024-09-30,2.0,0,,,",
      "B,2025-04-30,,,,,yes",
      "B,2025-04-30,-0.4,2.4,400,,",
    ],
  }

  files.expect_report(
    "",
    """
      Mass balance from 2024-09-30 to 2025-04-30
      Balances are in metres of water equivalent (m w.e.), and a gain is positive.

      Stake  Elevation (m)  From        To          Redrills    Snow    Ice  Balance
      A               2500  2024-09-30  2025-04-30         0  +0.640  0.000   +0.640
      B               2900  2024-09-30  2025-04-30         0  +0.960  0.000   +0.960

      Band (m)      Area (km²)  Balance  Water (m³)  Extrapolated (km²)  Flag
      2400 to 2700       1.000   +0.693     693,333               0.333  partly below
      2700 to 3000       2.000   +0.907   1,813,334               0.667  partly above

      Glacier: +0.836 m w.e. over 3.000 km², or 2,506,667 m³ of water gained.
      Extrapolated: 1.000 km² (33.3%) is outside the range of usable stakes, 2500 to 2900 m.

      """,
  )
}

test "rejected rows don't count toward the default period" with scenarios {
  files = Files {
    ..two_stakes,
    reading_header: "rejected,{reading_header}",
    readings: [
      "yes,A,2024-09-12,0.1,0,,",
      ",A,2024-09-30,0.4,0,,",
      ",A,2025-09-30,3.2,0,,",
      ",B,2024-09-30,2.0,0,,",
      "no,B,2025-09-30,2.6,0,,",
      "yes,B,2025-10-20,2.9,0,,",
    ],
  }

  files.expect_report(
    "",
    """
      Mass balance from 2024-09-30 to 2025-09-30
      Balances are in metres of water equivalent (m w.e.), and a gain is positive.

      Stake  Elevation (m)  From        To          Redrills   Snow     Ice  Balance
      A               2500  2024-09-30  2025-09-30         0  0.000  -2.520   -2.520
      B               2900  2024-09-30  2025-09-30         0  0.000  -0.540   -0.540

      Band (m)      Area (km²)  Balance  Water (m³)  Extrapolated (km²)  Flag
      2400 to 2700       1.000   -2.190  -2,190,000               0.333  partly below
      2700 to 3000       2.000   -0.870  -1,740,000               0.667  partly above

      Glacier: -1.310 m w.e. over 3.000 km², or 3,930,000 m³ of water lost.
      Extrapolated: 1.000 km² (33.3%) is outside the range of usable stakes, 2500 to 2900 m.

      """,
  )
}

test "a rejected row doesn't stand for an end of summer" with scenarios {
  files = Files {
    ..two_stakes,
    readings: [
      "A,2023-09-30,0.4,0,,,",
      "A,2024-09-30,2.4,0,,,",
      "A,2024-09-30,0.5,0,,yes,",
      "A,2025-09-30,4.5,0,,,",
      "B,2023-09-30,3.0,0,,,",
      "B,2024-09-30,2.15,85,500,,yes",
      "B,2024-10-01,2.2,0.8,500,,",
      "B,2025-09-30,3.6,0,,,",
    ],
    seasons: two_years,
  }

  files.expect_report(
    "",
    """
      Mass balance from 2023-09-30 to 2025-09-30
      Balances are in metres of water equivalent (m w.e.), and a gain is positive.

      From        To          Winter  Summer  Annual  Cumulative  ELA (m)  AAR (%)  Extrapolated (km²)
      2023-09-30  2024-09-30       -       -  -0.456      -0.456     2827     38.4               1.000
      2024-09-30  2025-09-30       -       -  -1.974      -2.430    >2900      0.0               1.000

      """,
  )
}

test "a value that's neither yes nor no is refused at its line" with scenarios {
  files = Files {
    ..two_stakes,
    readings: [
      "A,2024-09-30,0.4,0,,,",
      "A,2025-09-30,3.2,0,,,",
      "B,2024-09-30,2.0,0,,,",
      "B,2025-09-30,2.6,0,,,no",
      "A,2025-06-15,1.4,0,,,maybe",
    ],
  }

  files.expect_refusal(
    "",
    "readings.csv: line 6: rejected is \"maybe\", but must be yes, no or empty",
  )
}

test "a rejected row's stake has to be listed" with scenarios {
  files = Files {
    ..two_stakes,
    readings: [
      "A,2024-09-30,0.4,0,,,",
      "A,2025-09-30,3.2,0,,,",
      "B,2024-09-30,2.0,0,,,",
      "B,2025-09-30,2.6,0,,,no",
      "B,2025-06-15,2.1,0,,,yes",
      "Z,2025-06-15,1.4,0,,,yes",
    ],
  }

  files.expect_refusal(
    "",
    "readings.csv: line 7: stake is \"Z\", but must be a name from the stakes file",
  )
}

test "a file with only rejected rows has no readings" with scenarios {
  files = Files { ..two_stakes, readings: ["A,2024-09-30,0.4,0,,,yes", "A,2025-09-30,3.2,0,,,yes"] }
  files.expect_refusal("", "readings.csv: there are no readings")
}

// Stake A loses 2 m of ice by July, and is reset by less than the 2 m that then melt. So if the
// rejected row were only skipped, no limit would notice.
const rejected_redrill = Files {
  ..two_stakes,
  readings: [
    "A,2024-09-30,0.4,0,,,",
    "A,2025-07-01,2.4,0,,no,",
    "A,2025-07-01,leaning,0,,yes,yes",
    "A,2025-09-30,3.0,0,,,",
    "B,2024-09-30,2.0,0,,,",
    "B,2025-09-30,2.6,0,,,",
  ],
}

test "a redrill whose reading is rejected doesn't hide melt" with scenarios {
  rejected_redrill.expect_report(
    "",
    """
      Mass balance from 2024-09-30 to 2025-09-30
      Balances are in metres of water equivalent (m w.e.), and a gain is positive.

      Stake  Elevation (m)  From        To          Redrills   Snow     Ice  Balance
      B               2900  2024-09-30  2025-09-30         0  0.000  -0.540   -0.540
      Stake A is left out: it was redrilled between 2025-07-01 and 2025-09-30, and the marked row is rejected.

      Band (m)      Area (km²)  Balance  Water (m³)  Extrapolated (km²)  Flag
      2400 to 2700       1.000   -0.540    -540,000               1.000  below
      2700 to 3000       2.000   -0.540  -1,080,000               2.000  partly below and above

      Glacier: -0.540 m w.e. over 3.000 km², or 1,620,000 m³ of water lost.
      Extrapolated: 3.000 km² (100.0%) is outside the range of usable stakes, 2900 to 2900 m.

      """,
  )
}

test "a rejected redrill is joined to a reading within the gap, whether it's marked or not"
    with scenarios {
  again = each("A,2025-07-01,1.0,0,,yes,", "A,2025-07-04,1.0,0,,yes,", "A,2025-07-04,1.0,0,,,")
  files = Files { ..two_stakes, readings: rejected_redrill.readings + [again] }
  files.expect_report(
    "",
    """
      Mass balance from 2024-09-30 to 2025-09-30
      Balances are in metres of water equivalent (m w.e.), and a gain is positive.

      Stake  Elevation (m)  From        To          Redrills   Snow     Ice  Balance
      A               2500  2024-09-30  2025-09-30         1  0.000  -3.600   -3.600
      B               2900  2024-09-30  2025-09-30         0  0.000  -0.540   -0.540

      Band (m)      Area (km²)  Balance  Water (m³)  Extrapolated (km²)  Flag
      2400 to 2700       1.000   -3.090  -3,090,000               0.333  partly below
      2700 to 3000       2.000   -1.050  -2,100,000               0.667  partly above

      Glacier: -1.730 m w.e. over 3.000 km², or 5,190,000 m³ of water lost.
      Extrapolated: 1.000 km² (33.3%) is outside the range of usable stakes, 2500 to 2900 m.

      """,
  )
}

test "a rejected redrill costs a stake only the year that spans it" with scenarios {
  files = Files {
    ..two_stakes,
    readings: rejected_redrill.readings + ["A,2023-09-30,-0.6,0,,,"],
    seasons: two_years,
  }

  files.expect_report(
    "",
    """
      Mass balance from 2023-09-30 to 2025-09-30
      Balances are in metres of water equivalent (m w.e.), and a gain is positive.

      From        To          Winter  Summer  Annual  Cumulative  ELA (m)  AAR (%)  Extrapolated (km²)
      2023-09-30  2024-09-30       -       -  -0.900      -0.900    >2500      0.0               3.000
      2024-09-30  2025-09-30       -       -  -0.540      -1.440    >2900      0.0               3.000
      2023-09-30 to 2024-09-30: Stake B is left out: it wasn't read on or near 2023-09-30.
      2024-09-30 to 2025-09-30: Stake A is left out: it was redrilled between 2025-07-01 and 2025-09-30, and the marked row is rejected.

      """,
  )
}

test "a reading that inherits a mark shares a density, and meets the gap and the snow limit"
    with scenarios {
  files = Files {
    stakes: ["A,2500", "B,2600", "C,2700"],
    reading_header: header_with_rejected,
    readings: [
      "A,2024-09-30,3,0,,,",
      "A,2025-04-28,1,2,450,no,",
      "A,2025-04-28,85,2,300,yes,yes",
      "A,2025-05-01,2,2,,,",
      "A,2025-09-30,5,0,,,",
      "B,2024-09-30,3,0,,,",
      "B,2025-04-28,1,2,450,no,",
      "B,2025-04-28,85,2,,yes,yes",
      "B,2025-05-02,2,3,,,",
      "B,2025-09-30,5,0,,,",
      "C,2024-09-30,3,0,,,",
      "C,2025-04-28,1,2,450,no,",
      "C,2025-04-28,85,2,,yes,yes",
      "C,2025-05-01,2,3,,,",
      "C,2025-09-30,5,0,,,",
    ],
    bands: ["2500,2700,1"],
  }

  files.expect_report(
    "--snow-density 350",
    """
      Mass balance from 2024-09-30 to 2025-09-30
      Balances are in metres of water equivalent (m w.e.), and a gain is positive.

      Stake  Elevation (m)  From        To          Redrills   Snow     Ice  Balance
      A               2500  2024-09-30  2025-09-30         1  0.000  -0.900   -0.900
      Stake B is left out: it was redrilled between 2025-04-28 and 2025-05-02, and the marked row is rejected.
      Stake C is left out: its snow changed from 2.000 m to 3.000 m at its redrill on 2025-05-01.

      Band (m)      Area (km²)  Balance  Water (m³)  Extrapolated (km²)  Flag
      2500 to 2700       1.000   -0.900    -900,000               1.000  above

      Glacier: -0.900 m w.e. over 1.000 km², or 900,000 m³ of water lost.
      Extrapolated: 1.000 km² (100.0%) is outside the range of usable stakes, 2500 to 2500 m.

      """,
  )
}

test "a reading that inherits a mark is joined before its own day's redrill" with scenarios {
  files = Files {
    reading_header: header_with_rejected,
    readings: [
      "A,2025-09-30,2.5,0,,,",
      "A,2025-07-03,0.5,0,,yes,",
      "A,2025-07-03,1.5,0,,,",
      "A,2025-07-02,bent,,,yes,yes",
      "A,2025-07-01,3,0,,,",
      "A,2024-09-30,1,0,,,",
    ],
  }

  files.expect_report(
    "",
    """
      Mass balance from 2024-09-30 to 2025-09-30
      Balances are in metres of water equivalent (m w.e.), and a gain is positive.

      Stake  Elevation (m)  From        To          Redrills   Snow     Ice  Balance
      A               2500  2024-09-30  2025-09-30         2  0.000  -3.600   -3.600

      Band (m)      Area (km²)  Balance  Water (m³)  Extrapolated (km²)  Flag
      2400 to 2600       1.000   -3.600  -3,600,000               1.000  partly below and above

      Glacier: -3.600 m w.e. over 1.000 km², or 3,600,000 m³ of water lost.
      Extrapolated: 1.000 km² (100.0%) is outside the range of usable stakes, 2500 to 2500 m.

      """,
  )
}

// The last row could be from before the reset or after it.
fn beside_rejected_redrill(mark: Str) -> Files {
  Files {
    reading_header: header_with_rejected,
    readings: ["A,2024-09-30,1,0,,,", "A,2025-09-30,85,0,,yes,yes", "A,2025-09-30,0.85,0,,{mark},"],
  }
}

test "a reading on the day of a rejected redrill has to say which came first" with scenarios {
  beside_rejected_redrill("").expect_refusal(
    "",
    "readings.csv: line 4: stake A's redrill on 2025-09-30 is on a rejected row, so redrilled can't be empty "
      + "here; put no if this was read before the reset, or yes if after",
  )
}

test "a reading that says it came before a rejected redrill is measured" with scenarios {
  beside_rejected_redrill("no").expect_total("", "+0.135")
}

test "a reading that says it came after a rejected redrill isn't a gain" with scenarios {
  outcome = beside_rejected_redrill("yes").run("")
  expect outcome.exit_code == 1
    and outcome.stderr.starts_with(
      "Stake A is left out: it wasn't read just before its redrill on 2025-09-30.\n"
    )
}

test "an empty mark beside a rejected redrill is refused after a later line's mistake"
    with scenarios {
  files = Files {
    reading_header: header_with_rejected,
    readings: [
      "A,2024-09-30,1,0,,,",
      "A,2025-07-01,3,0,,,",
      "A,2025-07-01,85,0,,yes,yes",
      "A,2025-09-30,2,0,,,",
      "A,2025-09-30,2.1,0,,,",
    ],
  }

  files.expect_refusal(
    "",
    "readings.csv: line 6: stake A was already read on 2025-09-30, at line 5; "
      + "a day can have one reading before a redrill, and one marked redrilled after it",
  )
}

const rejected_last: List<Text> = [
  "A,2024-09-30,1,0,,,", "A,2025-09-29,2,0,,,", "A,2025-09-30,8.5,0,,,yes",
]

const near_miss =
  "readings.csv: line 1: a heading contains reject, but it must be exactly rejected; "
    + "it may hold an invisible character"

test "a heading that's nearly rejected doesn't bring the rejected rows back" with scenarios {
  heading = each("reject", "rejected\u{a0}", "\u{200b}rejected", "Is REJECTED?")
  Files { reading_header: "{reading_header},{heading}", readings: rejected_last }.expect_refusal(
    "",
    near_miss,
  )
}

test "a second byte-order mark doesn't bring the rejected rows back" with scenarios {
  files = Files {
    reading_header: "\u{feff}\u{feff}rejected,{reading_header}",
    readings: [",A,2024-09-30,1,0,,", ",A,2025-09-29,2,0,,", "yes,A,2025-09-30,8.5,0,,"],
  }

  files.expect_refusal("", near_miss)
}

test "other headings can contain reject, beside a rejected column or in another file"
    with scenarios {
  files = Files {
    reading_header: "why_rejected,{reading_header}, Rejected",
    readings: rejected_last.map(row => ",{row}"),
    band_header: "{band_header},reject",
    bands: ["2400,2600,1,yes"],
  }

  files.expect_total("", "-0.900")
}

test "a second rejected column is refused at its line" with scenarios {
  files = Files {
    ..two_stakes,
    reading_header: "Rejected,{header_with_rejected}",
    readings: [",A,2024-09-30,0.4,0,,,"],
  }

  files.expect_refusal("", "readings.csv: line 1: more than one column is headed rejected")
}
