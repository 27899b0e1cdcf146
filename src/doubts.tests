// Field books that leave room for doubt, so that they're refused or a stake is left out.
import time
import server/scenarios
import ./harness { Files, band_header, header_with_rejected, reading_header }

// The last row could be from before the reset or after it.
fn beside_rejected_redrill(mark: Str) -> Files {
  Files {
    reading_header: header_with_rejected,
    readings: ["A,2024-09-30,1,0,,,", "A,2025-09-30,85,0,,yes,yes", "A,2025-09-30,0.85,0,,{mark},"],
  }
}

test "a reading on the day of a rejected redrill has to say which came first" with scenarios {
  beside_rejected_redrill("").expect_refusal(
    "",
    "readings.csv: line 4: stake A's redrill on 2025-09-30 is on a rejected row, so redrilled can't be empty "
      + "here; put no if this was read before the reset, or yes if after",
  )
}

test "a reading that says it came before a rejected redrill is measured" with scenarios {
  beside_rejected_redrill("no").expect_total("", "+0.135")
}

test "a reading that says it came after a rejected redrill isn't a gain" with scenarios {
  outcome = beside_rejected_redrill("yes").run("")
  expect outcome.exit_code == 1
    and outcome.stderr.starts_with(
      "Stake A is left out: it wasn't read just before its redrill on 2025-09-30.\n"
    )
}

const rejected_last: List<Text> = [
  "A,2024-09-30,1,0,,,", "A,2025-09-29,2,0,,,", "A,2025-09-30,8.5,0,,,yes",
]

const near_miss =
  "readings.csv: line 1: a heading contains reject, but it must be exactly rejected; "
    + "it may hold an invisible character"

test "a heading that's nearly rejected doesn't bring the rejected rows back" with scenarios {
  heading = each("reject", "rejected\u{a0}", "\u{200b}rejected", "Is REJECTED?")
  Files { reading_header: "{reading_header},{heading}", readings: rejected_last }.expect_refusal(
    "",
    near_miss,
  )
}

test "a second byte-order mark doesn't bring the rejected rows back" with scenarios {
  files = Files {
    reading_header: "\u{feff}\u{feff}rejected,{reading_header}",
    readings: [",A,2024-09-30,1,0,,", ",A,2025-09-29,2,0,,", "yes,A,2025-09-30,8.5,0,,"],
  }

  files.expect_refusal("", near_miss)
}

test "other headings can contain reject, beside a rejected column or in another file"
    with scenarios {
  files = Files {
    reading_header: "why_rejected,{reading_header}, Rejected",
    readings: rejected_last.map(row => ",{row}"),
    band_header: "{band_header},reject",
    bands: ["2400,2600,1,yes"],
  }

  files.expect_total("", "-0.900")
}

const stray_quote = "a quote here takes in the next row; remove it, or keep its cell on one line"

// A year with a redrill in July, whose two rows end with these three cells each.
fn with_remarks(before: Str, after: Str) -> Files {
  Files {
    reading_header: "{reading_header},observer,weather,note",
    readings: [
      "A,2024-09-30,1.0,0,,,JB,sun,ok",
      "A,2025-07-01,3.0,0,,,{before}",
      "A,2025-07-01,0.5,0,,yes,{after}",
      "A,2025-09-30,3.0,0,,,JB,fog,ok",
    ],
  }
}

test "several ditto marks on a row don't hide a redrill" with scenarios {
  (before, after) = each(
    (`",","`, `",","`),
    (`JB,",ok`, `",","`),
    (`",","`, `JB,",ok`),
    (`",","`, `JB,slush 6",ok`),
    (`"`, `",fog,ok`),  // The first row is cut short too.
  )
  with_remarks(before, after).expect_refusal("", "readings.csv: line 3: {stray_quote}")
}

test "ditto marks on rejected rows don't hide a redrill" with scenarios {
  (first, second) = each(
    (`A,2025-07-01,",",",yes,yes`, `B,2025-07-01,",",",,yes`),
    (`A,2025-07-01,",,,yes,yes`, `",",",",",,yes`),
  )
  files = Files {
    stakes: ["A,2500", "B,2550"],
    reading_header: header_with_rejected,
    readings: ["A,2024-09-30,1,0,,,", first, second, "A,2025-09-30,3,0,,,"],
  }

  files.expect_refusal("", "readings.csv: line 3: {stray_quote}")
}

test "ditto marks don't hide a band" with scenarios {
  files = Files {
    ..with_remarks(",,", ",,"),
    band_header: "{band_header},source,year,by",
    bands: ["2400,2600,1,map,2020,JB", `2600,2800,1,",","`, `2800,3000,3,",","`],
  }

  files.expect_refusal("", "bands.csv: line 3: {stray_quote}")
}

test "a ditto mark in the header doesn't hide the first row" with scenarios {
  files = Files {
    reading_header: "{reading_header},\"",
    readings: [`A,2023-09-30,0,0,,,"`, "A,2024-09-30,1,0,,,", "A,2025-09-30,3,0,,,"],
  }

  files.expect_refusal("", "readings.csv: line 1: {stray_quote}")
}

test "real notes of several lines are read, however many commas a row's notes have" with scenarios {
  remarks = each(
    "JB,sun,\"tape read in cm,\nsee the 2025 book, page 12\"",
    "\"JB, KL, MN, OP\",\"sun, wind, fog, rain\",\"read twice:\n3.0, 3.1, 2.9\"",
    "JB,\"\n1.5, 1.6\n\",\"\nwet, windy, cold, late, dark, steep, icy, slow, tired\n\"",
    "JB,\"\n\",\"\nsee page 12,\"",
  )
  with_remarks(remarks, remarks).expect_total("", "-4.050")
}

const snow_since_2024 = Files {
  readings: [
    "A,2022-09-30,3,0,,",
    "A,2023-09-30,3,0,,",
    "A,2024-09-30,2.6,0.4,500,",
    "A,2025-09-30,2.1,0.5,500,",
  ],
  seasons: ["2022-09-30,summer", "2023-09-30,summer"],
}

test "a period can't run on long after the seasons stop" with scenarios {
  snow_since_2024.expect_refusal(
    "{each("--from 2024-09-30", "--to 2025-09-30", "--from 2024-09-30 --csv")}",
    "the period ends on 2025-09-30, more than 400 days after the last end of summer in the seasons, "
      + "2023-09-30; add the later ones",
  )
}

type DaysAfter = Int where -300 <= it <= 1000
type Near = Int where -2 <= it <= 2

test "a period is refused just when it ends over 400 days after the last end of summer" (
  days: DaysAfter?,
  near: Near,
  is_end_given: Bool,
) with scenarios {
  days_after = days else (400 + near)
  end = time.Date { year: 2023, month: 9, day: 30 }.plus_days(days_after)
    else panic("that's by 2026")
  files = Files {
    readings: ["A,2022-09-30,1,0,,", "A,{end},2,0,,"],
    seasons: ["2023-09-30,summer", "2021-09-30,summer", "2022-09-30,summer"],
  }

  options = if is_end_given { "--to {end}" } else { "--from 2022-09-30" }
  if days_after > 400 {
    files.expect_refusal(
      options,
      "the period ends on {end}, more than 400 days after the last end of summer in the seasons, "
        + "2023-09-30; add the later ones",
    )
  } else {
    files.expect_total(options, "-0.900")
  }
}

test "once the seasons are up to date, last summer's snow is firn" with scenarios {
  files = Files { ..snow_since_2024, seasons: snow_since_2024.seasons + ["2024-09-30,summer"] }
  files.expect_total("--from 2024-09-30", "+0.250")
}

test "the record stops with the seasons, however long the readings go on" with scenarios {
  outcome = snow_since_2024.run("--csv")
  expect outcome.exit_code == 0 and outcome.stderr == ""
  expect outcome.stdout.lines()[1..]
    == ["2022-09-30,2023-09-30,,,0.000000,0.000000,2500,100.0,1.000000"]
}
