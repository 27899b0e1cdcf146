// The whole command, on the limit of 400 days after the last end of summer in the seasons.
import server/scenarios
import ./harness { Files }

const snow_since_2024 = Files {
  readings: [
    "A,2022-09-30,3,0,,",
    "A,2023-09-30,3,0,,",
    "A,2024-09-30,2.6,0.4,500,",
    "A,2025-09-30,2.1,0.5,500,",
  ],
  seasons: ["2022-09-30,summer", "2023-09-30,summer"],
}

test "a period can't run on long after the seasons stop" with scenarios {
  snow_since_2024.expect_refusal(
    "{each("--from 2024-09-30", "--to 2025-09-30", "--from 2024-09-30 --csv")}",
    "the period ends on 2025-09-30, more than 400 days after the last end of summer in the seasons, "
      + "2023-09-30; add the later ones",
  )
}

type DaysAfter = Int where -300 <= it <= 1000
type Near = Int where -2 <= it <= 2

test "a period is refused just when it ends over 400 days after the last end of summer" (
  days: DaysAfter?,
  near: Near,
  is_end_given: Bool,
) with scenarios {
  days_after = days else (400 + near)
  end = time.Date { year: 2023, month: 9, day: 30 }.plus_days(days_after)
    else panic("that's by 2026")
  files = Files {
    readings: ["A,2022-09-30,1,0,,", "A,{end},2,0,,"],
    seasons: ["2023-09-30,summer", "2021-09-30,summer", "2022-09-30,summer"],
  }

  options = if is_end_given { "--to {end}" } else { "--from 2022-09-30" }
  if days_after > 400 {
    files.expect_refusal(
      options,
      "the period ends on {end}, more than 400 days after the last end of summer in the seasons, "
        + "2023-09-30; add the later ones",
    )
  } else {
    files.expect_total(options, "-0.900")
  }
}

test "the 400 days run to the period's end, even if a later reading stands for it" with scenarios {
  files = Files {
    readings: [
      "A,2022-09-30,3,0,,",
      "A,2023-09-30,2,1,500,",
      "A,2024-11-05,3.5,0,,",
    ],
    seasons: ["2022-09-30,summer", "2023-09-30,summer"],
  }

  files.expect_report(
    "--from 2023-09-30 --to 2024-11-03",
    """
      Mass balance from 2023-09-30 to 2024-11-03
      Balances are in metres of water equivalent (m w.e.), and a gain is positive.

      Stake  Elevation (m)  From        To          Redrills   Snow    Firn     Ice  Balance
      A               2500  2023-09-30  2024-11-05         0  0.000  -0.500  -0.450   -0.950

      Band (m)      Area (km²)  Balance  Water (m³)  Extrapolated (km²)  Flag
      2400 to 2600       1.000   -0.950    -950,000               1.000  partly below and above

      Glacier: -0.950 m w.e. over 1.000 km², or 950,000 m³ of water lost.
      Extrapolated: 1.000 km² (100.0%) is outside the range of usable stakes, 2500 to 2500 m.

      """,
  )
}

test "once the seasons are up to date, last summer's snow is firn" with scenarios {
  files = Files { ..snow_since_2024, seasons: snow_since_2024.seasons + ["2024-09-30,summer"] }
  files.expect_total("--from 2024-09-30", "+0.250")
}

test "the record stops with the seasons, however long the readings go on" with scenarios {
  outcome = snow_since_2024.run("--csv")
  expect outcome.exit_code == 0 and outcome.stderr == ""
  expect outcome.stdout.lines()[1..]
    == ["2022-09-30,2023-09-30,,,0.000000,0.000000,2500,100.0,1.000000"]
}
