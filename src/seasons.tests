// The whole command, on the limit of 400 days after the last end of summer in the seasons.
import server/scenarios
import ./harness { Files }

const snow_since_2024 = Files {
  readings: [
    "A,2022-09-30,3,0,,",
    "A,2023-09-30,3,0,,",
    "A,2024-09-30,2.6,0.4,500,",
    "A,2025-09-30,2.1,0.5,500,",
  ],
  seasons: ["2022-09-30,summer", "2023-09-30,summer"],
}

test "a period can't run on long after the seasons stop" with scenarios {
  snow_since_2024.expect_refusal(
    "{each("--from 2024-09-30", "--to 2025-09-30", "--from 2024-09-30 --csv")}",
    "the period ends on 2025-09-30, more than 400 days after the last end of summer in the seasons, "
      + "2023-09-30; add the later ones",
  )
}

type DaysAfter = Int where -300 <= it <= 1000
type Near = Int where -2 <= it <= 2

test "a period is refused just when it ends over 400 days after the last end of summer" (
  days: DaysAfter?,
  near: Near,
  is_end_given: Bool,
) with scenarios {
  days_after = days else (400 + near)
  end = time.Date { year: 2023, month: 9, day: 30 }.plus_days(days_after)
    else panic("that's by 2026")
  files = Files {
    readings: ["A,2022-09-30,1,0,,", "A,{end},2,0,,"],
    seasons: ["2023-09-30,summer", "2021-09-30,summer", "2022-09-30,summer"],
  }

  options = if is_end_given { "--to {end}" } else { "--from 2022-09-30" }
  if days_after > 400 {
    files.expect_refusal(
      options,
      "the period ends on {end}, more than 400 days after the last end of summer in the seasons, "
        + "2023-09-30; add the later ones",
    )
  } else {
    files.expect_total(options, "-0.900")
  }
}

test "once the seasons are up to date, last summer's snow is firn" with scenarios {
  files = Files { ..snow_since_2024, seasons: snow_since_2024.seasons + ["2024-09-30,summer"] }
  files.expect_total("--from 2024-09-30", "+0.250")
}

test "the record stops with the seasons, however long the readings go on" with scenarios {
  outcome = snow_since_2024.run("--csv")
  expect outcome.exit_code == 0 and outcome.stderr == ""
  expect outcome.stdout.lines()[1..]
    == ["2022-09-30,2023-09-30,,,0.000000,0.000000,2500,100.0,1.000000"]
}
