// These tests run the real main on a simulated machine, which starts with the example's files.
import server/scenarios { CommandResult, read_file, run_command, write_file }
import ./harness { Files, band_header, file_text, reading_header, refusal, stake_header }

const example_stakes: [u8] = embed "../example/stakes.csv"
const example_readings: [u8] = embed "../example/readings.csv"
const example_bands: [u8] = embed "../example/bands.csv"
const example_report: [u8] = embed "../example/report.txt"
const example_record: [(Str, [u8])] = embed "../example/record/"

fn with_example(scene: fn()) {
  files: [(Str, [u8])] = [
    ("stakes.csv", example_stakes),
    ("readings.csv", example_readings),
    ("bands.csv", example_bands),
  ]
  scenarios.run(main, autostart: false, files: files, scene)
}

fn run_with(options: Str) -> CommandResult {
  run_command("--stakes stakes.csv --readings readings.csv --bands bands.csv {options}")
}

fn write_readings(rows: [Text]) { write_file("readings.csv", file_text(reading_header, rows)) }

test "the example's year" with scenarios {
  with_example(() => {
    expect run_with("") == CommandResult { stdout: example_report.utf8_lossy() }
  })
}

test "the example's record" with scenarios {
  scenarios.run(main, autostart: false, files: example_record, () => {
    expect run_with("--seasons seasons.csv").stdout == read_file("report.txt")
  })
}

test "--csv prints only rows, and names the stakes left out on standard error" with scenarios {
  with_example(() => {
    expect run_with("--csv") == CommandResult {
      stdout: """
        scope,from,to,bottom_m,top_m,area_km2,balance_m_we,water_m3,extrapolated_km2,flag
        band,2024-09-28,2025-09-27,2400,2600,0.400000,-3.195000,-1278000,0.100000,partly below
        band,2024-09-28,2025-09-27,2600,2800,1.000000,-1.845000,-1845000,0.000000,
        band,2024-09-28,2025-09-27,2800,3000,1.600000,-0.720000,-1152000,0.000000,
        band,2024-09-28,2025-09-27,3000,3200,1.500000,0.185000,277500,0.000000,
        band,2024-09-28,2025-09-27,3200,3400,0.500000,0.550000,275000,0.500000,above
        glacier,2024-09-28,2025-09-27,,,5.000000,-0.744500,-3722500,0.600000,

        """,
      stderr: "Stake S3 is left out: it wasn't read just before its redrill on 2025-09-27.\n",
    }
  })
}

test "--from and --to choose a season" with scenarios {
  with_example(() => {
    expect run_with("--to 2025-04-26").stdout.contains("4,677,500 m³ of water gained")
    expect run_with("--from 2025-04-26").stdout.contains("Glacier: -1.670 m w.e.")
  })
}

test "a stake that's left out doesn't count toward the range of the stakes" with scenarios {
  with_example(() => {
    expect run_with("--slack 0").stdout
      .ends_with("4.200 km² (84.0%) is outside the range of usable stakes, 2450 to 2700 m.\n")
  })
}

test "the options' densities are used" with scenarios {
  with_example(() => {
    write_readings(["S1,2025-05-01,1,1,,", "S1,2025-09-01,3,0,,"])
    expect run_with("--snow-density 500 --ice-density 917").stdout.contains("-0.500  -0.917")
  })
}

test "with no usable stake there's no total, and each stake's reason is given" with scenarios {
  with_example(() => {
    outcome = run_with("--to 2025-01-01")
    expect outcome.exit_code == 1 and outcome.stdout == ""
    expect outcome.stderr.count("is left out: it wasn't read on or near 2025-01-01.\n") == 5
    expect outcome.stderr.contains("no stake is usable from 2024-09-28 to 2025-01-01")
  })
}

test "the report gives the period that was asked for, and each stake its own dates" with scenarios {
  with_example(() => {
    lines = run_with("--from 2024-09-27 --to 2025-09-28").stdout
      .lines()
      .map(line => line.words().list().join(" "))
    expect lines[0] == "Mass balance from 2024-09-27 to 2025-09-28"
    expect lines[4] == "S1 2450 2024-09-28 2025-09-27 1 0.000 -3.600 -3.600"
  })
}

test "--csv lists the bands from the lowest up, and flags those on each side of the stakes"
    with scenarios {
  files = Files {
    stakes: ["A,2500", "B,2900"],
    readings: [
      "A,2024-09-30,1,0,,",
      "A,2025-09-30,3,0,,",
      "B,2024-09-30,3,0,,",
      "B,2025-09-30,2,1,500,",
    ],
    bands: ["2900,3000,1", "2400,2500,1", "2500,2900,2"],
  }

  files.expect_report(
    "--ice-density 917 --csv",
    """
      scope,from,to,bottom_m,top_m,area_km2,balance_m_we,water_m3,extrapolated_km2,flag
      band,2024-09-30,2025-09-30,2400,2500,1.000000,-1.834000,-1834000,1.000000,below
      band,2024-09-30,2025-09-30,2500,2900,2.000000,-0.667000,-1334000,0.000000,
      band,2024-09-30,2025-09-30,2900,3000,1.000000,0.500000,500000,1.000000,above
      glacier,2024-09-30,2025-09-30,,,4.000000,-0.667000,-2668000,2.000000,

      """,
  )
}

test "--csv keeps every place of a band's heights and areas" with scenarios {
  with_example(() => {
    write_readings(["S1,2025-05-01,1,0,,", "S1,2025-09-01,2,0,,"])
    write_file("bands.csv", "{band_header}\n2400.5,2433.125,0.123456\n")
    expect run_with("--csv").stdout.lines()[1]
      == "band,2025-05-01,2025-09-01,2400.5,2433.125,0.123456,-0.900000,-111110,0.123456,below"
  })
}

test "a stake with only a redrill is named, and its name can't forge a line" with scenarios {
  with_example(() => {
    name = "\"A\nGlacier\""
    write_file("stakes.csv", "{stake_header}\n{name},2450\n")
    write_readings(["{name},2025-05-01,3,0,,", "{name},2025-05-02,1,0,,yes"])
    expect run_with("").stderr.lines()[0]
      == "Stake A\u{fffd}Glacier is left out: it has no two visits to compare in this period."
  })
}

test "a period needs two dates, in order" with scenarios {
  with_example(() => {
    expect run_with("--from 2025-09-27")
      == refusal(1, "the period from 2025-09-27 to 2025-09-27 has to end after it starts")

    write_readings([])
    expect run_with("") == refusal(1, "readings.csv: there are no readings")
  })
}

test "a mistake in a file is refused with its place" with scenarios {
  with_example(() => {
    write_file("bands.csv", "{band_header}\n2000,2200,1\n2100,2300,1\n")
    expect run_with("") == refusal(1, "bands.csv: line 3: this band overlaps the one at line 2")

    write_file("readings.csv", reading_header.replace("redrilled", "redrill"))
    expect run_with("") == refusal(
      1,
      "readings.csv: there's no column redrilled; the first line needs {reading_header}",
    )

    write_file("stakes.csv", "{stake_header}\nS1,2450\nS1,2700\n")
    expect run_with("") == refusal(1, "stakes.csv: line 3: stake S1 is listed twice")
  })
}

test "a second file of one kind doesn't silently replace the first" with scenarios {
  with_example(() => {
    (option, file) =
      each(("--stakes", "stakes.csv"), ("--readings", "readings.csv"), ("--bands", "bands.csv"))
    expect run_with("{option} {file}") == refusal(2, "{option} was given twice (see --help)")
  })
}

test "a wrong command line or a missing file exits with 2" with scenarios {
  with_example(() => {
    expect run_command("--stakes none --readings readings.csv --bands bands.csv")
      == refusal(2, "none: no such file or folder")
    expect run_with("--ice-density 0.9").exit_code == 2
    expect run_command("").exit_code == 2
  })
}

test "--help names the readings' optional column" with scenarios {
  with_example(() => {
    expect run_command("--help").stdout.contains("{reading_header}[,rejected]")
  })
}

test "--help names the limit on snow across a redrill" with scenarios {
  with_example(() => {
    expect run_command("--help").stdout.contains("--max-snow-change METRES")
  })
}

test "a limit outside its range is refused" with scenarios {
  with_example(() => {
    expect run_with("--redrill-gap 0").exit_code == 0
    expect run_with("--max-ice-drop 0").exit_code == 0
    expect run_with("--max-ice-drop 100").exit_code == 0
    expect run_with("--max-snow-change 0").exit_code == 0
    expect run_with("--max-snow-change 100").exit_code == 0

    option = each(
      "--redrill-gap -1",
      "--redrill-gap 1.5",
      "--max-ice-drop -0.001",
      "--max-ice-drop 100.001",
      "--max-snow-change -0.001",
      "--max-snow-change 100.001",
    )
    expect run_with(option).exit_code == 2
  })
}
