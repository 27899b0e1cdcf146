// The whole command, on glaciers that were read for several years: their firn, and their record.
import server/scenarios { CommandResult }
import ./harness { Files }

// Stake C keeps snow for two summers, and then loses it all.
const three_years = Files {
  stakes: ["A,2500", "B,2800", "C,3100"],
  readings: [
    "A,2022-09-30,1.0,0,,",
    "A,2023-04-30,-1.0,2.0,400,",
    "A,2023-09-30,3.0,0,,",
    "A,2023-09-30,0.5,0,,yes",
    "A,2024-04-30,-1.5,2.0,400,",
    "A,2024-09-30,3.0,0,,",
    "A,2024-09-30,0.5,0,,yes",
    "A,2025-04-30,-0.5,1.0,400,",
    "A,2025-09-30,4.5,0,,",
    "B,2022-09-30,2.0,0,,",
    "B,2023-04-30,-0.5,2.5,400,",
    "B,2023-09-30,2.5,0,,",
    "B,2024-04-30,0.0,2.5,400,",
    "B,2024-09-30,3.5,0,,",
    "B,2025-04-30,2.0,1.5,400,",
    "B,2025-09-30,6.0,0,,",
    "C,2022-10-01,5.0,0,,",
    "C,2023-04-30,2.0,3.0,400,",
    "C,2023-10-01,3.8,1.2,500,",
    "C,2024-04-30,0.8,3.0,400,",
    "C,2024-09-30,3.3,0.5,600,",
    "C,2025-04-30,1.3,2.0,400,",
    "C,2025-09-30,5.4,0,,",
  ],
  bands: ["2400,2700,1", "2700,3000,2", "3000,3300,1"],
  seasons: [
    "2022-09-30,summer", "2023-04-30,winter", "2023-09-30,summer", "2024-04-30,winter",
    "2024-09-30,summer", "2025-04-30,winter", "2025-09-30,summer",
  ],
}

test "layers from before the period melt at their own densities" with scenarios {
  three_years.expect_report(
    "--from 2024-09-30 --to 2025-09-30",
    """
      Mass balance from 2024-09-30 to 2025-09-30
      Balances are in metres of water equivalent (m w.e.), and a gain is positive.

      Stake  Elevation (m)  From        To          Redrills   Snow    Firn     Ice  Balance
      A               2500  2024-09-30  2025-09-30         1  0.000   0.000  -3.600   -3.600
      B               2800  2024-09-30  2025-09-30         0  0.000   0.000  -2.250   -2.250
      C               3100  2024-09-30  2025-09-30         0  0.000  -0.900  -0.360   -1.260

      Band (m)      Area (km²)  Balance  Water (m³)  Extrapolated (km²)  Flag
      2400 to 2700       1.000   -3.300  -3,300,000               0.333  partly below
      2700 to 3000       2.000   -2.105  -4,210,000               0.000
      3000 to 3300       1.000   -1.315  -1,315,000               0.667  partly above

      Glacier: -2.206 m w.e. over 4.000 km², or 8,825,000 m³ of water lost.
      Extrapolated: 1.000 km² (25.0%) is outside the range of usable stakes, 2500 to 3100 m.

      """,
  )
}

test "a redrill at the end of summer gives the layer, and a later one doesn't move it"
    with scenarios {
  files = Files {
    stakes: ["A,2500", "B,3000"],
    readings: [
      "A,2023-09-30,3.0,0,,",
      "A,2024-09-30,2.0,1.0,500,",
      "A,2024-10-01,4.0,1.2,550,yes",
      "A,2025-09-30,5.5,0,,",
      "B,2023-09-30,3.0,0,,",
      "B,2024-09-30,1.0,2.0,500,",
      "B,2025-07-31,1.8,0,,",
      "B,2025-07-31,0.3,0,,yes",
      "B,2025-09-30,1.0,0,,",
    ],
    bands: ["2500,2750,1", "2750,3000,3"],
    seasons: ["2023-09-30,summer", "2024-09-30,summer", "2025-09-30,summer"],
  }

  files.expect_report(
    "--to 2025-09-30",
    """
      Mass balance from 2023-09-30 to 2025-09-30
      Balances are in metres of water equivalent (m w.e.), and a gain is positive.

      Stake  Elevation (m)  From        To          Redrills    Snow    Firn     Ice  Balance
      A               2500  2023-09-30  2025-09-30         1  +0.500  -0.660  -0.270   -0.430
      B               3000  2023-09-30  2025-09-30         1  +1.000  -0.750   0.000   +0.250

      Band (m)      Area (km²)  Balance  Water (m³)  Extrapolated (km²)  Flag
      2500 to 2750       1.000   -0.260    -260,000               0.000
      2750 to 3000       3.000   +0.080     240,000               0.000

      Glacier: -0.005 m w.e. over 4.000 km², or 20,000 m³ of water lost.
      Extrapolated: 0.000 km² (0.0%) is outside the range of usable stakes, 2500 to 3000 m.

      """,
  )
}

test "the surface comes back up, leaves ice between layers and ignores a mistyped length"
    with scenarios {
  files = Files {
    stakes: ["A,2500", "B,2750", "C,3000"],
    readings: [
      "A,2022-09-30,2.0,1.0,500,",
      "A,2023-07-31,2.4,0,,",
      "A,2023-08-31,2.1,0,,",
      "A,2023-09-30,2.2,0,,",
      "A,2024-09-30,2.2,0,,",
      "A,2025-09-30,3.2,0,,",
      "B,2022-09-30,2.0,1.0,500,",
      "B,2023-09-30,1.4,0.4,600,",
      "B,2024-09-30,1.4,0,,",
      "B,2025-09-30,2.4,0,,",
      "C,2022-09-30,0.85,1.0,500,",
      "C,2023-07-31,85,0,,",
      "C,2023-09-30,0.85,0,,",
      "C,2024-09-30,0.85,0,,",
      "C,2025-09-30,1.45,0,,",
    ],
    bands: ["2500,2750,1", "2750,3000,3"],
    seasons: ["2022-09-30,summer", "2023-09-30,summer", "2024-09-30,summer", "2025-09-30,summer"],
  }

  files.expect_report(
    "--from 2024-09-30",
    """
      Mass balance from 2024-09-30 to 2025-09-30
      Balances are in metres of water equivalent (m w.e.), and a gain is positive.

      Stake  Elevation (m)  From        To          Redrills   Snow    Firn     Ice  Balance
      A               2500  2024-09-30  2025-09-30         0  0.000  -0.400  -0.180   -0.580
      B               2750  2024-09-30  2025-09-30         0  0.000  -0.440  -0.180   -0.620
      C               3000  2024-09-30  2025-09-30         0  0.000  -0.300   0.000   -0.300

      Band (m)      Area (km²)  Balance  Water (m³)  Extrapolated (km²)  Flag
      2500 to 2750       1.000   -0.600    -600,000               0.000
      2750 to 3000       3.000   -0.460  -1,380,000               0.000

      Glacier: -0.495 m w.e. over 4.000 km², or 1,980,000 m³ of water lost.
      Extrapolated: 0.000 km² (0.0%) is outside the range of usable stakes, 2500 to 3000 m.

      """,
  )
}

test "a year's second end of winter is refused at its line" with scenarios {
  files = Files {
    ..three_years,
    seasons: ["2022-09-30,summer", "2023-04-30,winter", "2023-09-30,summer", "2023-05-20,winter"],
  }

  expect files.run(each("", "--to 2023-09-30")) == CommandResult {
    exit_code: 1,
    stderr: "mass-balance: seasons.csv: line 5: the year from 2022-09-30 to 2023-09-30 already has "
      + "an end of winter, at line 3\n",
  }
}

test "the record has a row for each year" with scenarios {
  three_years.expect_report(
    "",
    """
      Mass balance from 2022-09-30 to 2025-09-30
      Balances are in metres of water equivalent (m w.e.), and a gain is positive.

      From        To          Winter  Summer  Annual  Cumulative  ELA (m)  AAR (%)  Extrapolated (km²)
      2022-09-30  2023-09-30  +1.025  -1.410  -0.385      -0.385     2929     36.9               1.000
      2023-09-30  2024-09-30  +1.025  -1.808  -0.783      -1.169     3025     22.9               1.000
      2024-09-30  2025-09-30  +0.625  -2.831  -2.206      -3.375    >3100      0.0               1.000

      """,
  )
}

// It lacks three ends of winter, a winter's reading and all of one summer's.
const patchy = Files {
  stakes: ["A,2500", "B,3000"],
  readings: [
    "A,2020-09-30,3.0,0,,",
    "A,2021-04-30,1.0,2.0,400,",
    "A,2021-09-30,2.6,0.4,500,",
    "A,2022-09-30,5.0,0,,",
    "A,2023-04-30,3.0,2.0,400,",
    "A,2024-09-30,8.0,0,,",
    "A,2025-09-30,9.0,0,,",
    "B,2020-09-30,4.0,0,,",
    "B,2021-04-30,,,,",
    "B,2021-09-30,2.0,2.0,500,",
    "B,2022-09-30,2.8,0,,",
    "B,2023-04-30,-0.2,3.0,400,",
    "B,2024-09-30,3.0,0,,",
    "B,2025-09-30,2.4,0.6,500,",
  ],
  bands: ["2500,2750,1", "2750,3000,3"],
  seasons: [
    "2025-09-30,summer", "2020-04-30,winter", "2020-09-30,summer", "2021-04-30,winter",
    "2021-09-30,summer", "2022-09-30,summer", "2023-04-30,winter", "2023-09-30,summer",
    "2024-09-30,summer", "2026-04-30,winter",
  ],
}

test "a figure that lacks a date or a usable stake is a dash" with scenarios {
  patchy.expect_report(
    "",
    """
      Mass balance from 2020-09-30 to 2025-09-30
      Balances are in metres of water equivalent (m w.e.), and a gain is positive.

      From        To          Winter  Summer  Annual  Cumulative  ELA (m)  AAR (%)  Extrapolated (km²)
      2020-09-30  2021-09-30  +0.800  -0.100  +0.700      +0.700    <2500    100.0               4.000
      2021-09-30  2022-09-30       -       -  -1.000      -0.300    >3000      0.0               0.000
      2022-09-30  2023-09-30  +1.050       -       -           -        -        -               0.000
      2023-09-30  2024-09-30       -       -       -           -        -        -                   -
      2024-09-30  2025-09-30       -       -  -0.150           -     2875     37.5               0.000
      2020-09-30 to 2021-04-30: Stake B is left out: it wasn't read on or near 2021-04-30.
      2022-09-30 to 2023-09-30: Stake A is left out: it wasn't read on or near 2023-09-30.
      2022-09-30 to 2023-09-30: Stake B is left out: it wasn't read on or near 2023-09-30.
      2023-09-30 to 2024-09-30: Stake A is left out: it wasn't read on or near 2023-09-30.
      2023-09-30 to 2024-09-30: Stake B is left out: it wasn't read on or near 2023-09-30.

      """,
  )
}

test "--csv prints the record's rows, and names the stakes left out on standard error"
    with scenarios {
  expect patchy.run("--csv") == CommandResult {
    stdout: """
      from,to,winter_m_we,summer_m_we,annual_m_we,cumulative_m_we,ela_m,aar_percent,extrapolated_km2
      2020-09-30,2021-09-30,0.800000,-0.100000,0.700000,0.700000,<2500,100.0,4.000000
      2021-09-30,2022-09-30,,,-1.000000,-0.300000,>3000,0.0,0.000000
      2022-09-30,2023-09-30,1.050000,,,,,,0.000000
      2023-09-30,2024-09-30,,,,,,,
      2024-09-30,2025-09-30,,,-0.150000,,2875,37.5,0.000000

      """,
    stderr: """
      2020-09-30 to 2021-04-30: Stake B is left out: it wasn't read on or near 2021-04-30.
      2022-09-30 to 2023-09-30: Stake A is left out: it wasn't read on or near 2023-09-30.
      2022-09-30 to 2023-09-30: Stake B is left out: it wasn't read on or near 2023-09-30.
      2023-09-30 to 2024-09-30: Stake A is left out: it wasn't read on or near 2023-09-30.
      2023-09-30 to 2024-09-30: Stake B is left out: it wasn't read on or near 2023-09-30.

      """,
  }
}

test "with no year's Annual there's no record, even if there's a Winter" with scenarios {
  files = Files {
    ..three_years,
    seasons: ["2022-09-30,summer", "2023-04-30,winter", "2023-08-31,summer"],
  }

  expect files.run(each("", "--csv")) == CommandResult {
    exit_code: 1,
    stderr: """
      2022-09-30 to 2023-08-31: Stake A is left out: it wasn't read on or near 2023-08-31.
      2022-09-30 to 2023-08-31: Stake B is left out: it wasn't read on or near 2023-08-31.
      2022-09-30 to 2023-08-31: Stake C is left out: it wasn't read on or near 2023-08-31.
      mass-balance: no stake is usable for a whole year from 2022-09-30 to 2023-08-31; see --seasons and --slack

      """,
  }
}
