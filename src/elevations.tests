// The whole command, on stakes that lie outside the bands.
import server/scenarios
import ./harness { Files }

test "a mistyped elevation doesn't take the flag off a band" with scenarios {
  files = Files {
    stakes: ["A,245", "B,2700", "C,2900"],
    readings: [
      "A,2024-09-30,1,0,,",
      "A,2025-09-30,4,0,,",
      "B,2024-09-30,1,0,,",
      "B,2025-09-30,2.5,0,,",
      "C,2024-09-30,3,0,,",
      "C,2025-09-30,2.5,0.5,500,",
    ],
    bands: ["2500,2700,1", "2700,2900,1"],
  }

  files.expect_report(
    "",
    """
      Mass balance from 2024-09-30 to 2025-09-30
      Balances are in metres of water equivalent (m w.e.), and a gain is positive.

      Stake  Elevation (m)  From        To          Redrills    Snow     Ice  Balance
      B               2700  2024-09-30  2025-09-30         0   0.000  -1.350   -1.350
      C               2900  2024-09-30  2025-09-30         0  +0.250   0.000   +0.250
      Stake A is left out: its elevation, 245 m, is more than 500 m outside the bands.

      Band (m)      Area (km²)  Balance  Water (m³)  Extrapolated (km²)  Flag
      2500 to 2700       1.000   -1.350  -1,350,000               1.000  below
      2700 to 2900       1.000   -0.550    -550,000               0.000

      Glacier: -0.950 m w.e. over 2.000 km², or 1,900,000 m³ of water lost.
      Extrapolated: 1.000 km² (50.0%) is outside the range of usable stakes, 2700 to 2900 m.

      """,
  )
}

test "a stake can be 500 m outside the bands, counting those with no area, and no further"
    with scenarios {
  files = Files {
    stakes: ["A,1999.9", "B,2000", "C,3400", "D,3400.1"],
    readings: [
      "B,2024-09-30,1,0,,",
      "B,2025-09-30,4.5,0,,",
      "C,2024-09-30,3,0,,",
      "C,2025-09-30,2.3,0.7,500,",
      "D,2024-09-30,3,0,,",
      "D,2025-09-30,1,2,500,",
    ],
    bands: ["2500,2700,1", "2700,2900,0"],
  }

  files.expect_report(
    "",
    """
      Mass balance from 2024-09-30 to 2025-09-30
      Balances are in metres of water equivalent (m w.e.), and a gain is positive.

      Stake  Elevation (m)  From        To          Redrills    Snow     Ice  Balance
      B               2000  2024-09-30  2025-09-30         0   0.000  -3.150   -3.150
      C               3400  2024-09-30  2025-09-30         0  +0.350   0.000   +0.350
      Stake A is left out: its elevation, 1999.9 m, is more than 500 m outside the bands.
      Stake D is left out: its elevation, 3400.1 m, is more than 500 m outside the bands.

      Band (m)      Area (km²)  Balance  Water (m³)  Extrapolated (km²)  Flag
      2500 to 2700       1.000   -1.650  -1,650,000               0.000
      2700 to 2900       0.000   -1.150           0               0.000

      Glacier: -1.650 m w.e. over 1.000 km², or 1,650,000 m³ of water lost.
      Extrapolated: 0.000 km² (0.0%) is outside the range of usable stakes, 2000 to 3400 m.

      """,
  )
}

test "a stake that's far outside the bands still counts toward the default period" with scenarios {
  files = Files {
    stakes: ["A,245", "B,2700"],
    readings: ["A,2025-05-01,1,0,,", "B,2025-05-03,1,0,,", "B,2025-09-01,2,0,,"],
  }

  outcome = files.run("--csv")
  expect outcome.stdout.contains("glacier,2025-05-01,2025-09-01,,,1.000000,-0.900000,")
  expect outcome.stderr
    == "Stake A is left out: its elevation, 245 m, is more than 500 m outside the bands.\n"
}

test "a stake in a wide gap between the bands is used" with scenarios {
  files = Files {
    readings: ["A,2025-05-01,1,0,,", "A,2025-09-01,2,0,,"],
    bands: ["5000,5100,1", "1000,1100,1"],
  }

  expect files.run("--csv").stderr == ""
  files.expect_total("", "-0.900")
}
