// The whole command, on stakes whose ice rises or drops by about as much as its limits allow.
import server/scenarios
import ./harness { Files }

test "centimetres typed as metres don't become a total" with scenarios {
  files = Files {
    stakes: ["A,2500", "B,2700", "C,2900"],
    readings: [
      "A,2024-09-30,1,0,,",
      "A,2025-09-30,4,0,,",
      "B,2024-09-30,0.25,0,,",
      "B,2025-09-30,85,0,,",
      "C,2024-09-30,3,0,,",
      "C,2025-09-30,2.4,0.6,500,",
    ],
    bands: ["2500,2700,1", "2700,2900,1"],
  }

  files.expect_report(
    "",
    """
      Mass balance from 2024-09-30 to 2025-09-30
      Balances are in metres of water equivalent (m w.e.), and a gain is positive.

      Stake  Elevation (m)  From        To          Redrills    Snow     Ice  Balance
      A               2500  2024-09-30  2025-09-30         0   0.000  -2.700   -2.700
      C               2900  2024-09-30  2025-09-30         0  +0.300   0.000   +0.300
      Stake B is left out: its ice dropped 84.750 m from 2024-09-30 to 2025-09-30, which suggests a mistyped length.

      Band (m)      Area (km²)  Balance  Water (m³)  Extrapolated (km²)  Flag
      2500 to 2700       1.000   -1.950  -1,950,000               0.000
      2700 to 2900       1.000   -0.450    -450,000               0.000

      Glacier: -1.200 m w.e. over 2.000 km², or 2,400,000 m³ of water lost.
      Extrapolated: 0.000 km² (0.0%) is outside the range of usable stakes, 2500 to 2900 m.

      """,
  )
}

test "--max-ice-drop limits each step, and measures the ice under any snow" with scenarios {
  files = Files {
    stakes: ["A,2500", "B,2600", "C,2700", "D,2900"],
    readings: [
      "A,2024-09-30,1,0,,",
      "A,2025-07-30,5,0,,",
      "A,2025-09-30,9,0,,",
      "B,2024-09-30,1,0,,",
      "B,2025-09-30,5.001,0,,",
      "C,2024-09-30,0,3,400,",
      "C,2025-09-30,5,0,,",
      "D,2024-09-30,3,0,,",
      "D,2025-09-30,2.5,50,500,",
    ],
    bands: ["2500,2700,1", "2700,2900,1"],
  }

  files.expect_report(
    "--max-ice-drop 4",
    """
      Mass balance from 2024-09-30 to 2025-09-30
      Balances are in metres of water equivalent (m w.e.), and a gain is positive.

      Stake  Elevation (m)  From        To          Redrills    Snow     Ice  Balance
      A               2500  2024-09-30  2025-09-30         0   0.000  -7.200   -7.200
      C               2700  2024-09-30  2025-09-30         0  -1.200  -1.800   -3.000
      Stake B is left out: its ice dropped 4.001 m from 2024-09-30 to 2025-09-30, which suggests a mistyped length.
      Stake D is left out: its ice dropped 49.500 m from 2024-09-30 to 2025-09-30, which suggests a mistyped length.

      Band (m)      Area (km²)  Balance  Water (m³)  Extrapolated (km²)  Flag
      2500 to 2700       1.000   -5.100  -5,100,000               0.000
      2700 to 2900       1.000   -3.000  -3,000,000               1.000  above

      Glacier: -4.050 m w.e. over 2.000 km², or 8,100,000 m³ of water lost.
      Extrapolated: 1.000 km² (50.0%) is outside the range of usable stakes, 2500 to 2700 m.

      """,
  )
}

test "ice can drop by 15 m between two visits, unless the limit is raised" with scenarios {
  Files { readings: ["A,2025-05-01,0,0,,", "A,2025-09-01,15,0,,"] }.expect_total("", "-13.500")

  further = Files { readings: ["A,2025-05-01,0,0,,", "A,2025-09-01,15.001,0,,"] }
  expect further.run("").stderr.contains("A is left out: its ice dropped 15.001 m")
  further.expect_total("--max-ice-drop 16", "-13.501")
}

test "ice can't rise by a metre between two visits, unless the limit is raised" with scenarios {
  files = Files { readings: ["A,2025-05-01,2,0,,", "A,2025-09-01,1,0,,"] }
  expect files.run("").stderr.contains("A is left out: its ice rose 1.000 m")
  files.expect_total("--max-ice-rise 1", "+0.900")
}

test "ice can rise by just --max-ice-rise, and not by a millimetre more" with scenarios {
  files = Files {
    stakes: ["B,2700", "A,2700", "C,2500"],
    readings: [
      "A,2024-09-30,2,0,,",
      "A,2025-09-30,1.2,0,,",
      "B,2024-09-30,1,0,,",
      "B,2025-09-28,3,0,,",
      "B,2025-10-02,3.4,0,,",
      "C,2024-09-30,2,0,,",
      "C,2025-09-30,1.199,0,,",
    ],
    bands: ["2600,2800,2"],
  }

  files.expect_report(
    "--to 2025-09-30 --max-ice-rise 0.8",
    """
      Mass balance from 2024-09-30 to 2025-09-30
      Balances are in metres of water equivalent (m w.e.), and a gain is positive.

      Stake  Elevation (m)  From        To          Redrills   Snow     Ice  Balance
      A               2700  2024-09-30  2025-09-30         0  0.000  +0.720   +0.720
      B               2700  2024-09-30  2025-09-28         0  0.000  -1.800   -1.800
      Stake C is left out: its ice rose 0.801 m from 2024-09-30 to 2025-09-30, which suggests an unmarked redrill.

      Band (m)      Area (km²)  Balance  Water (m³)  Extrapolated (km²)  Flag
      2600 to 2800       2.000   -0.540  -1,080,000               2.000  partly below and above

      Glacier: -0.540 m w.e. over 2.000 km², or 1,080,000 m³ of water lost.
      Extrapolated: 2.000 km² (100.0%) is outside the range of usable stakes, 2700 to 2700 m.

      """,
  )
}
