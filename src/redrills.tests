// The whole command, on redrills: the gap between their two readings, the density that those share,
// and the limit on how far their snow can differ.
import server/scenarios
import ./harness { Files }

test "a wide slack doesn't join a stake that was lost for a month" with scenarios {
  files = Files {
    stakes: ["A,2500", "B,2700"],
    readings: [
      "A,2025-05-01,1,0,,",
      "A,2025-07-01,3,0,,",
      "A,2025-07-30,0.5,0,,yes",
      "A,2025-09-30,2.5,0,,",
      "B,2025-05-20,1,0,,",
      "B,2025-09-30,4,0,,",
    ],
    bands: ["2500,2700,1"],
  }

  files.expect_report(
    "--slack 30",
    """
      Mass balance from 2025-05-01 to 2025-09-30
      Balances are in metres of water equivalent (m w.e.), and a gain is positive.

      Stake  Elevation (m)  From        To          Redrills   Snow     Ice  Balance
      B               2700  2025-05-20  2025-09-30         0  0.000  -2.700   -2.700
      Stake A is left out: it wasn't read just before its redrill on 2025-07-30.

      Band (m)      Area (km²)  Balance  Water (m³)  Extrapolated (km²)  Flag
      2500 to 2700       1.000   -2.700  -2,700,000               1.000  below

      Glacier: -2.700 m w.e. over 1.000 km², or 2,700,000 m³ of water lost.
      Extrapolated: 1.000 km² (100.0%) is outside the range of usable stakes, 2700 to 2700 m.

      """,
  )
}

test "a wide redrill gap does join a stake that was lost for a month" with scenarios {
  files = Files {
    stakes: ["A,2500", "B,2700"],
    readings: [
      "A,2025-05-01,1,0,,",
      "A,2025-07-01,3,0,,",
      "A,2025-07-30,0.5,0,,yes",
      "A,2025-09-30,2.5,0,,",
      "B,2025-05-20,1,0,,",
      "B,2025-09-30,4,0,,",
    ],
    bands: ["2500,2700,1"],
  }

  files.expect_report(
    "--slack 30 --redrill-gap 29",
    """
      Mass balance from 2025-05-01 to 2025-09-30
      Balances are in metres of water equivalent (m w.e.), and a gain is positive.

      Stake  Elevation (m)  From        To          Redrills   Snow     Ice  Balance
      A               2500  2025-05-01  2025-09-30         1  0.000  -3.600   -3.600
      B               2700  2025-05-20  2025-09-30         0  0.000  -2.700   -2.700

      Band (m)      Area (km²)  Balance  Water (m³)  Extrapolated (km²)  Flag
      2500 to 2700       1.000   -3.150  -3,150,000               0.000

      Glacier: -3.150 m w.e. over 1.000 km², or 3,150,000 m³ of water lost.
      Extrapolated: 0.000 km² (0.0%) is outside the range of usable stakes, 2500 to 2700 m.

      """,
  )
}

test "with no slack, a redrill within the gap is still joined and shares its density"
    with scenarios {
  files = Files {
    stakes: ["A,2500", "B,2700"],
    readings: [
      "A,2024-09-30,3,0,,",
      "A,2025-04-26,1,2,450,",
      "A,2025-04-29,2,2,,yes",
      "A,2025-09-30,5,0,,",
      "B,2024-09-30,3,0,,",
      "B,2025-04-26,1,2,450,",
      "B,2025-04-30,2,2,,yes",
      "B,2025-09-30,5,0,,",
    ],
    bands: ["2500,2700,1"],
  }

  files.expect_report(
    "--slack 0 --snow-density 350",
    """
      Mass balance from 2024-09-30 to 2025-09-30
      Balances are in metres of water equivalent (m w.e.), and a gain is positive.

      Stake  Elevation (m)  From        To          Redrills   Snow     Ice  Balance
      A               2500  2024-09-30  2025-09-30         1  0.000  -0.900   -0.900
      Stake B is left out: it wasn't read just before its redrill on 2025-04-30.

      Band (m)      Area (km²)  Balance  Water (m³)  Extrapolated (km²)  Flag
      2500 to 2700       1.000   -0.900    -900,000               1.000  above

      Glacier: -0.900 m w.e. over 1.000 km², or 900,000 m³ of water lost.
      Extrapolated: 1.000 km² (100.0%) is outside the range of usable stakes, 2500 to 2500 m.

      """,
  )
}

test "a density measured a month after a stake was lost doesn't reach its winter" with scenarios {
  files = Files {
    stakes: ["A,2500", "B,2700"],
    readings: [
      "A,2024-09-30,3,0,,",
      "A,2025-04-26,1,2,,",
      "A,2025-05-26,2,2,450,yes",
      "B,2024-09-30,3,0,,",
      "B,2025-04-26,0.5,2.5,400,",
    ],
    bands: ["2500,2700,1"],
  }

  files.expect_report(
    "--to 2025-04-26 --snow-density 350",
    """
      Mass balance from 2024-09-30 to 2025-04-26
      Balances are in metres of water equivalent (m w.e.), and a gain is positive.

      Stake  Elevation (m)  From        To          Redrills    Snow    Ice  Balance
      A               2500  2024-09-30  2025-04-26         0  +0.700  0.000   +0.700
      B               2700  2024-09-30  2025-04-26         0  +1.000  0.000   +1.000

      Band (m)      Area (km²)  Balance  Water (m³)  Extrapolated (km²)  Flag
      2500 to 2700       1.000   +0.850     850,000               0.000

      Glacier: +0.850 m w.e. over 1.000 km², or 850,000 m³ of water gained.
      Extrapolated: 0.000 km² (0.0%) is outside the range of usable stakes, 2500 to 2700 m.

      """,
  )
}

test "a redrill isn't snowfall when only one of its rows gives the snow's density" with scenarios {
  // The winter's snow all melts again, and no ice does.
  files = Files {
    readings: [
      "A,2024-09-01,3,0,,", "A,2025-05-01,1,2,450,", "A,2025-05-01,2,2,,yes", "A,2025-09-01,4,0,,",
    ],
  }

  files.expect_total("--snow-density 350", "0.000")
}

// C's marked reading has this depth of snow, after 2 m. D starts from a new summer surface.
fn redrilled_in_snow(depth: Str) -> Files {
  Files {
    stakes: ["A,2500", "B,2600", "C,2700", "D,3000"],
    readings: [
      "A,2024-09-30,3,0,,",
      "A,2025-04-30,1,2,400,",
      "A,2025-04-30,1,3,400,yes",
      "A,2025-09-30,4,0,,",
      "B,2024-09-30,3,0,,",
      "B,2025-04-30,1,2,400,",
      "B,2025-04-30,0.5,2.5,400,yes",
      "B,2025-09-30,4,0,,",
      "C,2024-09-30,3,0,,",
      "C,2025-04-28,1,2,400,",
      "C,2025-04-30,1,{depth},400,yes",
      "C,2025-09-30,3,0,,",
      "D,2024-09-30,3,0,,",
      "D,2025-09-29,1.8,1.2,500,",
      "D,2025-09-30,1.8,0,,yes",
    ],
    bands: ["2500,3000,2"],
  }
}

test "snow that never fell doesn't melt" with scenarios {
  redrilled_in_snow("1.499").expect_report(
    "",
    """
      Mass balance from 2024-09-30 to 2025-09-30
      Balances are in metres of water equivalent (m w.e.), and a gain is positive.

      Stake  Elevation (m)  From        To          Redrills    Snow     Ice  Balance
      B               2600  2024-09-30  2025-09-30         1  -0.200  -0.900   -1.100
      D               3000  2024-09-30  2025-09-30         1  +0.600   0.000   +0.600
      Stake A is left out: its snow changed from 2.000 m to 3.000 m at its redrill on 2025-04-30.
      Stake C is left out: its snow changed from 2.000 m to 1.499 m at its redrill on 2025-04-30.

      Band (m)      Area (km²)  Balance  Water (m³)  Extrapolated (km²)  Flag
      2500 to 3000       2.000   -0.420    -840,000               0.400  partly below

      Glacier: -0.420 m w.e. over 2.000 km², or 840,000 m³ of water lost.
      Extrapolated: 0.400 km² (20.0%) is outside the range of usable stakes, 2600 to 3000 m.

      """,
  )
}

test "--max-snow-change sets how far the snow can differ across a redrill" with scenarios {
  redrilled_in_snow("1.25").expect_report(
    "--max-snow-change 0.75",
    """
      Mass balance from 2024-09-30 to 2025-09-30
      Balances are in metres of water equivalent (m w.e.), and a gain is positive.

      Stake  Elevation (m)  From        To          Redrills    Snow     Ice  Balance
      B               2600  2024-09-30  2025-09-30         1  -0.200  -0.900   -1.100
      C               2700  2024-09-30  2025-09-30         1  +0.300  -0.675   -0.375
      D               3000  2024-09-30  2025-09-30         1  +0.600   0.000   +0.600
      Stake A is left out: its snow changed from 2.000 m to 3.000 m at its redrill on 2025-04-30.

      Band (m)      Area (km²)  Balance  Water (m³)  Extrapolated (km²)  Flag
      2500 to 3000       2.000   -0.300    -600,000               0.400  partly below

      Glacier: -0.300 m w.e. over 2.000 km², or 600,000 m³ of water lost.
      Extrapolated: 0.400 km² (20.0%) is outside the range of usable stakes, 2600 to 3000 m.

      """,
  )
}

test "with --seasons, a marked row with no snow doesn't wipe out the firn unnoticed"
    with scenarios {
  files = Files {
    stakes: ["A,2900", "B,2500"],
    readings: [
      "A,2022-09-30,3,0,,",
      "A,2023-09-30,1,2,500,",
      "A,2023-10-02,1,0,,yes",
      "A,2024-09-30,2,0,,",
      "B,2022-09-30,1,0,,",
      "B,2023-09-30,3,0,,",
      "B,2024-09-30,6,0,,",
    ],
    bands: ["2500,2900,1"],
    seasons: ["2022-09-30,summer", "2023-09-30,summer", "2024-09-30,summer"],
  }

  files.expect_report(
    "",
    """
      Mass balance from 2022-09-30 to 2024-09-30
      Balances are in metres of water equivalent (m w.e.), and a gain is positive.

      From        To          Winter  Summer  Annual  Cumulative  ELA (m)  AAR (%)  Extrapolated (km²)
      2022-09-30  2023-09-30       -       -  -0.400      -0.400     2757     35.7               0.000
      2023-09-30  2024-09-30       -       -  -2.700      -3.100    >2500      0.0               1.000
      2023-09-30 to 2024-09-30: Stake A is left out: its snow changed from 2.000 m to 0.000 m at its redrill on 2023-10-02.

      """,
  )
}
