// The whole report for small glaciers, each with something amiss in its field book.
import server/scenarios
import ./harness { Files }

test "a wide slack doesn't join a stake that was lost for a month" with scenarios {
  files = Files {
    stakes: ["A,2500", "B,2700"],
    readings: [
      "A,2025-05-01,1,0,,",
      "A,2025-07-01,3,0,,",
      "A,2025-07-30,0.5,0,,yes",
      "A,2025-09-30,2.5,0,,",
      "B,2025-05-20,1,0,,",
      "B,2025-09-30,4,0,,",
    ],
    bands: ["2500,2700,1"],
  }

  files.expect_report(
    "--slack 30",
    """
      Mass balance from 2025-05-01 to 2025-09-30
      Balances are in metres of water equivalent (m w.e.), and a gain is positive.

      Stake  Elevation (m)  From        To          Redrills   Snow     Ice  Balance
      B               2700  2025-05-20  2025-09-30         0  0.000  -2.700   -2.700
      Stake A is left out: it wasn't read just before its redrill on 2025-07-30.

      Band (m)      Area (km²)  Balance  Water (m³)  Extrapolated (km²)  Flag
      2500 to 2700       1.000   -2.700  -2,700,000               1.000  below

      Glacier: -2.700 m w.e. over 1.000 km², or 2,700,000 m³ of water lost.
      Extrapolated: 1.000 km² (100.0%) is outside the range of usable stakes, 2700 to 2700 m.

      """,
  )
}

test "a wide redrill gap does join a stake that was lost for a month" with scenarios {
  files = Files {
    stakes: ["A,2500", "B,2700"],
    readings: [
      "A,2025-05-01,1,0,,",
      "A,2025-07-01,3,0,,",
      "A,2025-07-30,0.5,0,,yes",
      "A,2025-09-30,2.5,0,,",
      "B,2025-05-20,1,0,,",
      "B,2025-09-30,4,0,,",
    ],
    bands: ["2500,2700,1"],
  }

  files.expect_report(
    "--slack 30 --redrill-gap 29",
    """
      Mass balance from 2025-05-01 to 2025-09-30
      Balances are in metres of water equivalent (m w.e.), and a gain is positive.

      Stake  Elevation (m)  From        To          Redrills   Snow     Ice  Balance
      A               2500  2025-05-01  2025-09-30         1  0.000  -3.600   -3.600
      B               2700  2025-05-20  2025-09-30         0  0.000  -2.700   -2.700

      Band (m)      Area (km²)  Balance  Water (m³)  Extrapolated (km²)  Flag
      2500 to 2700       1.000   -3.150  -3,150,000               0.000

      Glacier: -3.150 m w.e. over 1.000 km², or 3,150,000 m³ of water lost.
      Extrapolated: 0.000 km² (0.0%) is outside the range of usable stakes, 2500 to 2700 m.

      """,
  )
}

test "with no slack, a redrill within the gap is still joined and shares its density"
    with scenarios {
  files = Files {
    stakes: ["A,2500", "B,2700"],
    readings: [
      "A,2024-09-30,3,0,,",
      "A,2025-04-26,1,2,450,",
      "A,2025-04-29,2,2,,yes",
      "A,2025-09-30,5,0,,",
      "B,2024-09-30,3,0,,",
      "B,2025-04-26,1,2,450,",
      "B,2025-04-30,2,2,,yes",
      "B,2025-09-30,5,0,,",
    ],
    bands: ["2500,2700,1"],
  }

  files.expect_report(
    "--slack 0 --snow-density 350",
    """
      Mass balance from 2024-09-30 to 2025-09-30
      Balances are in metres of water equivalent (m w.e.), and a gain is positive.

      Stake  Elevation (m)  From        To          Redrills   Snow     Ice  Balance
      A               2500  2024-09-30  2025-09-30         1  0.000  -0.900   -0.900
      Stake B is left out: it wasn't read just before its redrill on 2025-04-30.

      Band (m)      Area (km²)  Balance  Water (m³)  Extrapolated (km²)  Flag
      2500 to 2700       1.000   -0.900    -900,000               1.000  above

      Glacier: -0.900 m w.e. over 1.000 km², or 900,000 m³ of water lost.
      Extrapolated: 1.000 km² (100.0%) is outside the range of usable stakes, 2500 to 2500 m.

      """,
  )
}

test "a density measured a month after a stake was lost doesn't reach its winter" with scenarios {
  files = Files {
    stakes: ["A,2500", "B,2700"],
    readings: [
      "A,2024-09-30,3,0,,",
      "A,2025-04-26,1,2,,",
      "A,2025-05-26,2,2,450,yes",
      "B,2024-09-30,3,0,,",
      "B,2025-04-26,0.5,2.5,400,",
    ],
    bands: ["2500,2700,1"],
  }

  files.expect_report(
    "--to 2025-04-26 --snow-density 350",
    """
      Mass balance from 2024-09-30 to 2025-04-26
      Balances are in metres of water equivalent (m w.e.), and a gain is positive.

      Stake  Elevation (m)  From        To          Redrills    Snow    Ice  Balance
      A               2500  2024-09-30  2025-04-26         0  +0.700  0.000   +0.700
      B               2700  2024-09-30  2025-04-26         0  +1.000  0.000   +1.000

      Band (m)      Area (km²)  Balance  Water (m³)  Extrapolated (km²)  Flag
      2500 to 2700       1.000   +0.850     850,000               0.000

      Glacier: +0.850 m w.e. over 1.000 km², or 850,000 m³ of water gained.
      Extrapolated: 0.000 km² (0.0%) is outside the range of usable stakes, 2500 to 2700 m.

      """,
  )
}

test "centimetres typed as metres don't become a total" with scenarios {
  files = Files {
    stakes: ["A,2500", "B,2700", "C,2900"],
    readings: [
      "A,2024-09-30,1,0,,",
      "A,2025-09-30,4,0,,",
      "B,2024-09-30,0.25,0,,",
      "B,2025-09-30,85,0,,",
      "C,2024-09-30,3,0,,",
      "C,2025-09-30,2.4,0.6,500,",
    ],
    bands: ["2500,2700,1", "2700,2900,1"],
  }

  files.expect_report(
    "",
    """
      Mass balance from 2024-09-30 to 2025-09-30
      Balances are in metres of water equivalent (m w.e.), and a gain is positive.

      Stake  Elevation (m)  From        To          Redrills    Snow     Ice  Balance
      A               2500  2024-09-30  2025-09-30         0   0.000  -2.700   -2.700
      C               2900  2024-09-30  2025-09-30         0  +0.300   0.000   +0.300
      Stake B is left out: its ice dropped 84.750 m from 2024-09-30 to 2025-09-30, which suggests a mistyped length.

      Band (m)      Area (km²)  Balance  Water (m³)  Extrapolated (km²)  Flag
      2500 to 2700       1.000   -1.950  -1,950,000               0.000
      2700 to 2900       1.000   -0.450    -450,000               0.000

      Glacier: -1.200 m w.e. over 2.000 km², or 2,400,000 m³ of water lost.
      Extrapolated: 0.000 km² (0.0%) is outside the range of usable stakes, 2500 to 2900 m.

      """,
  )
}

test "--max-ice-drop limits each step, and measures the ice under any snow" with scenarios {
  files = Files {
    stakes: ["A,2500", "B,2600", "C,2700", "D,2900"],
    readings: [
      "A,2024-09-30,1,0,,",
      "A,2025-07-30,5,0,,",
      "A,2025-09-30,9,0,,",
      "B,2024-09-30,1,0,,",
      "B,2025-09-30,5.001,0,,",
      "C,2024-09-30,0,3,400,",
      "C,2025-09-30,5,0,,",
      "D,2024-09-30,3,0,,",
      "D,2025-09-30,2.5,50,500,",
    ],
    bands: ["2500,2700,1", "2700,2900,1"],
  }

  files.expect_report(
    "--max-ice-drop 4",
    """
      Mass balance from 2024-09-30 to 2025-09-30
      Balances are in metres of water equivalent (m w.e.), and a gain is positive.

      Stake  Elevation (m)  From        To          Redrills    Snow     Ice  Balance
      A               2500  2024-09-30  2025-09-30         0   0.000  -7.200   -7.200
      C               2700  2024-09-30  2025-09-30         0  -1.200  -1.800   -3.000
      Stake B is left out: its ice dropped 4.001 m from 2024-09-30 to 2025-09-30, which suggests a mistyped length.
      Stake D is left out: its ice dropped 49.500 m from 2024-09-30 to 2025-09-30, which suggests a mistyped length.

      Band (m)      Area (km²)  Balance  Water (m³)  Extrapolated (km²)  Flag
      2500 to 2700       1.000   -5.100  -5,100,000               0.000
      2700 to 2900       1.000   -3.000  -3,000,000               1.000  above

      Glacier: -4.050 m w.e. over 2.000 km², or 8,100,000 m³ of water lost.
      Extrapolated: 1.000 km² (50.0%) is outside the range of usable stakes, 2500 to 2700 m.

      """,
  )
}

test "a mistyped elevation doesn't take the flag off a band" with scenarios {
  files = Files {
    stakes: ["A,245", "B,2700", "C,2900"],
    readings: [
      "A,2024-09-30,1,0,,",
      "A,2025-09-30,4,0,,",
      "B,2024-09-30,1,0,,",
      "B,2025-09-30,2.5,0,,",
      "C,2024-09-30,3,0,,",
      "C,2025-09-30,2.5,0.5,500,",
    ],
    bands: ["2500,2700,1", "2700,2900,1"],
  }

  files.expect_report(
    "",
    """
      Mass balance from 2024-09-30 to 2025-09-30
      Balances are in metres of water equivalent (m w.e.), and a gain is positive.

      Stake  Elevation (m)  From        To          Redrills    Snow     Ice  Balance
      B               2700  2024-09-30  2025-09-30         0   0.000  -1.350   -1.350
      C               2900  2024-09-30  2025-09-30         0  +0.250   0.000   +0.250
      Stake A is left out: its elevation, 245 m, is more than 500 m outside the bands.

      Band (m)      Area (km²)  Balance  Water (m³)  Extrapolated (km²)  Flag
      2500 to 2700       1.000   -1.350  -1,350,000               1.000  below
      2700 to 2900       1.000   -0.550    -550,000               0.000

      Glacier: -0.950 m w.e. over 2.000 km², or 1,900,000 m³ of water lost.
      Extrapolated: 1.000 km² (50.0%) is outside the range of usable stakes, 2700 to 2900 m.

      """,
  )
}

test "a stake can be 500 m outside the bands, counting those with no area, and no further"
    with scenarios {
  files = Files {
    stakes: ["A,1999.9", "B,2000", "C,3400", "D,3400.1"],
    readings: [
      "B,2024-09-30,1,0,,",
      "B,2025-09-30,4.5,0,,",
      "C,2024-09-30,3,0,,",
      "C,2025-09-30,2.3,0.7,500,",
      "D,2024-09-30,3,0,,",
      "D,2025-09-30,1,2,500,",
    ],
    bands: ["2500,2700,1", "2700,2900,0"],
  }

  files.expect_report(
    "",
    """
      Mass balance from 2024-09-30 to 2025-09-30
      Balances are in metres of water equivalent (m w.e.), and a gain is positive.

      Stake  Elevation (m)  From        To          Redrills    Snow     Ice  Balance
      B               2000  2024-09-30  2025-09-30         0   0.000  -3.150   -3.150
      C               3400  2024-09-30  2025-09-30         0  +0.350   0.000   +0.350
      Stake A is left out: its elevation, 1999.9 m, is more than 500 m outside the bands.
      Stake D is left out: its elevation, 3400.1 m, is more than 500 m outside the bands.

      Band (m)      Area (km²)  Balance  Water (m³)  Extrapolated (km²)  Flag
      2500 to 2700       1.000   -1.650  -1,650,000               0.000
      2700 to 2900       0.000   -1.150           0               0.000

      Glacier: -1.650 m w.e. over 1.000 km², or 1,650,000 m³ of water lost.
      Extrapolated: 0.000 km² (0.0%) is outside the range of usable stakes, 2000 to 3400 m.

      """,
  )
}
