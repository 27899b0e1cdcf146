import ./glacier { Band, estimate }
import ./profile { Point }
import ./units { Area }

// A glacier of one band and one square kilometre, where a unit of Water is a cubic metre.
fn uniform(balance: Water) -> Estimate {
  estimate([Point { elevation: 2000, balance }], [Band { bottom: 2000, top: 2100, area: 1 }])
}

fn total_line(whole: Estimate) -> Text { summary(whole).lines()[0] }

test "a loss is called lost, however small" {
  expect total_line(uniform(-0.000001))
    == "Glacier: 0.000 m w.e. over 1.000 km², or 1 m³ of water lost."
  expect total_line(uniform(-0.000999))
    == "Glacier: -0.001 m w.e. over 1.000 km², or 999 m³ of water lost."
  expect total_line(uniform(0.000999))
    == "Glacier: +0.001 m w.e. over 1.000 km², or 999 m³ of water gained."
  expect total_line(uniform(0)) == "Glacier: 0.000 m w.e. over 1.000 km², or 0 m³ of water gained."
}

// The lower band loses a metre, and the upper one nothing.
fn two_bands(lower: Area, upper: Area) -> Estimate {
  estimate(
    [Point { elevation: 2100, balance: -1 }, Point { elevation: 2200, balance: 0 }],
    [Band { bottom: 2000, top: 2100, area: lower }, Band { bottom: 2200, top: 2300, area: upper }],
  )
}

test "the glacier's volume is the bands', and doesn't come from its rounded balance" {
  whole = two_bands(100, 200)
  expect whole.balance == -0.333333
  expect total_line(whole)
    == "Glacier: -0.333 m w.e. over 300.000 km², or 100,000,000 m³ of water lost."
}

test "a volume is rounded to the nearest cubic metre, for a loss as for a gain" {
  expect cubic_metres(0.4, 0.000001) == 0 and cubic_metres(-0.4, 0.000001) == 0
  expect cubic_metres(0.6, 0.000001) == 1 and cubic_metres(-0.6, 0.000001) == -1
}

test "an area and its share are shown to the nearest place" {
  whole = estimate(
    [Point { elevation: 2200, balance: 0 }, Point { elevation: 2300, balance: 0 }],
    [Band { bottom: 2000, top: 2300, area: 1 }],
  )
  expect summary(whole).contains("Extrapolated: 0.667 km² (66.7%)")
  expect area_text(0.3334) == "0.333"
}

test "a flagged sliver isn't shown as no area" {
  whole = estimate(
    [Point { elevation: 2450, balance: 0 }, Point { elevation: 2600, balance: 0 }],
    [Band { bottom: 2440, top: 2450, area: 0.0004 }, Band { bottom: 2450, top: 2600, area: 1 }],
  )
  expect summary(whole).contains("Extrapolated: 0.000400 km² (<0.1%)")
}

type SquareMetres = Int where 0 <= it <= 2000

test "the report shows none of the area, or all of it, only when that's so" (
  outside: SquareMetres,
  inside: SquareMetres,
) {
  (outside_scale, inside_scale) = each((1, 1), (1, 10_000), (10_000, 1))
  if outside + inside == 0 { return }

  whole = estimate(
    [Point { elevation: 2100, balance: 0 }, Point { elevation: 2200, balance: 0 }],
    [
      Band { bottom: 2000, top: 2100, area: SquareKilometres.units(outside * outside_scale) },
      Band { bottom: 2100, top: 2200, area: SquareKilometres.units(inside * inside_scale) },
    ],
  )
  band = band_table(whole).lines()[1].words().list()
  total = summary(whole).lines()[1].words().list()
  for shown in [band[3], band[6], total[1]] { expect (shown.to_float() == 0.0) == (outside == 0) }
  expect (total[3] == "(0.0%)") == (outside == 0)
  expect (total[3] == "(100.0%)") == (inside == 0)
}
