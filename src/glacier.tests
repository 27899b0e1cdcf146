const two_stakes = [Point { elevation: 2000, balance: -4 }, Point { elevation: 3000, balance: 1 }]

fn band(bottom: Elevation, top: Elevation, area: Area) -> Band { Band { bottom, top, area } }

// How a band of 4 km² is flagged, and how much of it is extrapolated.
fn flag(bottom: Elevation, top: Elevation) -> (Coverage, SquareKilometres) {
  whole = estimate(two_stakes, [band(bottom, top, 4)])
  (whole.bands[0].coverage, whole.extrapolated)
}

test "the glacier's balance is weighted by area" {
  whole = estimate(two_stakes, [band(2000, 2400, 1), band(2400, 2600, 0), band(2600, 3000, 3)])
  expect whole.bands.map(each => each.balance) == [-3, -1.5, 0]
  expect whole.balance == -0.75 and whole.area == 4 and whole.extrapolated == 0
}

test "a band is flagged for whatever part is outside the stakes" {
  expect flag(2000, 3000) == (:within, 0)
  expect flag(1900, 2000) == (:below, 4)
  expect flag(3000, 3100) == (:above, 4)
  expect flag(3500, 3600) == (:above, 4)
  expect flag(1975, 2075) == (:partly_below, 1)
  expect flag(2975, 3075) == (:partly_above, 3)
  expect flag(1500, 3500) == (:partly_both, 2)
}

test "a flagged band adds to the extrapolated area, however little of it is outside" {
  expect estimate(two_stakes, [band(1999.999, 3000, 0.5)]).extrapolated == 0.000001
  expect flag(1900, 2200) == (:partly_below, 1.333334)
}

test "the total counts the area on both sides" {
  whole = estimate(two_stakes, [band(1900, 2000, 0.5), band(2000, 3000, 3), band(3000, 3100, 1)])
  expect whole.extrapolated == 1.5
}

test "with one stake, all of the glacier is extrapolated" {
  whole = estimate(two_stakes[..1], [band(1950, 2050, 1), band(2050, 2150, 2)])
  expect whole.balance == -4 and whole.extrapolated == 3
}
