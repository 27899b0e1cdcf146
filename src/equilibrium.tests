import ./units { Area, Metres, SquareKilometres, Water }

fn line(stakes: [(Elevation, Water)]) -> Profile {
  Profile(stakes.map(((elevation, balance)) => Point { elevation, balance }))
}

fn band(bottom: Elevation, top: Elevation, area: Area) -> Band { Band { bottom, top, area } }

test "the altitude is the lowest where the line reaches 0, even if it only touches" {
  expect altitude(line([(2000, -3), (3000, 1)])) == :at(2750)
  expect altitude(line([(2000, -1), (2100, 1), (2200, -1), (2300, 1)])) == :at(2050)
  expect altitude(line([(2000, -1), (2100, 0), (2200, -1)])) == :at(2100)
  expect altitude(line([(2000, 0), (2100, each(-1, 0, 1))])) == :at(2000)
}

test "an altitude outside the stakes is only bounded" {
  expect altitude(line([(2000.25, 0.000001), (3000, each(-1, 1))])) == :below(2000.25)
  expect altitude(line([(2000, -1), (3000.25, -0.000001)])) == :above(3000.25)
}

test "an altitude that's halfway between two metres goes to the even one" {
  expect altitude(line([(2000, -1), (2001, 1)])) == :at(2000)
  expect altitude(line([(2001, -1), (2002, 1)])) == :at(2002)
  expect altitude(line([(-2, -1), (-1, 1)])) == :at(-2)
  expect altitude(line([(2000.5, 0)])) == :at(2000)
  expect altitude(line([(2000, -1.000001), (2001, 1)])) == :at(2001)
}

test "a level line counts where it's 0 or more, beyond the stakes too" {
  bands = [band(1000, 2000, 1), band(2000, 3000, 2), band(3000, 4000, 5)]
  expect accumulation_area_ratio(line([(2500, each(0, 1))]), bands) == 100
  expect accumulation_area_ratio(line([(2500, -0.000001)]), bands) == 0
  expect accumulation_area_ratio(line([(2000, 0), (3000, -1)]), bands) == 12.5
  expect accumulation_area_ratio(line([(2000, -1), (3000, 0)]), bands) == 62.5
}

test "a ratio that's halfway between two tenths goes to the even one, even if it's made of thirds" {
  bands = [band(0, 2000, 1)]
  expect accumulation_area_ratio(line([(0, -1), (1999, 0)]), bands) == 0
  expect accumulation_area_ratio(line([(0, -1), (1997, 0)]), bands) == 0.2

  // The line is 0 or more for 1/3 m and then 2/3 m, or for 1/3 m and then 8/3 m.
  expect accumulation_area_ratio(line([(0, 1), (1, -2), (1999, -1), (2000, 2)]), bands) == 0
  expect accumulation_area_ratio(line([(0, 1), (1, -2), (1996, -1), (2000, 2)]), bands) == 0.2
}

type Gain = Int where -3 <= it <= 3
type Few = Int where 0 <= it <= 3
data Strip { gap: Few, extra_height: Few, area: Few }

// The stakes are 60 mm apart and their gains differ by at most 6, so the line is 0 only at a whole
// millimetre. Each millimetre of a band is then on one side of it.
test "the ratio agrees with a count of every millimetre" (gains: [Gain; 5], strips: [Strip; 4]) {
  var bands = List<Band>(), top = -50, gaining = 0, total = 0
  for at, strip in strips {
    bottom = top + 17 * strip.gap
    top = bottom + 1 + 33 * strip.extra_height
    per_millimetre = strip.area + if at == 0 { 1 } else { 0 }
    area = SquareKilometres.units(per_millimetre * (top - bottom))
    bands.push(band(Metres.units(bottom), Metres.units(top), area))

    for height in bottom..top {
      halves = (2 * height + 1).clamp(0, 480)
      lower = min(halves / 120, 3)
      gain = gains[lower] * (120 * (lower + 1) - halves) + gains[lower + 1] * (halves - 120 * lower)
      if gain >= 0 { gaining += per_millimetre }
      total += per_millimetre
    }
  }

  points = List.filled_by(5, at => Point {
    elevation: Metres.units(60 * at),
    balance: Water.units(gains[at]),
  })

  expect accumulation_area_ratio(Profile(points), bands)
    == Percent.from_ratio(100 * gaining, total, :half_even)
}
