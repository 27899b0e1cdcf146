// Where the line through the stakes reaches 0, and how much of the glacier lost nothing.
// The places where it crosses are kept as exact fractions, so that a tie is known to be one.

import big { Integer }
import ./glacier { Band }
import ./profile { Point, Profile }
import ./units { Elevation, Percent }

// The equilibrium line's altitude.
pub type Altitude =
  | at(metres: Int)
  | below(lowest_stake: Elevation)
  | above(highest_stake: Elevation)

// An elevation of `scaled / scale` millimetres.
data Crossing { scaled: i128, scale: i128 } where scale > 0

data Fraction { numerator: Integer, denominator: Integer }

pub fn altitude(line: Profile) -> Altitude {
  spec points = line.points
  claim (result is :below(_)) == (points[0].balance > 0)
  claim if result is :below(elevation) { elevation == points[0].elevation }
  claim (result is :above(_)) == points.all(point => point.balance < 0)
  claim if result is :above(elevation) { elevation == points[points.size - 1].elevation }

  // It's within half a metre of where the line first reaches 0.
  claim if result is :at(metres) {
    any at, point in points {
      point.balance >= 0
        and points[..at].all(lower => lower.balance < 0)
        and if at == 0 {
          (1000 * metres - point.elevation.units).abs() <= 500
        } else {
          scaled_balance(1000 * metres - 500, points[at - 1], point) <= 0
            and scaled_balance(1000 * metres + 500, points[at - 1], point) >= 0
        }
    }
  }

  next = line.points.find_where(point => point.balance >= 0)
    else return :above(line.points[line.points.size - 1].elevation)
  point = line.points[next]
  if next == 0 and point.balance > 0 { return :below(point.elevation) }
  if next == 0 { return :at(point.elevation.to_int(:half_even)) }

  zero = crossing(line.points[next - 1], point)
  :at(Int(zero.scaled.div_round(1000 * zero.scale, :half_even) else panic("the scale is positive")))
}

// The share of the area where the line is 0 or more. The bands have to be from the lowest up.
pub fn accumulation_area_ratio(line: Profile, bands: [Band]) -> Percent {
  require bands.any(band => band.area > 0)

  // Each stretch that's 0 or more has the area below its top, less the area below its bottom.
  total = bands.sum(band => band.area.units)
  is_top_gaining = line.points[line.points.size - 1].balance >= 0
  var area = Fraction.whole(if is_top_gaining { total } else { 0 })
  for at in 1..line.points.size {
    (lower, upper) = (line.points[at - 1], line.points[at])
    if (lower.balance < 0) == (upper.balance < 0) { continue }

    below = area_below(crossing(lower, upper), bands)
    area = area.add(if upper.balance < 0 { below } else { below.negated() })
  }

  tenths = area.numerator.mul_int(1000).div_rounded(area.denominator.mul_int(total), :half_even)
  Percent.units(tenths?.to_int() else panic("a share is no more than the whole"))
}

// Where the straight line between two points is 0.
fn crossing(lower: Point, upper: Point) -> Crossing {
  require (lower.balance < 0) != (upper.balance < 0)

  (down, up) = (i128(lower.balance.units).abs(), i128(upper.balance.units).abs())
  Crossing { scaled: up * lower.elevation.units + down * upper.elevation.units, scale: down + up }
}

// In square metres. A band's area is spread evenly over its height.
fn area_below(limit: Crossing, bands: [Band]) -> Fraction {
  count = bands.partition_point(band => limit.scale * band.top.units <= limit.scaled)
  whole_bands = Fraction.whole(bands[..count].sum(band => band.area.units))
  band = bands.get(count) else return whole_bands

  inside = limit.scaled - limit.scale * band.bottom.units
  if inside <= 0 { return whole_bands }

  whole_bands.add(Fraction {
    numerator: Integer.from_i128(inside).mul_int(band.area.units),
    denominator: Integer.from_i128(limit.scale * (band.top - band.bottom).units),
  })
}

fn Fraction.whole(number: Int) -> Fraction {
  Fraction { numerator: Integer.from_int(number), denominator: Integer.from_int(1) }
}

fn Fraction.negated(self) -> Fraction { Fraction { ..self, numerator: @numerator.neg() } }

fn Fraction.add(self, other: Fraction) -> Fraction {
  Fraction {
    numerator: @numerator.mul(other.denominator).add(other.numerator.mul(@denominator)),
    denominator: @denominator.mul(other.denominator),
  }
}

// The straight line through two points at an elevation in millimetres, times the height between
// them.
spec fn scaled_balance(elevation: Int, lower: Point, upper: Point) -> Int {
  lower.balance.units * (upper.elevation.units - elevation)
    + upper.balance.units * (elevation - lower.elevation.units)
}
