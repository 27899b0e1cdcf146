// Estimates the balance of each elevation band, and of the whole glacier.

import ./average { Sample, is_average, weighted_average }
import ./profile { Point, Profile, is_spanned }
import ./units { Area, Elevation, SquareKilometres, Water }

pub data Band { bottom: Elevation, top: Elevation, area: Area } where bottom < top

// The heights that the bands span, with any gaps between them.
pub data Extent { bottom: Elevation, top: Elevation }

// Where a band lies, compared with the range of the usable stakes.
pub table Coverage | flag: Str {
  within           | ""
  below            | "below"
  above            | "above"
  partly_below     | "partly below"
  partly_above     | "partly above"
  partly_both      | "partly below and above"
}

pub data BandEstimate { band: Band, balance: Water, coverage: Coverage, extrapolated: Area }

pub data Estimate {
  bands: List<BandEstimate>,
  balance: Water,
  area: SquareKilometres,
  extrapolated: SquareKilometres,  // the part of the area that's above or below all the stakes
  lowest_stake: Elevation,
  highest_stake: Elevation,
}

// A band counts even if it has no area.
pub fn extent_of(bands: [Band]) -> Extent {
  require not bands.is_empty()

  claim bands.any(band => band.bottom == result.bottom)
    and bands.any(band => band.top == result.top)
  claim every band in bands { result.bottom <= band.bottom and band.top <= result.top }

  Extent {
    bottom: bands.map(band => band.bottom).min() else panic("there's a band"),
    top: bands.map(band => band.top).max() else panic("there's a band"),
  }
}

pub fn estimate(stakes: [Point], bands: [Band]) -> Estimate {
  require not stakes.is_empty(), bands.any(band => band.area > 0)

  claim result.bands.map(each => each.band) == bands
  claim every each in result.bands {
    each.balance == Profile(stakes).average_between(each.band.bottom, each.band.top)
  }

  claim every each in result.bands { is_spanned(each.balance, stakes) }
  claim is_spanned(result.balance, stakes)
  claim is_average(
    result.balance.units,
    result.bands.sum(each => each.balance.units * each.band.area.units),
    bands.sum(band => band.area.units),
  )

  // A band goes unflagged just when there's a stake at or beyond each of its ends.
  claim every each in result.bands {
    (each.coverage is :within)
      == (stakes.any(stake => stake.elevation <= each.band.bottom)
        and stakes.any(stake => stake.elevation >= each.band.top))
  }

  claim every each in result.bands {
    if stakes.all(stake => stake.elevation <= each.band.bottom)
        or stakes.all(stake => stake.elevation >= each.band.top) {
      each.extrapolated == each.band.area
    }
  }

  claim every each in result.bands {
    if each.coverage is :within { each.extrapolated == 0 }
  }

  // A flagged band that has any area always adds to the extrapolated area.
  claim every each in result.bands {
    each.extrapolated <= each.band.area
      and (each.extrapolated > 0) == (each.coverage is not :within and each.band.area > 0)
  }

  claim stakes.any(stake => stake.elevation == result.lowest_stake)
  claim stakes.any(stake => stake.elevation == result.highest_stake)
  claim every stake in stakes {
    result.lowest_stake <= stake.elevation <= result.highest_stake
  }

  claim every each in result.bands {
    describes(each.coverage, each.band, result.lowest_stake, result.highest_stake)
      and is_share_outside(each.extrapolated, each.band, result.lowest_stake, result.highest_stake)
  }

  claim result.area.units == bands.sum(band => band.area.units)
  claim result.extrapolated.units == result.bands.sum(each => each.extrapolated.units)

  elevations = stakes.map(stake => stake.elevation)
  lowest = elevations.min() else panic("there's a stake")
  highest = elevations.max() else panic("there's a stake")

  line = Profile(stakes)
  estimates = bands.map(band => BandEstimate {
    band,
    balance: line.average_between(band.bottom, band.top),
    coverage: band.coverage(lowest, highest),
    extrapolated: band.area_outside(lowest, highest),
  })

  Estimate {
    bands: estimates,
    balance: weighted_average(estimates.map(each => Sample {
      value: each.balance,
      weight: each.band.area.units,
    })),
    area: bands.sum(band => band.area),
    extrapolated: estimates.sum(each => each.extrapolated),
    lowest_stake: lowest,
    highest_stake: highest,
  }
}

fn Band.coverage(self, lowest: Elevation, highest: Elevation) -> Coverage {
  if @top <= lowest { return :below }
  if @bottom >= highest { return :above }

  match (@bottom < lowest, @top > highest) {
    (false, false) => :within
    (true, false) => :partly_below
    (false, true) => :partly_above
    (true, true) => :partly_both
  }
}

// A band's area is taken to be spread evenly over its height. The share is rounded up, so that it
// never understates the doubt.
fn Band.area_outside(self, lowest: Elevation, highest: Elevation) -> Area {
  require lowest <= highest

  claim is_share_outside(result, self, lowest, highest)

  height = (@top - @bottom).units
  inside = max((min(@top, highest) - max(@bottom, lowest)).units, 0)
  share = @area.units.mul_div(height - inside, height, :ceiling)
    else panic("a share is no more than the whole")
  SquareKilometres.units(share)
}

spec fn describes(coverage: Coverage, band: Band, lowest: Elevation, highest: Elevation) -> Bool {
  match coverage {
    :within => lowest <= band.bottom and band.top <= highest
    :below => band.top <= lowest
    :above => highest <= band.bottom
    :partly_below => band.bottom < lowest < band.top <= highest
    :partly_above => lowest <= band.bottom < highest < band.top
    :partly_both => band.bottom < lowest and highest < band.top
  }
}

// Whether `share` is the same part of the band's area as is outside the stakes of its height,
// rounded up to a square metre.
spec fn is_share_outside(share: Area, band: Band, lowest: Elevation, highest: Elevation) -> Bool {
  height = band.top.units - band.bottom.units
  below = (lowest.units - band.bottom.units).clamp(0, height)
  above = (band.top.units - highest.units).clamp(0, height)
  (share.units - 1) * height < band.area.units * (below + above) <= share.units * height
}
