// Turns the readings of one stake into water gained or lost.

import time
import ./units { Density, Depth, Exposed, Metres, Water, water_equivalent }

// The snow that lies on the ice. Its density is the average over its whole depth.
pub data Snow { depth: Depth, density: Density }

pub data Reading {
  date: time.Date,
  exposed: Exposed,  // from the surface, whether snow or ice, to the stake's top
  snow: Snow?,       // none on bare ice
}

pub data Change { snow: Water, ice: Water }

pub fn Change.total(self) -> Water { @snow + @ice }

fn Reading.snow_depth(self) -> Depth { @snow?.depth else 0 }

fn Reading.snow_water(self) -> Water {
  snow = @snow else return 0
  water_equivalent(snow.depth, snow.density)
}

// The stake is frozen into the ice, so the ice's surface lies the exposed length and the snow's
// depth below a fixed point.
pub fn ice_rise(before: Reading, after: Reading) -> Metres {
  (before.exposed + before.snow_depth()) - (after.exposed + after.snow_depth())
}

// Each reading's snow is weighed at its own density, so snow that only settles is no loss.
pub fn change_between(before: Reading, after: Reading, ice_density: Density) -> Change {
  claim result.snow.units == snow_grams(after) - snow_grams(before)
  claim result.ice.units == (millimetres_to_ice(before) - millimetres_to_ice(after)) * ice_density

  // On bare ice, a longer exposed length is always a loss.
  claim if before.snow is none and after.snow is none and after.exposed > before.exposed {
    result.snow == 0 and result.ice < 0
  }

  // When all the snow melts and then some ice, the surface's drop is shared between them, and no
  // part of it is counted twice.
  claim if before.snow is some(snow) and after.snow is none {
    result.snow.units == -snow.depth.units * snow.density
      and result.ice.units == -(after.exposed - before.exposed - snow.depth).units * ice_density
  }

  Change {
    snow: after.snow_water() - before.snow_water(),
    ice: water_equivalent(ice_rise(before, after), ice_density),
  }
}

// The snow's mass on a square metre. A gram there is a millionth of a metre of water.
spec fn snow_grams(reading: Reading) -> Int {
  if reading.snow is some(snow) { snow.depth.units * snow.density } else { 0 }
}

spec fn millimetres_to_ice(reading: Reading) -> Int {
  reading.exposed.units + if reading.snow is some(snow) { snow.depth.units } else { 0 }
}
