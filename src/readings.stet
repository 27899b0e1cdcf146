// Turns the readings of one stake into water gained or lost.

import time
import ./units { Density, Depth, Exposed, Metres, Water, water_equivalent }

// The snow that lies on the ice. Its density is the average over its whole depth.
pub data Snow { depth: Depth, density: Density }

// All the firn that lies under the snow. Its depth leaves out any ice between its layers.
pub data Firn { depth: Metres = 0, water: Water = 0 }

pub data Reading {
  date: time.Date,
  exposed: Exposed,            // from the surface, whether snow or ice, to the stake's top
  snow: Snow?,                 // none on bare ice
  is_redrilled: Bool = false,  // it was taken just after the stake was reset or replaced
}

pub data Change { snow: Water, ice: Water }

pub fn Change.total(self) -> Water { @snow + @ice }

fn Reading.snow_depth(self) -> Depth { @snow?.depth else 0 }

fn Reading.snow_water(self) -> Water {
  snow = @snow else return 0
  water_equivalent(snow.depth, snow.density)
}

// The stake is frozen into the ice, so the ice's surface lies the exposed length and the snow's
// depth below a fixed point.
pub fn ice_rise(before: Reading, after: Reading) -> Metres {
  (before.exposed + before.snow_depth()) - (after.exposed + after.snow_depth())
}

// Each reading's snow is weighed at its own density, so snow that only settles is no loss.
pub fn change_between(before: Reading, after: Reading, ice_density: Density) -> Change {
  claim result.snow.units == snow_grams(after) - snow_grams(before)
  claim result.ice.units == (millimetres_to_ice(before) - millimetres_to_ice(after)) * ice_density

  // On bare ice, a longer exposed length is always a loss.
  claim if before.snow is none and after.snow is none and after.exposed > before.exposed {
    result.snow == 0 and result.ice < 0
  }

  // When all the snow melts and then some ice, the surface's drop is shared between them, and no
  // part of it is counted twice.
  claim if before.snow is some(snow) and after.snow is none {
    result.snow.units == -snow.depth.units * snow.density
      and result.ice.units == -(after.exposed - before.exposed - snow.depth).units * ice_density
  }

  Change {
    snow: after.snow_water() - before.snow_water(),
    ice: water_equivalent(ice_rise(before, after), ice_density),
  }
}

// The change over readings that are in order of time. A redrilled reading is joined to the one
// before it: nothing happened between them, and later readings are compared with the new one.
pub fn total_change(readings: [Reading], ice_density: Density) -> Change {
  claim result.snow.units == joined_snow(readings)
  claim result.ice.units == joined_ice(readings) * ice_density

  var total = Change { snow: 0, ice: 0 }
  for at, reading in readings {
    if at == 0 or reading.is_redrilled { continue }

    step = change_between(readings[at - 1], reading, ice_density)
    total = Change { snow: total.snow + step.snow, ice: total.ice + step.ice }
  }

  total
}

// Suppose that the stake had been drilled deeper or shallower at one redrill, so that it stuck out
// by `shift` more from then on. The balance would be the same.
pub proof fn depth_of_a_redrill_is_ignored(
  actual: [Reading],
  supposed: [Reading],
  redrill: Size,
  shift: Int,
  ice_density: Density,
) {
  require redrill < actual.size, actual[redrill].is_redrilled, supposed.size == actual.size
  require every at in 0..actual.size {
    supposed[at].snow == actual[at].snow
      and supposed[at].is_redrilled == actual[at].is_redrilled
      and supposed[at].exposed.units
        == actual[at].exposed.units + if at >= redrill { shift } else { 0 }
  }

  claim total_change(supposed, ice_density) == total_change(actual, ice_density)
}

// Without a redrill, only the first and last readings matter, so a visit can be missed at no cost.
pub proof fn visits_in_between_are_ignored(readings: [Reading], ice_density: Density) {
  require readings.size > 0, every at in 1..readings.size { not readings[at].is_redrilled }

  claim total_change(readings, ice_density)
    == change_between(readings[0], readings[readings.size - 1], ice_density)

  prove every n in 1..=readings.size {
    joined_snow(readings[..n]) == snow_grams(readings[n - 1]) - snow_grams(readings[0])
      and joined_ice(readings[..n])
        == millimetres_to_ice(readings[0]) - millimetres_to_ice(readings[n - 1])
  }
}

// A run can be cut at any reading, and the changes on each side of it add up to the whole.
pub proof fn runs_add_up(readings: [Reading], first: Int, cut: Int, last: Int) {
  require 0 <= first <= cut <= last < readings.size
  decreases last - cut

  spec whole = readings[first..last + 1]
  spec early = readings[first..cut + 1]
  spec late = readings[cut..last + 1]
  claim joined_snow(whole) == joined_snow(early) + joined_snow(late)
  claim joined_ice(whole) == joined_ice(early) + joined_ice(late)

  if cut < last { runs_add_up(readings, first, cut, last - 1) }
}

// The snow that was gained between visits, in grams on a square metre.
pub spec fn joined_snow(readings: [Reading]) -> Int {
  [.., before, last] = readings else return 0
  joined_snow(readings[..readings.size - 1])
    + if last.is_redrilled { 0 } else { snow_grams(last) - snow_grams(before) }
}

// The ice that was gained between visits, in millimetres.
pub spec fn joined_ice(readings: [Reading]) -> Int {
  [.., before, last] = readings else return 0
  joined_ice(readings[..readings.size - 1])
    + if last.is_redrilled { 0 } else { millimetres_to_ice(before) - millimetres_to_ice(last) }
}

// The snow's mass on a square metre. A gram there is a millionth of a metre of water.
spec fn snow_grams(reading: Reading) -> Int {
  if reading.snow is some(snow) { snow.depth.units * snow.density } else { 0 }
}

pub spec fn millimetres_to_ice(reading: Reading) -> Int {
  reading.exposed.units + if reading.snow is some(snow) { snow.depth.units } else { 0 }
}
