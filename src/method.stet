// The settings and limits that a stake's readings are judged and converted by.

import ./glacier { Extent }
import ./units { Density, Depth, Metres }

// A stake that's further than this above or below all the bands has a mistyped elevation.
pub const max_outside: Metres = 500

pub type Days = Int where it >= 0

pub data Method {
  ice_density: Density,
  slack: Days,               // how far a reading can be from the period's date that it stands for
  redrill_gap: Days,         // how long a marked reading can follow the one that it's joined to
  max_ice_rise: Depth,       // a greater rise between two visits is taken for an unmarked redrill
  max_ice_drop: Depth,       // a greater drop is taken for a mistyped length
  max_snow_change: Depth,    // across a redrill, since the difference would count when it melted
  allows_new_surface: Bool,  // a marked reading with no snow starts one, so it passes that limit
  extent: Extent,            // of the bands, which a stake has to be in or near
}
