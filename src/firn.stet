// The layers of firn under one stake, and the surface that moves through them.

import ./readings { Firn, Snow }
import ./units { Metres, water_equivalent }

// The snow that was left at one end of summer, less any that has melted in an earlier year.
data Layer { bottom: Metres, snow: Snow }

// Heights are measured up from where the surface started. Whatever isn't in a layer is ice.
pub type Column {
  layers: List<Layer>,           // as they were at the last end of summer, from the bottom up
  pub readonly surface: Metres,  // the one under the snow
}
  claim are_stacked(@layers)

pub type Measure = millimetres | grams

pub fn Column.new() -> Column {
  claim result.surface == 0
  claim every height: Int, measure: Measure { result.below(height, measure) == 0 }

  Column { layers: [], surface: 0 }
}

// The layers stay as they are, so the surface can come back up through them.
pub fn Column.move_surface(edit self, rise: Metres) {
  claim @surface.units == (old @surface).units + rise.units
  claim every height: Int, measure: Measure {
    @below(height, measure) == (old self).below(height, measure)
  }

  @surface += rise
}

pub fn Column.firn(self) -> Firn {
  claim result.depth.units == @below(@surface.units, :millimetres)
  claim result.water.units == @below(@surface.units, :grams)

  Firn {
    depth: @layers.sum(layer => layer.depth_below(@surface)),
    water: @layers.sum(layer => water_equivalent(layer.depth_below(@surface), layer.snow.density)),
  }
}

// What's above the surface is gone for good, and the snow becomes the top layer.
pub fn Column.end_summer(edit self, snow: Snow?) {
  spec surface = (old @surface).units
  claim @surface.units == surface + (snow?.depth.units else 0)
  claim every height: Int, measure: Measure {
    @below(height, measure)
      == (old self).below(min(height, surface), measure)
        + snow_below(snow, height - surface, measure)
  }

  // Snow that turns to firn is neither gained again nor lost.
  claim @below(@surface.units, :grams)
    == (old self).below(surface, :grams)
      + if snow is some(left) { left.depth.units * left.density } else { 0 }

  var kept = List<Layer>()
  for at, layer in @layers {
    invariant every each in kept {
      top(each) <= surface and (at == 0 or top(each) <= top(@layers[at - 1]))
    }

    invariant every height: Int, measure: Measure {
      layers_below(kept, height, measure)
        == layers_below(@layers[..at], min(height, surface), measure)
    }

    depth = layer.depth_below(@surface)
    if depth > 0 {
      kept.push(Layer { ..layer, snow: Snow { ..layer.snow, depth } })
    }
  }

  if snow is some(left) {
    kept.push(Layer { bottom: @surface, snow: left })
    @surface += left.depth
  }

  @layers = kept
}

fn Layer.depth_below(self, height: Metres) -> Metres { (height - @bottom).clamp(0, @snow.depth) }

// As the surface sinks from a layer's top to its bottom, it meets that layer's water and no other.
pub proof fn a_layer_takes_the_water_that_it_held(column: Column, at: Size) {
  require at < column.layers.size

  spec layer = column.layers[at]
  claim column.below(top(layer), :grams) - column.below(layer.bottom.units, :grams)
    == layer.snow.depth.units * layer.snow.density
}

// Between two heights there's no more firn than fits, and it's no denser than water. So a falling
// surface never gains any.
pub proof fn firn_fits(column: Column, low: Int, high: Int) {
  require low <= high

  spec depth = column.below(high, :millimetres) - column.below(low, :millimetres)
  claim 0 <= depth <= high - low
  claim 10 * depth <= column.below(high, :grams) - column.below(low, :grams) <= 1000 * depth

  layers_fit(column.layers, low, high)
}

proof fn layers_fit(layers: [Layer], low: Int, high: Int) {
  require are_stacked(layers), low <= high
  decreases layers.size

  claim layers_below(layers, high, :millimetres) - layers_below(layers, low, :millimetres)
    <= high - low

  // The other layers all lie under the last one, so they only have the room below its bottom.
  last = layers.last() else return
  spec rest = layers[..layers.size - 1]
  spec cut = last.bottom.units.clamp(low, high)
  layers_fit(rest, low, cut)
}

// The firn that's below a height in millimetres. Its mass is that on a square metre.
pub spec fn Column.below(self, height: Int, measure: Measure) -> Int {
  layers_below(@layers, height, measure)
}

spec fn layers_below(layers: [Layer], height: Int, measure: Measure) -> Int {
  layers.sum(layer => snow_below(layer.snow, height - layer.bottom.units, measure))
}

// The part of some snow that's within `height` millimetres of its bottom.
pub spec fn snow_below(snow: Snow?, height: Int, measure: Measure) -> Int {
  some(lying) = snow else return 0
  depth = max(0, min(height, lying.depth.units))
  if measure is :grams { depth * lying.density } else { depth }
}

spec fn are_stacked(layers: [Layer]) -> Bool {
  every upper in 0..layers.size {
    every lower in 0..upper { top(layers[lower]) <= layers[upper].bottom.units }
  }
}

spec fn top(layer: Layer) -> Int { layer.bottom.units + layer.snow.depth.units }
