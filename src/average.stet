// The one weighted average that the program uses, between stakes and across bands.

import ./units { Water }

pub data Sample { value: Water, weight: Size }

// It's rounded to the nearest unit, and a half goes up.
pub fn weighted_average(samples: [Sample]) -> Water {
  require samples.any(sample => sample.weight > 0)

  claim is_average(result.units, weighted_sum(samples), total_weight(samples))
  claim any sample in samples { sample.value <= result }
  claim any sample in samples { sample.value >= result }

  var sum: i128 = 0, weight: i128 = 0
  for sample in samples {
    sum += i128(sample.value.units) * sample.weight
    weight += sample.weight
  }

  average = Int((2 * sum + weight).floor_div(2 * weight))
  proof all_above(samples, average + 1)
  proof all_below(samples, average - 1)
  Water.units(average)
}

// Whether `average` is within half a unit of sum / weight.
pub spec fn is_average(average: Int, sum: Int, weight: Int) -> Bool {
  weight > 0 and -weight <= 2 * (average * weight - sum) <= weight
}

pub spec fn weighted_sum(samples: [Sample]) -> Int {
  samples.sum(sample => sample.value.units * sample.weight)
}

pub spec fn total_weight(samples: [Sample]) -> Int { samples.sum(sample => sample.weight) }

proof fn all_above(samples: [Sample], low: Int) {
  claim if samples.all(sample => sample.value.units >= low) {
    weighted_sum(samples) >= low * total_weight(samples)
  }
}

proof fn all_below(samples: [Sample], high: Int) {
  claim if samples.all(sample => sample.value.units <= high) {
    weighted_sum(samples) <= high * total_weight(samples)
  }
}

expect weighted_average([Sample { value: -2, weight: 1 }, Sample { value: 1, weight: 3 }]) == 0.25
expect weighted_average([Sample { value: -2, weight: 1 }, Sample { value: 9, weight: 0 }]) == -2

expect weighted_average([Sample { value: -2, weight: 1 }, Sample { value: 0, weight: 2 }])
  == -0.666667
