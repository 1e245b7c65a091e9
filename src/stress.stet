// Turns leaf temperatures into scores. A thirsty vine closes its pores, and so its leaves warm up.

import ./measure { Hundredths }

// 0 is as cool as the block's coolest vines, and 100 is the most stressed.
pub type Stress = Int where 0 <= it <= 100

// A difference between two temperatures, in hundredths of a degree.
pub type Spread = Int where 1 <= it <= 10_000

// The temperatures that score 0 and 100.
pub data Scale { cool: Int, hot: Int } where -27_315 <= cool < hot <= 110_000

// The scale leaves out the coolest and hottest twentieth, so that a few odd vines can't stretch it.
// It spans at least `min_spread`, or the camera's noise would make an even block look stressed.
pub fn scale_of(temperatures: [Hundredths], min_spread: Spread) -> Scale? {
  claim (result is none) == temperatures.is_empty()
  claim if result is some(scale) { scale.hot - scale.cool >= min_spread }

  // The cool end is the coolest temperature that isn't in the coolest twentieth.
  claim if result is some(scale) {
    20 * temperatures.count(it => it < scale.cool) <= temperatures.size
      and 20 * temperatures.count(it => it <= scale.cool) > temperatures.size
  }

  // Likewise for the hot end, unless that would be too close to the cool one.
  claim if result is some(scale) {
    20 * temperatures.count(it => it > scale.hot) <= temperatures.size
      and (20 * temperatures.count(it => it >= scale.hot) > temperatures.size
        or scale.hot - scale.cool == min_spread)
  }

  if temperatures.is_empty() { return none }

  in_order = temperatures.sorted()
  outliers = in_order.size / 20
  cool = in_order[outliers]
  Scale { cool, hot: max(Int(in_order[in_order.size - 1 - outliers]), cool + min_spread) }
}

pub fn Scale.stress(self, temperature: Hundredths) -> Stress {
  claim never panics
  claim (result == 100) == (temperature >= @hot)
  claim if temperature <= @cool { result == 0 }

  // In between, it's the percentage of the way up the scale, rounded down.
  claim if @cool < temperature < @hot {
    result * (@hot - @cool) <= 100 * (temperature - @cool) < (result + 1) * (@hot - @cool)
  }

  if temperature <= @cool { return 0 }
  if temperature >= @hot { return 100 }
  100 * (temperature - @cool) / (@hot - @cool)
}

pub proof fn hotter_never_scores_lower(scale: Scale, cooler: Hundredths, hotter: Hundredths) {
  require cooler <= hotter

  claim scale.stress(cooler) <= scale.stress(hotter)
}
