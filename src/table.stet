// Fills the table of vines for a block whose layout is known.

import parallel
import ./geometry { Point }
import ./layout { Plan, numbers_ignore_the_vines }
import ./measure {
  Hundredths, Measurement, MinPixels, have_the_same_leaves, measure, measures_the_same,
}
import ./scene { Scene, show_the_same_block }
import ./stress { Scale, Spread, Stress, scale_of }
import ./thermal { Thermal }

// What it takes to get a score.
pub data Scoring {
  // A vine with fewer clean pixels than this gets no score.
  min_pixels: MinPixels = 10,
  // The least difference between the temperatures that score 0 and 100, in hundredths of a degree.
  min_spread: Spread = 200,
}

// What was found at a place.
pub type Condition =
  // The temperature is the median of the vine's clean pixels, in degrees.
  | scored(stress: Stress, leaf_temperature: F64)
  // A vine is there, but it has too few clean pixels to be scored, or a hole in the data hides most
  // of its middle.
  | too_few_pixels
  // The ground where the vine should be is bare.
  | missing
  // No vine was seen, but too much of the place is outside the mask or has no data to be sure.
  | unseen

// One line of the table.
pub data Vine {
  // The row's number in its block, from 1.
  row: Int,
  // The plant's number in its row, from 1.
  plant: Int,
  // Where the plant is or should be, in meters from the image's top left corner.
  center: Point,
  // How many thermal pixels cover only its wholly leaf pixels, and have a temperature. It's 0 where
  // there's no vine, where none of them is in its middle, or where a hole hides it.
  clean_pixels: Size,
  condition: Condition,
}

// The leaf temperatures that score 0 and 100 in a block, in degrees.
pub data Reference { cool: F64, hot: F64 }

pub data Table { vines: List<Vine>, reference: Reference? }

pub fn fill_table(scene: Scene, thermal: Thermal, plan: Plan, scoring: Scoring) -> Table {
  spec places = plan.places(scene)

  // Every place has its line and keeps its numbers, whatever was found there or before it.
  claim result.vines.size == places.size
  claim every index, vine in result.vines {
    reports(vine, measure(scene, thermal, plan, places[index], scoring.min_pixels))
      and identical(vine.center, plan.center(places[index]))
  }

  claim every vine in result.vines { has_earned_its_score(vine, scoring) }

  // One scale scores the whole block. It's set by the block's measured vines, and is returned.
  spec measured = places
    .map(place => measure(scene, thermal, plan, place, scoring.min_pixels))
    .filter_map(temperature_of)

  claim match scale_of(measured, scoring.min_spread) {
    some(ends) => result.reference is some(reference)
      and identical(reference.cool, F64(ends.cool) / 100.0)
      and identical(reference.hot, F64(ends.hot) / 100.0)
      and every index, vine in result.vines {
        is_scored_on(ends, vine, measure(scene, thermal, plan, places[index], scoring.min_pixels))
      }
    none => result.reference is none
  }

  claim ranks_by_temperature(result.vines)

  claim if result.reference is none {
    every vine in result.vines { vine.condition is not :scored(_, _) }
  }

  measurements = parallel.map(plan.places(scene), place => {
    measure(scene, thermal, plan, place, scoring.min_pixels)
  })

  scale = scale_of(measurements.filter_map(temperature_of), scoring.min_spread)
  vines = measurements.map(measurement => line_for(measurement, plan, scale))
  if scale is some(ends) {
    proof one_scale_ranks(ends, vines, measurements)
  }

  Table {
    vines,
    reference: scale.map(it => Reference { cool: degrees(it.cool), hot: degrees(it.hot) }),
  }
}

// Other blocks and hot soil change nothing in a block's table, not even the ends of its scale.
pub proof fn soil_and_other_blocks_are_ignored(
  a: Scene,
  b: Scene,
  thermal_a: Thermal,
  thermal_b: Thermal,
  plan: Plan,
  scoring: Scoring,
) {
  require show_the_same_block(a, b), have_the_same_leaves(a, plan, thermal_a, thermal_b)

  claim if fill_table(a, thermal_a, plan, scoring) returns from_a {
    if fill_table(b, thermal_b, plan, scoring) returns from_b { identical(from_a, from_b) }
  }

  if fill_table(a, thermal_a, plan, scoring) returns from_a {
    if fill_table(b, thermal_b, plan, scoring) returns from_b {
      numbers_ignore_the_vines(plan, a, b)
      places = plan.places(a)
      prove every place in places {
        measure(a, thermal_a, plan, place, scoring.min_pixels)
          == measure(b, thermal_b, plan, place, scoring.min_pixels)
      } by {
        measures_the_same(a, b, thermal_a, thermal_b, plan, place, scoring.min_pixels)
      }

      prove identical(from_a.reference, from_b.reference)
    }
  }
}

spec fn reports(vine: Vine, measurement: Measurement) -> Bool {
  vine.row == measurement.place.row
    and vine.plant == measurement.place.plant
    and vine.clean_pixels == measurement.clean_pixels
    and match measurement.finding {
      :measured(hundredths) => vine.condition is :scored(_, temperature)
        and identical(temperature, F64(hundredths) / 100.0)
      :too_few_pixels => vine.condition is :too_few_pixels
      :missing => vine.condition is :missing
      :unseen => vine.condition is :unseen
    }
}

spec fn is_scored_on(scale: Scale, vine: Vine, measurement: Measurement) -> Bool {
  if measurement.finding is :measured(temperature) and vine.condition is :scored(stress, _) {
    stress == scale.stress(temperature)
  } else {
    true
  }
}

pub spec fn has_earned_its_score(vine: Vine, scoring: Scoring) -> Bool {
  vine.condition is not :scored(_, _) or vine.clean_pixels >= scoring.min_pixels
}

// Going by the table alone, a vine that's at least as hot as another scores at least as high.
pub spec fn ranks_by_temperature(vines: [Vine]) -> Bool {
  every a in vines {
    every b in vines {
      if a.condition is :scored(stress_a, degrees_a)
          and b.condition is :scored(stress_b, degrees_b) {
        degrees_a < degrees_b or stress_a >= stress_b
      } else {
        true
      }
    }
  }
}

proof fn one_scale_ranks(scale: Scale, vines: [Vine], measurements: [Measurement]) {
  require vines.size == measurements.size
  require every index, vine in vines {
    reports(vine, measurements[index]) and is_scored_on(scale, vine, measurements[index])
  }

  claim ranks_by_temperature(vines)

  prove every a: Hundredths {
    every b: Hundredths {
      F64(a) / 100.0 < F64(b) / 100.0 or scale.stress(a) >= scale.stress(b)
    }
  }
}

fn temperature_of(measurement: Measurement) -> Hundredths? {
  claim match measurement.finding {
    :measured(temperature) => result == temperature
    :too_few_pixels | :missing | :unseen => result is none
  }

  if measurement.finding is :measured(temperature) { temperature } else { none }
}

fn line_for(measurement: Measurement, plan: Plan, scale: Scale?) -> Vine {
  condition: Condition = match measurement.finding {
    :measured(temperature) => {
      ends = scale else panic("a block with a measured vine has a scale")
      :scored(stress: ends.stress(temperature), leaf_temperature: degrees(temperature))
    }
    :too_few_pixels => :too_few_pixels
    :missing => :missing
    :unseen => :unseen
  }

  Vine {
    row: measurement.place.row,
    plant: measurement.place.plant,
    center: plan.center(measurement.place),
    clean_pixels: measurement.clean_pixels,
    condition,
  }
}

fn degrees(hundredths: Int) -> F64 { F64(hundredths) / 100.0 }
