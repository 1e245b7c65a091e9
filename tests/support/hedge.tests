// One small hedge with a saved layout, whose table can be worked out by hand.

import ./calls { survey_of, survey_on }
import ./camera { grid_of, seen_through }
import /src/layout { Layout, Row }
import /src/sketch { Sketch }
import /src/table { Condition, Reference }
import /src/thermal { ThermalGrid, ThermalUnits }
import /vines { Planting, Settings, Survey, ThermalSettings }

// An unbroken hedge in 144 by 40 pixels of 5 cm. Each of its lines has these marks of a sketch.
fn draw_hedge(leaves: Str) -> Sketch {
  soil = ".".repeat(144)
  lines = List.filled_by(40, y => if 12 <= y < 28 { leaves } else { soil[..] })
  Sketch { ..Sketch(lines), pixel_size: 0.05 }
}

// Its five plants are at 30, 31, 32, 33 and 34 degrees.
pub fn warming_hedge() -> Sketch {
  draw_hedge("0".repeat(36) + "1".repeat(24) + "2".repeat(24) + "3".repeat(24) + "4".repeat(36))
}

// Its leaves are at 30 degrees up to 3.2 m from the left, and at 34 past that. So the cool leaves
// of plant 2 reach into the place of plant 3.
pub fn two_tone_hedge() -> Sketch { draw_hedge("0".repeat(64) + "4".repeat(80)) }

// Divides the hedge into five plants, which are 1.2 m apart and begin 1.2 m from the left.
pub fn five_places() -> Planting {
  row = Row { across: 1.0, first_plant: 1.2, plants: 5 }
  :known(Layout { direction: 0.0, plant_spacing: 1.2, reach: 0.8, rows: [row] })
}

pub fn survey_hedge(sketch: Sketch) -> Survey { survey_of(sketch, five_places()) }

// The warming hedge, with these values for its five plants' leaves and for the soil.
pub fn hedge_storing(leaves: [F32], soil: F32) -> Sketch {
  sketch = warming_hedge()
  thermal = sketch.thermal.map(degrees => {
    if [F32(30.0), 31.0, 32.0, 33.0, 34.0].find(degrees) is some(at) { leaves[at] } else { soil }
  })

  Sketch { ..sketch, thermal }
}

pub const centikelvin = ThermalUnits { scale: 0.01, offset: -273.15 }

pub fn centikelvin_hedge() -> Sketch {
  hedge_storing([30315.0, 30415.0, 30515.0, 30615.0, 30715.0], 32315.0)
}

// Fills one of the hedge's grids with a value, from this many meters to its right edge.
pub fn fill_past(edit grid: [F32], meters: F64, value: F32) {
  for index, edit it in grid {
    if (F64(index % 144) + 0.5) * 0.05 > meters { it = value }
  }
}

// Both calls have to agree, since the thermal grid is aligned.
pub fn read_in(sketch: Sketch, thermal_units: ThermalUnits) -> Survey {
  found = survey_of(sketch, five_places(), Settings { thermal_units })
  settings = ThermalSettings { thermal_units }
  expect survey_on(sketch, grid_of(144, 40, 0.05, 0.0, 0.0), five_places(), settings) == found
  found
}

// Surveys the warming hedge as a camera with this grid would see it.
pub fn warming_hedge_on(
  grid: ThermalGrid,
  settings: ThermalSettings = ThermalSettings {},
) -> Survey {
  survey_on(seen_through(warming_hedge(), grid), grid, five_places(), settings)
}

// Lists each place's clean pixels and its condition.
pub fn findings(found: Survey) -> List<(Int, Condition)> {
  found.vines.map(vine => (Int(vine.clean_pixels), vine.condition))
}

pub fn scored_at(degrees: [F64], scores: [Int]) -> List<(Int, Condition)> {
  List.filled_by(degrees.size, index => (336, Condition.scored(scores[index], degrees[index])))
}

// Expects the warming hedge's table, with so many clean pixels for each plant.
pub fn expect_true_scores(found: Survey, clean_pixels: [Int]) {
  expect found.reference == Reference { cool: 30.0, hot: 34.0 }
  expect findings(found) == List.filled_by(5, index => {
    (clean_pixels[index], Condition.scored(stress: 25 * index, leaf_temperature: 30.0 + F64(index)))
  })
}

pub const hidden_vine: (Int, Condition) = (0, :too_few_pixels)
