// Calls the library on a sketch.

import /src/sketch { Sketch }
import /src/table { Condition }
import /src/thermal { ThermalGrid }
import /vines {
  Block, Flight, Planting, Settings, Survey, ThermalSettings, survey, survey_with_thermal_grid,
}

pub fn flight_of(sketch: Sketch) -> Flight {
  Flight {
    width: sketch.width,
    height: sketch.height,
    pixel_size: sketch.pixel_size,
    red: sketch.red,
    near_infrared: sketch.near_infrared,
    thermal: sketch.thermal,
    block_ids: sketch.block_ids,
  }
}

pub fn block(id: u16) -> Block { Block { id, planting: :spaced(1.2) } }

pub fn survey_of(
  sketch: Sketch,
  planting: Planting = :spaced(1.2),
  settings: Settings = Settings {},
) -> Survey {
  outcomes = survey(flight_of(sketch), [Block { id: 1, planting }], settings)
  :surveyed(found) = outcomes[0] else panic("the vineyard has rows")
  found
}

pub fn survey_on(
  sketch: Sketch,
  grid: ThermalGrid,
  planting: Planting,
  settings: ThermalSettings = ThermalSettings {},
) -> Survey {
  blocks = [Block { id: 1, planting }]
  outcomes = survey_with_thermal_grid(flight_of(sketch), grid, blocks, settings)
  :surveyed(found) = outcomes[0] else panic("the vineyard has rows")
  found
}

pub fn places_that_are(found: Survey, condition: Condition) -> List<(Int, Int)> {
  found.vines.filter(vine => vine.condition == condition).map(vine => (vine.row, vine.plant))
}
