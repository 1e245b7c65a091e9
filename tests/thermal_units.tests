// A thermal grid in the camera's own units.

import ./support/blocks { planted }
import ./support/calls { places_that_are, survey_of, survey_on }
import ./support/camera { grid_of, seen_through }
import ./support/hedge {
  centikelvin, centikelvin_hedge, expect_true_scores, findings, five_places, hedge_storing,
  hidden_vine, read_in, scored_at, survey_hedge, warming_hedge,
}
import /src/scene { Pixel }
import /src/table { Reference }
import /src/thermal { ThermalUnits }
import /vines { Settings, ThermalSettings }

test "hundredths of a kelvin are scored given their units, and are too hot without" {
  expect_true_scores(read_in(centikelvin_hedge(), centikelvin), [336; 5])
  expect findings(survey_hedge(centikelvin_hedge())) == List.filled(5, hidden_vine)
}

test "a thermal grid with its own pixels can have units too" {
  grid = grid_of(36, 10, 0.2, 0.0, 0.0)
  settings = ThermalSettings { thermal_units: centikelvin }
  found = survey_on(seen_through(centikelvin_hedge(), grid), grid, five_places(), settings)
  expect_true_scores(found, [12; 5])
}

test "the least spread is 2 degrees Celsius, even for a grid in Fahrenheit" {
  sketch = hedge_storing([86.0, 86.45, 86.9, 87.35, 87.8], 122.0)
  found = read_in(sketch, ThermalUnits { scale: 0.555556, offset: -17.7778 })
  expect findings(found) == scored_at([30.0, 30.25, 30.5, 30.75, 31.0], [0, 12, 25, 37, 50])
  expect found.reference == Reference { cool: 30.0, hot: 32.0 }
}

test "an offset corrects a camera that reads warm" {
  found = read_in(warming_hedge(), ThermalUnits { scale: 1.0, offset: -1.5 })
  expect findings(found) == scored_at([28.5, 29.5, 30.5, 31.5, 32.5], [0, 25, 50, 75, 100])
  expect found.reference == Reference { cool: 28.5, hot: 32.5 }
  expect_true_scores(read_in(warming_hedge(), ThermalUnits { scale: 1.0, offset: 0.0 }), [336; 5])
}

test "a value that converts to over 1,000 degrees is no temperature" {
  sketch = hedge_storing([7579.0, 7604.0, 7629.0, 7654.0, 40000.0], 8079.0)
  expect findings(read_in(sketch, ThermalUnits { scale: 0.04, offset: -273.15 }))
    == scored_at([30.01, 31.01, 32.01, 33.01], [0, 33, 66, 100]) + [hidden_vine]
}

test "no units change a layout that's found, or its gaps and unseen places" {
  vineyard = planted(3, 8).without((2, 4))
  var sketch = vineyard.paint()
  hidden = vineyard.center_of(1, 6)
  for index in 0..sketch.red.size {
    at = sketch.scene().center(Pixel { x: index % sketch.width, y: index / sketch.width })
    if (at.x - hidden.x).abs() < 0.5 and (at.y - hidden.y).abs() < 0.5 {
      sketch.red[index] = F32.nan()
    }
  }

  huge = F64.max_value()
  thermal_units = ThermalUnits { scale: each(1e-300, 2.0, huge), offset: each(-huge, 30.0, huge) }
  (plain, found) = (survey_of(sketch), survey_of(sketch, settings: Settings { thermal_units }))
  expect found.layout == plain.layout
  expect found.vines.map(vine => (vine.row, vine.plant, vine.center))
    == plain.vines.map(vine => (vine.row, vine.plant, vine.center))
  expect places_that_are(found, :missing) == [(2, 4)]
  expect places_that_are(found, :unseen) == [(1, 6)]
}
