// Where a flight has no data: the marks that say so, and the vines that a hole hides.

import random
import ./support/blocks { any_block, planted, shifted_layout }
import ./support/calls { flight_of, survey_of, survey_on }
import ./support/camera { grid_of, seen_through }
import ./support/hedge {
  centikelvin, centikelvin_hedge, expect_true_scores, fill_past, findings, five_places,
  hedge_storing, hidden_vine, read_in, scored_at, survey_hedge, two_tone_hedge, warming_hedge,
}
import /src/geometry { Axes }
import /src/scene { Pixel }
import /src/sketch { Sketch }
import /src/table { Condition, Reference }
import /src/thermal { ThermalUnits }
import /src/vineyard { Vineyard, any_vineyard, leaf_temperature }
import /vines { Block, Planting, Settings, ThermalSettings, survey }

const cool_vine: (Int, Condition) = (336, :scored(stress: 0, leaf_temperature: 30.0))
const hot_vine: (Int, Condition) = (336, :scored(stress: 100, leaf_temperature: 34.0))

expect findings(survey_hedge(two_tone_hedge()))
  == [cool_vine, cool_vine, hot_vine, hot_vine, hot_vine]

test "zeros that pad the thermal grid aren't cold leaves" {
  var sketch = two_tone_hedge()
  fill_past(edit sketch.thermal, 5.4, each(0.0, -0.0))
  found = survey_hedge(sketch)
  expect findings(found) == [cool_vine, cool_vine, hot_vine, hot_vine, hidden_vine]
  expect found.reference == Reference { cool: 30.0, hot: 34.0 }
}

test "leaves just above 0 degrees are still scored" {
  var sketch = two_tone_hedge()
  fill_past(edit sketch.thermal, 5.4, 0.01)
  expect findings(survey_hedge(sketch))[4] == (336, :scored(stress: 0, leaf_temperature: 0.01))
}

test "leaves below 0 degrees are scored like any others" {
  found = survey_hedge(hedge_storing([-5.0, -4.0, -3.0, -2.0, -1.0], 50.0))
  expect findings(found) == scored_at([-5.0, -4.0, -3.0, -2.0, -1.0], [0, 25, 50, 75, 100])
  expect found.reference == Reference { cool: -5.0, hot: -1.0 }
}

test "zeros that pad a grid in kelvin aren't leaves at absolute zero" {
  var sketch = centikelvin_hedge()
  fill_past(edit sketch.thermal, 5.4, each(0.0, -0.0, F32.nan()))
  found = read_in(sketch, centikelvin)
  expect findings(found) == scored_at([30.0, 31.0, 32.0, 33.0], [0, 33, 66, 100]) + [hidden_vine]
  expect found.reference == Reference { cool: 30.0, hot: 33.0 }
}

// The warming hedge in hundredths of a kelvin, or of a degree, with the units that read it.
fn hedge_in_hundredths(is_kelvin: Bool) -> (Sketch, ThermalUnits) {
  if is_kelvin { return (centikelvin_hedge(), centikelvin) }
  (hedge_storing([3000.0, 3100.0, 3200.0, 3300.0, 3400.0], 5000.0), ThermalUnits { scale: 0.01 })
}

test "65535 and -9999 that pad a thermal grid aren't leaves, though they convert to temperatures" {
  (is_kelvin, mark) = each<(Bool, F32)>((true, 65535.0), (false, -9999.0))
  (hedge, thermal_units) = hedge_in_hundredths(is_kelvin)
  var sketch = copy hedge
  fill_past(edit sketch.thermal, 5.4, mark)

  scored = scored_at([30.0, 31.0, 32.0, 33.0], [0, 33, 66, 100])
  found = read_in(sketch, thermal_units)
  expect findings(found) == scored + [hidden_vine]
  expect found.reference == Reference { cool: 30.0, hot: 33.0 }

  grid = grid_of(36, 10, 0.2, 0.0, 0.0)
  coarse =
    survey_on(seen_through(sketch, grid), grid, five_places(), ThermalSettings { thermal_units })
  expect findings(coarse) == scored.map(vine => (12, vine.1)) + [hidden_vine]
  expect coarse.reference == found.reference
}

test "a value that's next to 65535 or -9999 is still a temperature" {
  (is_kelvin, value, degrees) =
    each<(Bool, F32, F64)>((true, 65534.0, 382.19), (false, -9998.0, -99.98))
  (hedge, thermal_units) = hedge_in_hundredths(is_kelvin)
  var sketch = copy hedge
  fill_past(edit sketch.thermal, 5.4, value)
  expect read_in(sketch, thermal_units).vines[4].condition is :scored(_, it) and it == degrees
}

test "white that pads the colors isn't bare soil, though a pair that's nearly white is" {
  (red, near_infrared, past_the_edge) = each<(F32, F32, Condition)>(
    (1.0, 1.0, :unseen),
    (255.0, 255.0, :unseen),
    (65535.0, 65535.0, :unseen),
    (254.0, 255.0, :missing),
    (254.0, 254.0, :missing),
    (255.0, 1.0, :missing),
  )

  var sketch = warming_hedge()
  fill_past(edit sketch.red, 4.2, red)
  fill_past(edit sketch.near_infrared, 4.2, near_infrared)
  found = survey_hedge(sketch)
  expect findings(found)[..3] == scored_at([30.0, 31.0], [0, 50]) + [(322, :scored(100, 32.0))]
  expect findings(found)[3..] == List.filled(2, (0, past_the_edge))
  expect found.reference == Reference { cool: 30.0, hot: 32.0 }
}

test "one band that's negative or infinite is enough to hide a pixel" {
  var sketch = warming_hedge()
  (is_red, mark) = each<(Bool, F32)>((true, -0.01), (false, -0.01), (false, F32.infinity()))
  edit band = if is_red { sketch.red } else { sketch.near_infrared }
  fill_past(edit band, 4.2, mark)
  found = survey_hedge(sketch)
  expect findings(found)[..3] == scored_at([30.0, 31.0], [0, 50]) + [(322, :scored(100, 32.0))]
  expect findings(found)[3..] == List.filled(2, (0, Condition.unseen))
  expect found.reference == Reference { cool: 30.0, hot: 32.0 }
}

test "colors on a scale of 10,000, and leaves with no red at all, are still data" {
  (leaf, soil) =
    each<((F32, F32), (F32, F32))>(((400.0, 5000.0), (2000.0, 2600.0)), ((0.0, 0.5), (0.2, 0.26)))

  var sketch = warming_hedge()
  colors = sketch.thermal.map(degrees => if degrees < 50.0 { leaf } else { soil })
  sketch.red = colors.map(it => it.0)
  sketch.near_infrared = colors.map(it => it.1)
  expect_true_scores(survey_hedge(sketch), [336; 5])
}

test "vines past the end of a mosaic that's padded with white are unseen" {
  vineyard = Vineyard { ..planted(8, 20), direction: 0.0, canopy_length: 0.96 }
  var sketch = vineyard.paint()
  edge = vineyard.center_of(1, 15).x + 0.6
  for index in 0..sketch.red.size {
    if (F64(index % sketch.width) + 0.5) * sketch.pixel_size < edge { continue }
    sketch.red[index] = 255.0
    sketch.near_infrared[index] = 255.0
    sketch.thermal[index] = F32.nan()
  }

  found = survey_of(sketch, each<Planting>(:spaced(1.2), :spaced_with_rows(1.2, 2.5)))
  expect found.layout.rows.map(row => Int(row.plants)) == List.filled(8, 20)
  expect found.vines.size == 160
  for vine in found.vines {
    if vine.plant > 15 {
      expect vine.condition == :unseen
    } else {
      expect vine.condition is :scored(_, degrees)
        and degrees == leaf_temperature(vine.row, vine.plant)
    }
  }
}

test "any marks for no data, anywhere, give the survey that NaN does" (seed: u16) {
  var rng = random.new(seed)
  vineyard = any_block(seed, 3, 6).without_any(2)
  var marked = vineyard.paint()
  for edit degrees in marked.thermal { degrees *= 100.0 }

  // Each grid has its own speckles, and is padded past its own line across the image.
  var with_nan = copy marked
  (colors_end, thermal_end) = (rng.between(10, marked.width), rng.between(10, marked.height))
  for index in 0..marked.red.size {
    if index % marked.width >= colors_end or rng.chance(0.02) {
      mark = [F32(0.0), 1.0, 255.0, 65535.0][rng.below(4)]
      marked.red[index] = mark
      marked.near_infrared[index] = mark
      with_nan.red[index] = F32.nan()
      with_nan.near_infrared[index] = F32.nan()
    }

    if index / marked.width >= thermal_end or rng.chance(0.02) {
      marked.thermal[index] = [F32(0.0), 65535.0, -9999.0][rng.below(3)]
      with_nan.thermal[index] = F32.nan()
    }
  }

  blocks = [Block { id: 1, planting: :spaced(vineyard.plant_spacing) }]
  settings = Settings { thermal_units: ThermalUnits { scale: 0.01 } }
  expect survey(flight_of(marked), blocks, settings)
    == survey(flight_of(with_nan), blocks, settings)
}

test "soil and mixed pixels needn't have a temperature" {
  var sketch = two_tone_hedge()
  mark: F32 = each(F32.nan(), 0.0)
  for index, edit degrees in sketch.thermal {
    is_wholly_leaf = 1 <= index % 144 < 143 and 13 <= index / 144 < 27
    if not is_wholly_leaf { degrees = mark }
  }

  expect survey_hedge(sketch) == survey_hedge(two_tone_hedge())
}

test "a vine isn't scored if over half of the leaves in its middle have no temperature" {
  var sketch = two_tone_hedge()
  fill_past(edit sketch.thermal, each(3.3, 3.55), F32.nan())
  found = survey_hedge(sketch)
  expect findings(found) == [cool_vine, cool_vine, hidden_vine, hidden_vine, hidden_vine]
  expect found.reference == Reference { cool: 30.0, hot: 32.0 }
}

test "a vine isn't scored if over half of its middle has no colors" {
  var sketch = two_tone_hedge()
  edge = each(3.4, 3.55)
  fill_past(edit sketch.red, edge, F32.nan())
  fill_past(edit sketch.near_infrared, edge, F32.nan())
  expect findings(survey_hedge(sketch))
    == [cool_vine, cool_vine, hidden_vine, (0, :unseen), (0, :unseen)]
}

test "exactly half of a vine's middle is enough for a score" {
  var no_thermal = two_tone_hedge(), no_colors = two_tone_hedge()
  fill_past(edit no_thermal.thermal, 3.6, F32.nan())
  fill_past(edit no_colors.red, 3.6, F32.nan())
  fill_past(edit no_colors.near_infrared, 3.6, F32.nan())
  expect findings(survey_hedge(no_thermal))[2] == (168, hot_vine.1)
  expect findings(survey_hedge(no_colors))[2] == (154, hot_vine.1)
}

test "wherever the data ends across a hedge, no vine is given its neighbor's temperature" (
  seed: u16,
  has_colors: Bool,
) {
  var rng = random.new(seed)
  vineyard = any_vineyard(seed, 4, 5).hedge()
  var sketch = vineyard.paint()

  // Each place begins an eighth of a spacing inside its neighbor's leaves.
  layout = shifted_layout(vineyard, vineyard.plant_spacing / 8.0)

  // The hole is all that's past a line through the second plant of row 2 or 3.
  (trunk, axes) = (vineyard.center_of(2 + rng.below(2), 2), Axes(360.0 * rng.float()))
  edge = axes.along(trunk) + vineyard.plant_spacing * (rng.float() - 0.5)
  for index in 0..sketch.thermal.size {
    center = sketch.scene().center(Pixel { x: index % sketch.width, y: index / sketch.width })
    if axes.along(center) < edge { continue }
    sketch.thermal[index] = F32.nan()
    if not has_colors { sketch.red[index] = F32.nan() }
  }

  for vine in survey_of(sketch, :known(layout)).vines {
    if vine.condition is :scored(_, degrees) {
      expect degrees == leaf_temperature(vine.row, vine.plant)
    }
  }
}
