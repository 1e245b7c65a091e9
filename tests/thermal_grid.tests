// A thermal grid with its own pixels.

import random
import ./support/blocks { planted, shifted_layout }
import ./support/calls { survey_of, survey_on }
import ./support/camera { grid_of, grid_over, seen_through }
import ./support/hedge {
  expect_true_scores, findings, five_places, hidden_vine, survey_hedge, warming_hedge,
  warming_hedge_on,
}
import ./support/truth { expect_true_table, shifts_and_green_gaps }
import /src/geometry { Point }
import /src/layout { Place, Plan }
import /src/scene { Pixel, Thresholds }
import /src/sketch { Sketch }
import /src/table { Condition, Vine }
import /src/thermal { ThermalGrid }
import /src/vineyard { Vineyard, any_vineyard }
import /vines { Planting, ThermalSettings }

test "a vine's clean pixels are the thermal pixels that lie wholly on its leaves" {
  expect_true_scores(warming_hedge_on(grid_of(36, 10, 0.2, 0.0, 0.0)), [12; 5])
  expect_true_scores(warming_hedge_on(grid_of(37, 11, 0.2, -0.1, -0.1)), [15; 5])
  expect_true_scores(warming_hedge_on(grid_of(43, 12, 0.17, -0.03, 0.02)), [18, 18, 18, 18, 21])
  expect_true_scores(warming_hedge_on(grid_of(48, 14, 0.15, 0.0, 0.0)), [32; 5])
}

test "the margin is in color pixels" {
  settings = ThermalSettings { thresholds: Thresholds { leaf_margin: 0 } }
  expect_true_scores(warming_hedge_on(grid_of(36, 10, 0.2, 0.0, 0.0), settings), [24; 5])
}

test "thermal pixels on soil or across two vines change nothing, whatever they hold" {
  grid = grid_of(37, 11, 0.2, -0.1, -0.1)
  var sketch = seen_through(warming_hedge(), grid), kept = 0
  mark: F32 = each(900.0, F32.nan(), 0.0)
  for index, edit degrees in sketch.thermal {
    (x, y) = (index % 37, index / 37)
    if 4 <= y <= 6 and 3 < x < 33 and x % 6 != 3 { kept += 1 } else { degrees = mark }
  }

  expect kept == 75
  expect survey_on(sketch, grid, five_places()) == warming_hedge_on(grid)
}

test "a score takes three thermal pixels, or as many as the caller says" {
  grid = grid_of(18, 5, 0.4, 0.0, 0.0)
  expect findings(warming_hedge_on(grid)) == List.filled(5, (2, Condition.too_few_pixels))
  expect warming_hedge_on(grid).reference is none
  expect_true_scores(warming_hedge_on(grid, ThermalSettings { min_pixels: each(1, 2) }), [2; 5])
  expect findings(warming_hedge_on(grid_of(9, 3, 0.8, 0.0, 0.0))) == List.filled(5, hidden_vine)
}

test "one color pixel of soil or of another block spoils the thermal pixels that it's near" {
  var sketch = warming_hedge()
  soil = 20 * 144 + 24
  sketch.red[soil] = sketch.red[0]
  sketch.near_infrared[soil] = sketch.near_infrared[0]
  sketch.thermal[soil] = 50.0
  sketch.block_ids[20 * 144 + 48] = 2

  grid = grid_of(36, 10, 0.2, 0.0, 0.0)
  expect_true_scores(survey_on(seen_through(sketch, grid), grid, five_places()), [
    8, 11, 12, 12, 12,
  ])
}

test "past a thermal grid's edge, its pixels have no temperature" {
  first = (15, Condition.scored(0, 30.0))
  second = (15, Condition.scored(50, 31.0))
  expect findings(warming_hedge_on(grid_of(19, 11, 0.2, -0.1, -0.1)))
    == [first, second, (9, :scored(100, 32.0)), hidden_vine, hidden_vine]
  expect findings(warming_hedge_on(grid_of(18, 11, 0.2, -0.1, -0.1)))
    == [first, second, hidden_vine, hidden_vine, hidden_vine]
}

test "a thermal grid that misses the block, or is empty, scores nothing" {
  grid = each(grid_of(36, 10, 0.2, 100.0, 0.0), grid_of(0, 0, 0.2, 0.0, 0.0))
  expect findings(warming_hedge_on(grid)) == List.filled(5, hidden_vine)
}

test "a thermal grid whose corner or pixels are as large as a number can be scores nothing" {
  huge = each(1e9, 1e15, 1e19, 1e300, F64.max_value())
  corner = each(huge, -huge)
  grid = each(
    grid_of(2, 2, 0.2, corner, 0.0),
    grid_of(2, 2, 0.05, corner, corner),
    grid_of(2, 2, huge, 0.0, 0.0),
    grid_of(2, 2, huge, corner, corner),
  )

  sketch = Sketch { ..warming_hedge(), thermal: List.filled(4, F32(30.0)) }
  settings = ThermalSettings { thresholds: Thresholds { leaf_margin: 0 }, min_pixels: 1 }
  expect findings(survey_on(sketch, grid, five_places(), settings)) == List.filled(5, hidden_vine)
}

test "a thermal grid with the colors' own pixels gives the same table as the plain call" {
  // The second grid has a border of two pixels.
  found =
    warming_hedge_on(each(grid_of(144, 40, 0.05, 0.0, 0.0), grid_of(148, 44, 0.05, -0.1, -0.1)))
  expect_true_scores(found, [336; 5])
  expect found == survey_hedge(warming_hedge())
}

test "a thermal grid that can't be placed, or isn't full, is refused with the reason" {
  too_fine = "the thermal grid's pixels are smaller than the color pixels"
  expect refusal(grid_of(180, 50, each(0.04, 0.0, -0.2), 0.0, 0.0), 9000) == too_fine
  expect refusal(grid_of(36, 10, 0.2, 0.0, 0.0), 359)
    == "the thermal grid has 359 values, and not width times height"
  expect refusal(grid_of(u32.max_value(), u32.max_value(), 0.2, 0.0, 0.0), 1)
    == "the thermal grid has 1 values, and not width times height"

  bad = each(F64.nan(), F64.infinity(), -F64.infinity())
  for (size, x, y) in [(bad, 0.0, 0.0), (0.2, bad, 0.0), (0.2, 0.0, bad)] {
    expect refusal(grid_of(36, 10, size, x, y), 360)
      == "the thermal grid's pixel size or corner isn't finite"
  }
}

fn refusal(grid: ThermalGrid, values: Size) -> Text {
  sketch = Sketch { ..warming_hedge(), thermal: List.filled(values, F32(30.0)) }
  _ = survey_on(sketch, grid, five_places()) catch problem { return "{problem}" }
  "accepted"
}

test "rows at an angle get their own temperatures from 17 cm pixels, and none from 60 cm" {
  vineyard = planted(12, 20).without((3, 7)).without((8, 20))
  (sketch, planting) = (vineyard.paint(), Planting.spaced_with_rows(1.2, 2.5))
  fine = grid_over(sketch, 0.17, -0.03, -0.11)
  expect_true_table(
    vineyard,
    sketch,
    survey_on(seen_through(sketch, fine), fine, planting),
    excusing: shifts_and_green_gaps,
  )

  coarse = grid_over(sketch, 0.6, -0.03, -0.11)
  vines = survey_on(seen_through(sketch, coarse), coarse, planting).vines
  expect vines.filter(vine => vine.condition == :missing).map(vine => (vine.row, vine.plant))
    == vineyard.missing
  expect vines.count(vine => vine.condition == :too_few_pixels) == 238
}

test "no thermal grid changes the places, or gives a vine the soil's heat" (seed: u16) {
  expect_no_soil_in_any_grid(seed)
}

test "a seam between two vines that passes for leaf warms one by no more than its own pixels" {
  expect_no_soil_in_any_grid(23_290)
}

fn expect_no_soil_in_any_grid(seed: u16) {
  var rng = random.new(seed)
  vineyard = any_vineyard(seed, 3, 6).without_any(3)
  (sketch, layout) = (vineyard.paint(), shifted_layout(vineyard, 0.0))
  size = sketch.pixel_size * (1.0 + 5.0 * rng.float())
  grid = grid_over(sketch, size, 4.0 * rng.float() - 2.0, 4.0 * rng.float() - 2.0)

  settings = ThermalSettings { min_pixels: 1 }
  found = survey_on(seen_through(sketch, grid), grid, :known(layout), settings)
  plain = survey_of(sketch, :known(layout))
  expect found.vines.size == plain.vines.size
  for index, vine in found.vines {
    same = plain.vines[index]
    expect (vine.row, vine.plant, vine.center) == (same.row, same.plant, same.center)
    expect (vine.condition == :missing) == (same.condition == :missing)
    expect (vine.condition == :unseen) == (same.condition == :unseen)

    // The painter's leaves are from 28 to 33 degrees, and its soil is at 52.
    if vine.condition is :scored(_, degrees) {
      expect 28.0 <= degrees
      expect degrees <= 33.0 or degrees <= warmest_leaf(sketch, Plan(layout), vine)
    }
  }
}

// Where two vines nearly touch, a pixel can be wholly leaf by its NDVI and hold a little soil.
fn warmest_leaf(sketch: Sketch, plan: Plan, vine: Vine) -> F64 {
  (scene, place) = (sketch.scene(), Place { row: vine.row, plant: vine.plant })
  var warmest = 0.0
  for index, degrees in sketch.thermal {
    pixel = Pixel { x: index % sketch.width, y: index / sketch.width }
    if scene.is_wholly_leaf(pixel) and plan.place_at(scene.center(pixel)) == place {
      warmest = max(warmest, F64(degrees))
    }
  }

  warmest
}

// This is README.md's limit on the size of thermal pixels.
test "thermal pixels a quarter as wide as the canopy score 95% of the vines, and half few" {
  canopy_width = each(0.4, 0.6, 0.8)
  separate = Vineyard { ..planted(2, 10), canopy_width }
  vineyard = each(separate, separate.hedge())
  expect percent_scored(vineyard, canopy_width / 4.0) >= 95
  expect percent_scored(vineyard, canopy_width / 2.0) <= 20
}

// Counts over blocks in six directions.
fn percent_scored(vineyard: Vineyard, pixel_size: F64) -> Int {
  var rng = random.new(1), scored = 0
  for turn in 0..6 {
    turned = Vineyard { ..vineyard, direction: 15.0 * F64(turn) }.uneven(u16(turn))
    sketch = turned.paint()
    grid = grid_over(sketch, pixel_size, -rng.float(), -rng.float())
    found = survey_on(seen_through(sketch, grid), grid, :known(shifted_layout(turned, 0.0)))
    scored += found.vines.count(vine => vine.condition is :scored(_, _))
  }

  100 * scored / (6 * vineyard.rows * vineyard.plants)
}

// This is README.md's limit on their alignment.
test "a thermal grid that's out of line by the margin, on both axes, still gives true temperatures" {
  vineyard = Vineyard { ..planted(2, 10), direction: each(0.0, 20.0, 45.0) }.uneven(1)
  sketch = vineyard.paint()
  grid = grid_over(sketch, 0.13, -0.03, -0.11)

  leaf_margin: u8 = each(1, 2)
  off = 0.05 * F64(leaf_margin)
  corner = Point { x: grid.corner.x + each(off, -off), y: grid.corner.y + each(off, -off) }
  found = survey_on(
    seen_through(sketch, grid),
    ThermalGrid { ..grid, corner },
    :known(shifted_layout(vineyard, 0.0)),
    ThermalSettings { thresholds: Thresholds { leaf_margin } },
  )

  expect_true_table(vineyard, sketch, found, excusing: shifts_and_green_gaps)
}
