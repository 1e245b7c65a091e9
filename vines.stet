// Finds the vines in aerial images of a vineyard, and scores each one for water stress.

part src/vines_laws

import ./src/finder { find_layout }
import ./src/geometry { Meters, Point }
import ./src/layout { Layout, Plan }
import ./src/measure { MinPixels, have_the_same_leaves, mean_the_same }
import ./src/outline { Outline, outlines_of }
import ./src/scene { Scene, Thresholds, show_the_same_block }
import ./src/stress { Spread }
import ./src/table {
  Reference, Scoring, Vine, fill_table, has_earned_its_score, soil_and_other_blocks_are_ignored,
  ranks_by_temperature,
}
import ./src/thermal { Thermal, ThermalGrid, ThermalUnits }

// Aligned grids of square pixels. Each has `width * height` values, line by line from the top left.
// Use NaN where there's no data.
pub data Flight {
  width: u32,
  height: u32,
  // The side of a pixel on the ground, in meters.
  pixel_size: Meters,
  // Reflectance, on any scale that the two bands share. A pixel whose bands are both 0, both 1,
  // both 255 or both 65535 has no colors, as if they were NaN.
  red: [F32],
  near_infrared: [F32],
  // In the settings' `thermal_units`, which are degrees Celsius by default. Exactly 0, 65535 and
  // -9999 mean no temperature in any units, as NaN does. For `survey_with_thermal_grid`, these are
  // that grid's values, and have its width and height.
  thermal: [F32],
  // The block masks, as the id of each pixel's block. Give other ground an id that no block has.
  block_ids: [u16],
}

// What's known about how a block was planted.
pub type Planting =
  // The distance between the plants of a row, in meters. The rows are found in the images.
  | spaced(Meters)
  // The layout from an earlier survey whose grids had the same top left corner.
  | known(Layout)
  // The distances between the plants of a row and between the rows, in meters. With both, a cover
  // crop isn't taken for rows, and dead rows keep their numbers.
  | spaced_with_rows(plant_spacing: Meters, row_spacing: Meters)

// A block to survey.
pub data Block { id: u16, planting: Planting }

// The defaults suit most flights.
pub data Settings {
  thresholds: Thresholds = Thresholds {},
  scoring: Scoring = Scoring {},
  thermal_units: ThermalUnits = ThermalUnits {},
}

// The settings for a thermal grid with its own pixels. They're larger, so a score takes fewer.
pub data ThermalSettings {
  thresholds: Thresholds = Thresholds {},
  // A vine with fewer clean thermal pixels than this gets no score.
  min_pixels: MinPixels = 3,
  // The least difference between the temperatures that score 0 and 100, in hundredths of a degree.
  min_spread: Spread = 200,
  thermal_units: ThermalUnits = ThermalUnits {},
}

// A block's table of vines, and what it was worked out from.
pub data Survey {
  layout: Layout,
  // None if no vine could be scored.
  reference: Reference?,
  // Every place where a vine is or should be, by row and then by plant.
  vines: List<Vine>,
}

// How the survey of one block ended.
pub type Outcome =
  | surveyed(Survey)
  // No pixel has the block's id.
  | not_in_flight
  // The block shows no rows, as when it's bare or its canopy is closed, or none that fit the given
  // row spacing.
  | no_rows

// Why nothing was surveyed.
pub type Problem =
  // The named grid doesn't have `width * height` values.
  | wrong_size(grid: Text, size: Size)
  // Two blocks have this id, and would share their pixels.
  | repeated_block(u16)
  // This block's plants or rows are less than two pixels apart, so they can't be told from each
  // other.
  | too_coarse(u16)

pub Problem is Shown {
  fn text(self) -> Text {
    match self {
      :wrong_size(grid, size) => "the {grid} grid has {size} values, and not width times height"
      :repeated_block(id) => "block {id} is listed twice"
      :too_coarse(id) => "the plants or rows of block {id} are less than two pixels apart"
    }
  }
}

// Why a thermal grid's pixels can't be placed among the colors.
pub type GridProblem =
  // Its pixel size or its corner is infinite or NaN.
  | not_finite
  // Its pixels are smaller than the colors'.
  | too_fine

pub GridProblem is Shown {
  fn text(self) -> Text {
    match self {
      :not_finite => "the thermal grid's pixel size or corner isn't finite"
      :too_fine => "the thermal grid's pixels are smaller than the color pixels"
    }
  }
}

// Surveys each block on its own, and returns their outcomes in the same order.
export fn survey(flight: Flight, blocks: [Block], settings: Settings) -> List<Outcome>
    fails Problem {
  spec grid = aligned_grid(flight)

  claim succeeds == (has_full_grids(flight, grid) and can_be_surveyed(blocks, flight.pixel_size))
  claim if succeeds {
    identical(result, survey_blocks(flight, grid, blocks, settings))
  }

  survey_blocks(flight, aligned_grid(flight), blocks, settings)
}

// Like `survey`, but `flight.thermal` is as the camera made it, and `grid` says where its pixels
// are. One counts for a vine only if all the color pixels that it overlaps are that vine's, and are
// wholly leaf.
export fn survey_with_thermal_grid(
  flight: Flight,
  grid: ThermalGrid,
  blocks: [Block],
  settings: ThermalSettings,
) -> List<Outcome> fails Problem | GridProblem {
  claim succeeds
    == (can_be_placed(grid, flight.pixel_size)
      and has_full_grids(flight, grid)
      and can_be_surveyed(blocks, flight.pixel_size))

  claim if succeeds {
    identical(result, survey_blocks(flight, grid, blocks, settings.to_settings()))
  }

  if not (grid.pixel_size.is_finite() and grid.corner.x.is_finite() and grid.corner.y.is_finite()) {
    fail GridProblem.not_finite
  }

  if grid.pixel_size < flight.pixel_size { fail GridProblem.too_fine }
  survey_blocks(flight, grid, blocks, settings.to_settings())
}

spec fn can_be_placed(grid: ThermalGrid, color_size: Meters) -> Bool {
  color_size <= grid.pixel_size < F64.infinity()
    and grid.corner.x.abs() < F64.infinity()
    and grid.corner.y.abs() < F64.infinity()
}

fn ThermalSettings.to_settings(self) -> Settings {
  claim identical(result.thresholds, @thresholds)
    and identical(result.thermal_units, @thermal_units)
  claim result.scoring.min_pixels == @min_pixels and result.scoring.min_spread == @min_spread

  Settings {
    thresholds: @thresholds,
    scoring: Scoring { min_pixels: @min_pixels, min_spread: @min_spread },
    thermal_units: @thermal_units,
  }
}

fn aligned_grid(flight: Flight) -> ThermalGrid {
  claim result.width == flight.width and result.height == flight.height
  claim result.pixel_size == flight.pixel_size and result.corner == Point { x: 0.0, y: 0.0 }

  ThermalGrid.aligned(flight.width, flight.height, flight.pixel_size)
}

fn survey_blocks(
  flight: Flight,
  grid: ThermalGrid,
  blocks: [Block],
  settings: Settings,
) -> List<Outcome> fails Problem {
  claim if succeeds {
    result.size == blocks.size and every outcome in result {
      if outcome is :surveyed(found) {
        ranks_by_temperature(found.vines)
          and every vine in found.vines { has_earned_its_score(vine, settings.scoring) }
      }
    }
  }

  claim succeeds == (has_full_grids(flight, grid) and can_be_surveyed(blocks, flight.pixel_size))

  // Each outcome is that of its own block, surveyed alone with the caller's settings.
  claim if succeeds {
    every index, block in blocks {
      match outlines_of(flight.block_ids, flight.width, flight.height).get(block.id) {
        some(outline) =>
          identical(result[index], survey_block(flight, grid, block, outline, settings))
        none => result[index] is :not_in_flight
      }
    }
  }

  claim if succeeds {
    every index, block in blocks {
      (result[index] is :not_in_flight) == not flight.block_ids.has(block.id)
    }
  }

  check_grids(flight, grid)
  check_blocks(blocks, flight.pixel_size)

  outlines = outlines_of(flight.block_ids, flight.width, flight.height)
  blocks.map(block => {
    outline = outlines.get(block.id) else return :not_in_flight
    survey_block(flight, grid, block, outline, settings)
  })
}

fn check_grids(flight: Flight, thermal: ThermalGrid) fails Problem {
  claim succeeds == has_full_grids(flight, thermal)

  colors = u64(flight.width) * u64(flight.height)
  for (grid, size, expected) in [
    ("red", flight.red.size, colors),
    ("near_infrared", flight.near_infrared.size, colors),
    ("thermal", flight.thermal.size, u64(thermal.width) * u64(thermal.height)),
    ("block_ids", flight.block_ids.size, colors),
  ] {
    if size != expected { fail :wrong_size(grid: grid, size: size) }
  }
}

spec fn has_full_grids(flight: Flight, thermal: ThermalGrid) -> Bool {
  flight.red.size == Int(flight.width) * flight.height
    and flight.near_infrared.size == flight.red.size
    and flight.thermal.size == Int(thermal.width) * thermal.height
    and flight.block_ids.size == flight.red.size
}

fn check_blocks(blocks: [Block], pixel_size: Meters) fails Problem {
  claim succeeds == can_be_surveyed(blocks, pixel_size)

  var ids = Set<u16>()
  for index, block in blocks {
    invariant can_be_surveyed(blocks[..index], pixel_size)
    invariant every id: u16 {
      ids.has(id) == any i in 0..index { blocks[i].id == id }
    }

    if ids.has(block.id) { fail :repeated_block(block.id) }
    ids.add(block.id)
    spacing = match block.planting {
      :spaced(given) => given
      :known(layout) => layout.plant_spacing
      :spaced_with_rows(plants, rows) => min(plants, rows)
    }

    if spacing < 2.0 * pixel_size { fail :too_coarse(block.id) }
  }
}

spec fn can_be_surveyed(blocks: [Block], pixel_size: Meters) -> Bool {
  have_distinct_ids(blocks) and every block in blocks {
    match block.planting {
      :spaced(spacing) => spacing >= 2.0 * pixel_size
      :known(layout) => layout.plant_spacing >= 2.0 * pixel_size
      :spaced_with_rows(plants, rows) => plants >= 2.0 * pixel_size and rows >= 2.0 * pixel_size
    }
  }
}

spec fn have_distinct_ids(blocks: [Block]) -> Bool {
  every j in 0..blocks.size {
    every i in 0..j { blocks[i].id != blocks[j].id }
  }
}

fn survey_block(
  flight: Flight,
  grid: ThermalGrid,
  block: Block,
  outline: Outline,
  settings: Settings,
) -> Outcome {
  spec own = scene_of(flight, block.id, settings.thresholds)
  spec heat = thermal_of(flight, grid, settings.thermal_units)

  // The table is that of the returned layout, with the caller's thresholds, units and scoring.
  claim if result is :surveyed(found) {
    filled = fill_table(own, heat, Plan(found.layout), settings.scoring)
    identical(found.vines, filled.vines) and identical(found.reference, filled.reference)
  }

  claim if result is :surveyed(found) {
    ranks_by_temperature(found.vines)
      and every vine in found.vines { has_earned_its_score(vine, settings.scoring) }
  }

  claim if block.planting is :known(saved) {
    result is :surveyed(found) and identical(found.layout, saved)
  }

  claim if block.planting is :spaced(spacing) {
    match find_layout(own, outline, spacing) {
      some(layout) => result is :surveyed(found) and identical(found.layout, layout)
      none => result is :no_rows
    }
  }

  claim if block.planting is :spaced_with_rows(plants, rows) {
    match find_layout(own, outline, plants, rows) {
      some(layout) => result is :surveyed(found) and identical(found.layout, layout)
      none => result is :no_rows
    }
  }

  // This function is too large for the laws to look inside, so they're told which calls returned.
  claim scene_of(flight, block.id, settings.thresholds) returns _
  claim match block.planting {
    :spaced(spacing) => find_layout(own, outline, spacing) returns _
    :known(_) => true
    :spaced_with_rows(plants, rows) => find_layout(own, outline, plants, rows) returns _
  }

  claim if result is :surveyed(found) {
    thermal_of(flight, grid, settings.thermal_units) returns _
      and fill_table(own, heat, Plan(found.layout), settings.scoring) returns _
  }

  scene = scene_of(flight, block.id, settings.thresholds)
  layout = match block.planting {
    :spaced(spacing) => find_layout(scene, outline, spacing) else return :no_rows
    :known(saved) => saved
    :spaced_with_rows(plants, rows) =>
      find_layout(scene, outline, plants, rows) else return :no_rows
  }

  thermal = thermal_of(flight, grid, settings.thermal_units)
  table = fill_table(scene, thermal, Plan(layout), settings.scoring)
  :surveyed(Survey { layout, reference: table.reference, vines: table.vines })
}

fn thermal_of(flight: Flight, grid: ThermalGrid, units: ThermalUnits) -> Thermal {
  claim identical(result.grid, grid) and identical(result.values, flight.thermal)
  claim identical(result.units, units)

  Thermal { grid, values: flight.thermal, units }
}

fn scene_of(flight: Flight, block: u16, thresholds: Thresholds) -> Scene {
  claim result.block == block and identical(result.thresholds, thresholds)
  claim result.width == flight.width and result.height == flight.height
  claim identical(result.pixel_size, flight.pixel_size) and result.block_ids == flight.block_ids
  claim identical(result.red, flight.red) and identical(result.near_infrared, flight.near_infrared)

  Scene {
    width: flight.width,
    height: flight.height,
    pixel_size: flight.pixel_size,
    red: flight.red,
    near_infrared: flight.near_infrared,
    block_ids: flight.block_ids,
    block,
    thresholds,
  }
}
