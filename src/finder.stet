// Finds a block's layout: the direction of its rows, then their lines, and then their plants.

import ./alleys { fit_lines }
import ./direction { Directions, along_the_strip, find_directions }
import ./geometry { Axes, Meters }
import ./layout { Layout }
import ./outline { Outline }
import ./plants { divide }
import ./rows { find_lines }
import ./scene { Scene }
import ./view { View }
import ./weeds { find_patch }

// Returns none if the block shows no rows, or none that fit the row spacing.
pub fn find_layout(
  scene: Scene,
  outline: Outline,
  plant_spacing: Meters,
  row_spacing: Meters? = none,
) -> Layout? {
  if find_patch(scene, outline) is some(patch) {
    past_patch = layout_in(View { scene, patch }, outline, plant_spacing, row_spacing)
    if past_patch is not none { return past_patch }
  }

  // What looks like weeds may be all the vines that are left, so the whole block is tried too.
  layout_in(View { scene }, outline, plant_spacing, row_spacing)
}

fn layout_in(view: View, outline: Outline, plant_spacing: Meters, row_spacing: Meters?) -> Layout? {
  direction = lone_row_direction(view, outline, plant_spacing) else {
    directions = try find_directions(view, outline, plant_spacing, row_spacing)
    choose_direction(view, outline, directions, plant_spacing, row_spacing)
  }

  axes = Axes(direction)
  extent = outline.extent(view.scene, axes)
  lines = try match row_spacing {
    some(given) => fit_lines(view, axes, extent, plant_spacing, given)
    none => find_lines(view, axes, extent, plant_spacing)
  }

  // Along a row, a patch is just one more run, and the gaps beside it still count.
  division = divide(view.scene, axes, extent, lines, plant_spacing)
  if division.rows.is_empty() { return none }

  Layout {
    direction,
    plant_spacing: try Meters.of(division.plant_spacing),
    reach: try Meters.of(lines.reach),
    rows: division.rows,
  }
}

// A line of canopy that's this many plant spacings wide may be many short rows, side by side.
const max_lone_row_width = 1.5

// Returns none unless the block is one row. Its mask then says which way it runs, so that losing
// vines can't turn it into many rows of one plant.
fn lone_row_direction(view: View, outline: Outline, plant_spacing: F64) -> F64? {
  direction = try along_the_strip(view, outline, plant_spacing)
  axes = Axes(direction)
  lines = try find_lines(view, axes, outline.extent(view.scene, axes), plant_spacing)
  if lines.spacing is none and lines.reach < max_lone_row_width * plant_spacing {
    direction
  } else {
    none
  }
}

// Lines whose spacing is further than this fraction from the plant spacing don't cross the rows.
const max_crossing_error = 0.1

// Spacings that differ by less than this fraction of the plant spacing are taken to be the same.
// That's more than the error in measuring them, and half of the 4% of a grid of 2.4 by 2.5 m.
const square_tolerance = 0.02

// Vines on a grid form lines both ways, and those that cross the rows are one plant spacing apart.
fn choose_direction(
  view: View,
  outline: Outline,
  found: Directions,
  plant_spacing: F64,
  row_spacing: Meters?,
) -> F64 {
  crosswise = found.crosswise else return found.clearest
  clearest_error = crossing_error(view, outline, found.clearest, plant_spacing, row_spacing)
    else return found.clearest
  if clearest_error > max_crossing_error { return found.clearest }

  crosswise_error =
    crossing_error(view, outline, crosswise, plant_spacing, row_spacing) else return found.clearest

  // On a square grid either would do, but a missing vine mustn't tip the choice.
  if (clearest_error - crosswise_error).abs() < square_tolerance {
    return min(found.clearest, crosswise)
  }

  if clearest_error < crosswise_error { crosswise } else { found.clearest }
}

// Returns how far the lines in a direction are from being one plant spacing apart, as a fraction.
fn crossing_error(
  view: View,
  outline: Outline,
  direction: F64,
  plant_spacing: F64,
  row_spacing: Meters?,
) -> F64? {
  axes = Axes(direction)
  extent = outline.extent(view.scene, axes)
  var spacings: List<F64?> = [find_lines(view, axes, extent, plant_spacing)?.spacing]

  // Rows and a cover crop between them can be one plant spacing apart too, but they fit the row
  // spacing as well.
  if row_spacing is some(given) {
    spacings.push(fit_lines(view, axes, extent, plant_spacing, given)?.spacing)
  }

  spacings.filter_map(it => it).map(spacing => (spacing / plant_spacing - 1.0).abs()).max()
}
