// Finds a block's layout: the direction of its rows, then their lines, and then their plants.

import ./direction { find_direction }
import ./geometry { Axes, Meters }
import ./layout { Layout }
import ./outline { Outline }
import ./plants { divide }
import ./rows { find_lines }
import ./scene { Scene }

// Returns none if the block shows no rows.
pub fn find_layout(scene: Scene, outline: Outline, plant_spacing: Meters) -> Layout? {
  direction = try find_direction(scene, outline, plant_spacing)
  axes = Axes(direction)
  extent = outline.extent(scene, axes)
  lines = try find_lines(scene, axes, extent, plant_spacing)
  division = divide(scene, axes, extent, lines, plant_spacing)
  if division.rows.is_empty() { return none }

  Layout {
    direction,
    plant_spacing: try Meters.of(division.plant_spacing),
    reach: try Meters.of(lines.reach),
    rows: division.rows,
  }
}
