// Compares a table with the vineyard that was painted. Unless a test excuses something, each place
// has its true number and is centered on its mark, each vine is scored at its own temperature, and
// each gap is missing.

import ./calls { survey_of }
import /src/geometry { Axes, Point }
import /src/layout { Layout }
import /src/numbering { expect_true_numbers }
import /src/sketch { Sketch }
import /src/table { Vine }
import /src/vineyard { Vineyard, leaf_temperature }
import /vines { Planting, Settings, Survey }

pub type Excuse =
  // A place's center may be 0.3 m or more from its mark, so long as the mark is in that place.
  | shift
  // A gap may be hidden if its neighbors' leaves make 5% of its middle green, as README.md says.
  | green_gap
  // A gap may be hidden if a neighbor comes within 0.35 spacings of its mark.
  | narrow_gap
  // A gap may be hidden if the patch of weeds grows into its place.
  | gap_in_patch
  // A vine whose place the patch grows into may be scored at another temperature.
  | temperature_in_patch
  // A vine may have too few pixels if a break crosses its middle.
  | unscored_at_break

// Uneven vines can put a row's places off their marks, and can lean into a gap.
pub const shifts_and_green_gaps: List<Excuse> = [:shift, :green_gap]

// Paints a vineyard and surveys it. By default, just its true plant spacing is given.
pub fn expect_surveyed_truly(
  vineyard: Vineyard,
  planting: Planting? = none,
  excusing: [Excuse] = [],
  settings: Settings = Settings {},
) {
  sketch = vineyard.paint()
  found = survey_of(sketch, planting else :spaced(vineyard.plant_spacing), settings)
  expect_true_table(vineyard, sketch, found, excusing)
}

pub fn expect_true_table(
  vineyard: Vineyard,
  sketch: Sketch,
  found: Survey,
  excusing: [Excuse] = [],
) {
  expect_true_numbers(vineyard, found.layout)
  expect found.vines.size == vineyard.rows * vineyard.plants

  for index, vine in found.vines {
    (row, plant) = (index / vineyard.plants + 1, index % vineyard.plants + 1)
    expect (vine.row, vine.plant) == (row, plant)

    mark = vineyard.center_of(row, plant)
    expect (vine.center.x - mark.x).hypot(vine.center.y - mark.y) < 0.3 or excusing.has(:shift)

    if vineyard.missing.has((row, plant)) {
      expect vine.condition == :missing
        or (excusing.has(:green_gap) and is_green_gap(vineyard, sketch, found.layout, vine))
        or (excusing.has(:narrow_gap)
          and vineyard.room_at(row, plant) < 0.35 * vineyard.plant_spacing)
        or (excusing.has(:gap_in_patch) and vineyard.has_patch_at(row, plant))
    } else if vine.condition is :scored(_, degrees) {
      expect degrees == leaf_temperature(row, plant)
        or (excusing.has(:temperature_in_patch) and vineyard.has_patch_at(row, plant))
    } else {
      expect vine.condition == :too_few_pixels
        and excusing.has(:unscored_at_break)
        and vineyard.has_break_at(row, plant)
    }
  }
}

fn is_green_gap(vineyard: Vineyard, sketch: Sketch, layout: Layout, gap: Vine) -> Bool {
  axes = Axes(layout.direction)
  off = (axes.along(gap.center) - axes.along(vineyard.center_of(gap.row, gap.plant))).abs()
  is_reached = vineyard.room_at(gap.row, gap.plant) - off < vineyard.plant_spacing / 4.0
  is_reached and has_green_middle(sketch, layout, gap.center)
}

// Counts the painted pixels, with none of the library's code.
fn has_green_middle(sketch: Sketch, layout: Layout, center: Point) -> Bool {
  (sin, cos) = (layout.direction.to_radians().sin(), layout.direction.to_radians().cos())
  var pixels = 0, green = 0
  for index, red in sketch.red {
    right = (F64(index % sketch.width) + 0.5) * sketch.pixel_size - center.x
    down = (F64(index / sketch.width) + 0.5) * sketch.pixel_size - center.y
    if (right * cos + down * sin).abs() > layout.plant_spacing / 4.0 { continue }
    if (down * cos - right * sin).abs() > layout.reach / 2.0 { continue }

    infrared = sketch.near_infrared[index]
    pixels += 1
    green += Int((infrared - red) / (infrared + red) >= 0.4)
  }

  20 * green >= pixels
}
