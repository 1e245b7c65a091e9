// Divides rows into plants. The canopy says where the plants' centers fall, but only the mask says
// which of them is plant 1, since the first vine that's seen may not be the first that was planted.

import ./angles { angle_of, sum_angles }
import ./canopy { find_canopies, is_one_vine }
import ./geometry { Axes, round_down, round_up }
import ./layout { Row, is_planted, mask_slack }
import ./outline { Extent, Range }
import ./overhang { row_overhang, shared_overhang }
import ./profile { Run }
import ./rows { Lines }
import ./scene { Scene }

pub data Division { plant_spacing: F64, rows: List<Row> }

pub fn divide(
  scene: Scene,
  axes: Axes,
  extent: Extent,
  lines: Lines,
  given_spacing: F64,
) -> Division {
  found = find_canopies(scene, axes, extent, lines, given_spacing)
  (canopies, plant_spacing) = (found.rows, found.spacing else given_spacing)
  block_overhang = shared_overhang(canopies, plant_spacing)
  row_lines = lines.across.map(across => Line { axes, across, along: extent.along, plant_spacing })
  centers = canopies.map(
    runs => centers_from(runs, plant_spacing, row_overhang(runs, plant_spacing, block_overhang))
  )
  lean = if centers.any(it => it.is_empty()) { mask_lean(scene, row_lines, centers) } else { 0.0 }
  rows = List.filled_by(row_lines.size, index => {
    line = row_lines[index]
    center =
      mean_remainder(centers[index], plant_spacing) else (line.center_from_mask(scene) + lean)
    line.row(scene, center, doubt(centers[index].size) * plant_spacing)
  })

  // A line that only passes by the block isn't its first row, or its last.
  first = rows.find_where(row => row.plants > 0) else return Division { plant_spacing, rows: [] }
  last = rows.find_last_where(row => row.plants > 0) else panic("one was just found")
  Division { plant_spacing, rows: rows[first..last + 1] }
}

// Lists the plants' centers that the canopy shows along a row. A lone vine shows its own center,
// and a hedge ends a known distance past one.
fn centers_from(runs: [Run], plant_spacing: F64, overhang: F64) -> List<F64> {
  inset = plant_spacing / 2.0 + overhang
  var centers = List<F64>()
  for run in runs {
    if is_one_vine(run, plant_spacing) {
      centers.push(run.range.at(0.5))
    } else if run.range.length() >= plant_spacing {
      if run.is_start_seen { centers.push(run.range.low + inset) }
      if run.is_end_seen { centers.push(run.range.high - inset) }
    }
  }

  centers
}

// How much of the mask's slack a row's ends lose, in plant spacings. One center can be a third of a
// spacing off, and with none the places lean toward the row's start. With the full slack, either
// could let in a place beyond the end vine.
table doubt(centers_shown: Size) -> F64 {
  0    => 2.0 * mask_slack
  1    => mask_slack
  else => 0.0
}

// Distances that differ by whole periods agree. The result is within half a period of 0.
fn mean_remainder(distances: [F64], period: F64) -> F64? {
  if distances.is_empty() { return none }
  sum_angles(distances, it => angle_of(it.floor_mod(period), period), _ => 1.0).remainder(period)
}

data Line { axes: Axes, across: F64, along: Range, plant_spacing: F64 }

// Supposes that the first vine begins at the first point where one could be planted. If a gap later
// shows where the centers really are, each vine keeps the number of the place that its center is
// in.
fn Line.center_from_mask(self, scene: Scene) -> F64 {
  margin = @plant_spacing / 2.0
  around = Range { low: @along.low - margin, high: @along.high }
  entry =
    around.split(scene.pixel_size / 8.0).first_where(step => @is_planted(scene, step.low))?.low
  (entry else @along.low) + margin
}

// A mask that's drawn about half a spacing past the trunks leans by up to this many spacings.
const max_lean = 0.375

// More rows than this would take longer and change nothing.
const max_leaning_rows = 5

// The places that the mask gives lie a little before the vines. Returns by how much, if the rows
// that show their own centers agree on that, and otherwise 0.
fn mask_lean(scene: Scene, lines: [Line], centers: [List<F64>]) -> F64 {
  var leans = List<F64>()
  for index, line in lines {
    if centers[index].size < 2 or leans.size == max_leaning_rows { continue }

    from_mask = line.center_from_mask(scene)
    lean = mean_remainder(centers[index].map(it => it - from_mask), line.plant_spacing)
      else panic("the row has centers")
    if not -mask_slack <= lean / line.plant_spacing <= max_lean { return 0.0 }
    leans.push(lean)
  }

  if leans.size < 2 { 0.0 } else { max(leans.sum() / F64(leans.size), 0.0) }
}

fn Line.is_planted(self, scene: Scene, along: F64) -> Bool {
  is_planted(scene, @axes, @plant_spacing, @axes.point(along, @across))
}

// Steps both ways from one plant's center, to the first and last places that would be in the mask
// even if they were moved by `margin`.
fn Line.row(self, scene: Scene, center: F64, margin: F64) -> Row {
  from = round_down((@along.low - center) / @plant_spacing)
  to = round_up((@along.high - center) / @plant_spacing)
  centers = List.filled_by(to - from + 1, index => center + F64(from + index) * @plant_spacing)
  planted = centers.map(it => @is_planted(scene, it - margin) and @is_planted(scene, it + margin))

  first = planted.find(true) else return Row { across: @across, first_plant: center, plants: 0 }
  last = planted.find_last_where(it => it) else panic("one was just found")
  Row { across: @across, first_plant: centers[first], plants: u32(last - first + 1) }
}
