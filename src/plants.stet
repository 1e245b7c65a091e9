// Divides rows into plants. The canopy says where the plants' centers fall, but only the mask says
// which of them is plant 1, since the first vine that's seen may not be the first that was planted.

import ./angles { angle_of, sum_angles }
import ./canopy { find_canopies, is_one_vine, max_vine_length }
import ./geometry { Axes, round_down, round_up }
import ./layout { Row, is_planted, mask_slack }
import ./outline { Extent, Range }
import ./profile { Run }
import ./rows { Lines }
import ./scene { Scene }
import ./series { upper_median }

pub data Division { plant_spacing: F64, rows: List<Row> }

// With no gap to measure, a hedge is taken to overhang by this many spacings. That's halfway
// between vines that barely touch, and vines that would hide a gap.
const usual_overhang = 0.125

pub fn divide(
  scene: Scene,
  axes: Axes,
  extent: Extent,
  lines: Lines,
  given_spacing: F64,
) -> Division {
  found = find_canopies(scene, axes, extent, lines, given_spacing)
  (canopies, plant_spacing) = (found.rows, found.spacing else given_spacing)
  block_overhang = overhang_of(canopies, plant_spacing, stand_apart(canopies, plant_spacing))
  row_lines = lines.across.map(across => Line { axes, across, along: extent.along, plant_spacing })
  centers = canopies.map(
    runs => centers_from(runs, plant_spacing, overhang_in(runs, plant_spacing, block_overhang))
  )
  lean = if centers.any(it => it.is_empty()) { mask_lean(scene, row_lines, centers) } else { 0.0 }
  rows = List.filled_by(row_lines.size, index => {
    line = row_lines[index]
    center =
      mean_remainder(centers[index], plant_spacing) else (line.center_from_mask(scene) + lean)
    line.row(scene, center, doubt(centers[index].size) * plant_spacing)
  })

  // A line that only passes by the block isn't its first row, or its last.
  first = rows.find_where(row => row.plants > 0) else return Division { plant_spacing, rows: [] }
  last = rows.find_last_where(row => row.plants > 0) else panic("one was just found")
  Division { plant_spacing, rows: rows[first..last + 1] }
}

// Returns how far a hedge grows past its last plant's place. That makes every gap look shorter than
// a whole number of spacings, by twice as much.
fn overhang_of(canopies: [List<Run>], plant_spacing: F64, are_apart: Bool) -> F64 {
  // A hedge's vines can't stop far short of their places' ends. But where vines stand apart,
  // those that happen to touch are no longer than the rest.
  least = if are_apart { -0.5 } else { -0.25 }

  var excesses = List<F64>()
  for runs in canopies {
    // A row with no gap shows only its ends, which breaks may have cut back.
    least_of_run = if runs.size == 1 { min(least, -0.375) } else { least }
    for index, run in runs {
      if is_one_vine(run, plant_spacing) { continue }
      if run.is_whole() {
        excesses.push(excess(run.range.length(), plant_spacing, least_of_run))
      }

      if runs.get(index + 1) is some(next) and run.is_end_seen and next.is_start_seen {
        excesses.push(excess(run.range.high - next.range.low, plant_spacing, least))
      }
    }
  }

  // A mean of vigorous and stunted vines would suit neither, so this is the median.
  median = upper_median(excesses) else return usual_overhang * plant_spacing
  median / 2.0
}

// Returns how far a length is over a whole number of spacings, by `least` of one or more.
fn excess(length: F64, plant_spacing: F64, least: F64) -> F64 {
  least * plant_spacing + (length - least * plant_spacing).floor_mod(plant_spacing)
}

// Even a fifth of the runs being lone vines shows that the others can't overhang by much.
fn stand_apart(canopies: [List<Run>], plant_spacing: F64) -> Bool {
  lone = canopies.sum(runs => runs.count(run => is_one_vine(run, plant_spacing)))
  joined =
    canopies.sum(runs => runs.count(run => run.range.length() >= max_vine_length * plant_spacing))
  4 * lone > joined
}

// A row with this many runs, not counting lone vines, shows its own overhang.
const min_own_runs = 4

// Vines that only touch here and there seldom make a run of this many spacings.
const min_hedge_length = 4.0

// No row overhangs by this many spacings in a block whose vines are mostly small.
const max_overhang_among_small = 0.28

// A row may be more or less vigorous than its block. If its overhang were a quarter of a spacing
// out, the two sides of each gap would agree on centers that are halfway between the true ones.
fn overhang_in(runs: [Run], plant_spacing: F64, block_overhang: F64) -> F64 {
  if runs.count(run => not is_one_vine(run, plant_spacing)) >= min_own_runs {
    own = overhang_of([runs], plant_spacing, stand_apart([runs], plant_spacing))

    // The wider breaks between vines that only touch here and there look like overgrown gaps.
    is_misread = own > max_overhang_among_small * plant_spacing
      and block_overhang < usual_overhang * plant_spacing

    return if is_misread { own - plant_spacing / 2.0 } else { own }
  }

  // A break that's far shorter than the block's gaps is where two vines don't quite touch.
  notch = (plant_spacing - 2.0 * block_overhang) / 3.0
  for index in 1..runs.size {
    is_notch = runs[index].range.low - runs[index - 1].range.high < notch
    if is_notch { return min(block_overhang, 0.0) }
  }

  lengths = runs.map(run => run.range.length())
  in_hedges = lengths.filter(it => it >= min_hedge_length * plant_spacing).sum()
  if in_hedges <= lengths.sum() / 2.0 { return block_overhang }

  // A row that's mostly hedge overhangs a little, however stunted or vigorous the others are. One
  // gap shows how much, unless the vines are so large that a gap of two could pass for one.
  if runs.size > 1 and block_overhang < 2.0 * usual_overhang * plant_spacing {
    return overhang_of([runs], plant_spacing, are_apart: false)
  }

  max(block_overhang, usual_overhang * plant_spacing / 2.0)
}

// Lists the plants' centers that the canopy shows along a row. A lone vine shows its own center,
// and a hedge ends a known distance past one.
fn centers_from(runs: [Run], plant_spacing: F64, overhang: F64) -> List<F64> {
  inset = plant_spacing / 2.0 + overhang
  var centers = List<F64>()
  for run in runs {
    if is_one_vine(run, plant_spacing) {
      centers.push(run.range.at(0.5))
    } else if run.range.length() >= plant_spacing {
      if run.is_start_seen { centers.push(run.range.low + inset) }
      if run.is_end_seen { centers.push(run.range.high - inset) }
    }
  }

  centers
}

// How much of the mask's slack a row's ends lose, in plant spacings. One center can be a third of a
// spacing off, and with none the places lean toward the row's start. With the full slack, either
// could let in a place beyond the end vine.
table doubt(centers_shown: Size) -> F64 {
  0    => 2.0 * mask_slack
  1    => mask_slack
  else => 0.0
}

// Distances that differ by whole periods agree. The result is within half a period of 0.
fn mean_remainder(distances: [F64], period: F64) -> F64? {
  if distances.is_empty() { return none }
  sum_angles(distances, it => angle_of(it.floor_mod(period), period), _ => 1.0).remainder(period)
}

data Line { axes: Axes, across: F64, along: Range, plant_spacing: F64 }

// Supposes that the first vine begins at the first point where one could be planted. If a gap later
// shows where the centers really are, each vine keeps the number of the place that its center is
// in.
fn Line.center_from_mask(self, scene: Scene) -> F64 {
  margin = @plant_spacing / 2.0
  around = Range { low: @along.low - margin, high: @along.high }
  entry =
    around.split(scene.pixel_size / 8.0).first_where(step => @is_planted(scene, step.low))?.low
  (entry else @along.low) + margin
}

// A mask that's drawn about half a spacing past the trunks leans by up to this many spacings.
const max_lean = 0.375

// More rows than this would take longer and change nothing.
const max_leaning_rows = 5

// The places that the mask gives lie a little before the vines. Returns by how much, if the rows
// that show their own centers agree on that, and otherwise 0.
fn mask_lean(scene: Scene, lines: [Line], centers: [List<F64>]) -> F64 {
  var leans = List<F64>()
  for index, line in lines {
    if centers[index].size < 2 or leans.size == max_leaning_rows { continue }

    from_mask = line.center_from_mask(scene)
    lean = mean_remainder(centers[index].map(it => it - from_mask), line.plant_spacing)
      else panic("the row has centers")
    if not -mask_slack <= lean / line.plant_spacing <= max_lean { return 0.0 }
    leans.push(lean)
  }

  if leans.size < 2 { 0.0 } else { max(leans.sum() / F64(leans.size), 0.0) }
}

fn Line.is_planted(self, scene: Scene, along: F64) -> Bool {
  is_planted(scene, @axes, @plant_spacing, @axes.point(along, @across))
}

// Steps both ways from one plant's center, to the first and last places that would be in the mask
// even if they were moved by `margin`.
fn Line.row(self, scene: Scene, center: F64, margin: F64) -> Row {
  from = round_down((@along.low - center) / @plant_spacing)
  to = round_up((@along.high - center) / @plant_spacing)
  centers = List.filled_by(to - from + 1, index => center + F64(from + index) * @plant_spacing)
  planted = centers.map(it => @is_planted(scene, it - margin) and @is_planted(scene, it + margin))

  first = planted.find(true) else return Row { across: @across, first_plant: center, plants: 0 }
  last = planted.find_last_where(it => it) else panic("one was just found")
  Row { across: @across, first_plant: centers[first], plants: u32(last - first + 1) }
}
