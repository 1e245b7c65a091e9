// Divides rows into plants. The canopy says where the plants' centers fall, but only the mask says
// which of them is plant 1, since the first vine that's seen may not be the first that was planted.

import math { tau }
import parallel
import ./geometry { Axes, round_down, round_up }
import ./layout { Row, is_planted, mask_slack }
import ./outline { Extent, Range }
import ./profile { Profile, Run, green_share }
import ./rows { Lines }
import ./scene { Scene }
import ./spacing { measured_spacing }

pub data Division { plant_spacing: F64, rows: List<Row> }

// A step along a row is unseen unless this much of the row's width was seen there.
const min_seen_share = 0.4

// With no gap to measure, a hedge is taken to overhang by this many spacings. That's halfway
// between vines that barely touch, and vines that would hide a gap.
const usual_overhang = 0.125

pub fn divide(
  scene: Scene,
  axes: Axes,
  extent: Extent,
  lines: Lines,
  given_spacing: F64,
) -> Division {
  canopies = parallel.map(lines.across, across => {
    band = Range { low: across - lines.reach, high: across + lines.reach }
    canopy_of(scene, axes, Extent { along: extent.along, across: band })
  })

  plant_spacing = measured_spacing(canopies, given_spacing, scene.pixel_size) else given_spacing
  block_overhang = overhang_of(canopies, plant_spacing)
  rows = List.filled_by(canopies.size, index => {
    line = Line { axes, across: lines.across[index], along: extent.along, plant_spacing }
    overhang = overhang_in(canopies[index], plant_spacing, block_overhang)
    centers = centers_from(canopies[index], plant_spacing, overhang)
    center = mean_remainder(centers, plant_spacing) else line.center_from_mask(scene)
    line.row(scene, center, doubt(centers.size) * plant_spacing)
  })

  // A line that only passes by the block isn't its first row, or its last.
  first = rows.find_where(row => row.plants > 0) else return Division { plant_spacing, rows: [] }
  last = rows.find_last_where(row => row.plants > 0) else panic("one was just found")
  Division { plant_spacing, rows: rows[first..last + 1] }
}

fn canopy_of(scene: Scene, axes: Axes, band: Extent) -> List<Run> {
  steps = band.across.split(scene.pixel_size)
  shares = band.along.split(scene.pixel_size).map(slice => {
    // If the mask's edge hid the line but not the soil beside it, the canopy would seem to end.
    on_line = scene.pixel_at(axes.point(slice.at(0.5), band.across.at(0.5)))
    if scene.cover(on_line) == :unseen { return none }
    green_share(scene, steps, min_seen_share, across => axes.point(slice.at(0.5), across))
  })

  Profile { range: band.along, shares }.runs(0.0)
}

// A run that's this many spacings long is more than one vine.
const max_vine_length = 1.25

fn is_one_vine(run: Run, plant_spacing: F64) -> Bool {
  run.is_whole() and run.range.length() < max_vine_length * plant_spacing
}

// Returns how far a hedge grows past its last plant's place. That makes every gap look shorter than
// a whole number of spacings, by twice as much.
fn overhang_of(canopies: [List<Run>], plant_spacing: F64) -> F64 {
  var lengths = List<F64>()
  for runs in canopies {
    for index, run in runs {
      if is_one_vine(run, plant_spacing) { continue }
      if run.is_whole() { lengths.push(run.range.length()) }
      if runs.get(index + 1) is some(next) and run.is_end_seen and next.is_start_seen {
        lengths.push(run.range.high - next.range.low)
      }
    }
  }

  if lengths.is_empty() { return usual_overhang * plant_spacing }

  // A hedge's vines can't stop far short of their places' ends. But where vines stand apart,
  // those that happen to touch are no longer than the rest.
  least = plant_spacing * if stand_apart(canopies, plant_spacing) { -0.5 } else { -0.25 }

  // A mean of vigorous and stunted vines would suit neither, so this is the median.
  excesses = lengths.map(length => least + (length - least).floor_mod(plant_spacing))
  excesses.sorted_by(it => it)[excesses.size / 2] / 2.0
}

// Even a fifth of the runs being lone vines shows that the others can't overhang by much.
fn stand_apart(canopies: [List<Run>], plant_spacing: F64) -> Bool {
  lone = canopies.sum(runs => runs.count(run => is_one_vine(run, plant_spacing)))
  joined =
    canopies.sum(runs => runs.count(run => run.range.length() >= max_vine_length * plant_spacing))
  4 * lone > joined
}

// A row with this many runs, not counting lone vines, shows its own overhang.
const min_own_runs = 4

// Vines that only touch here and there seldom make a run of this many spacings.
const min_hedge_length = 4.0

// No row overhangs by this many spacings in a block whose vines are mostly small.
const max_overhang_among_small = 0.28

// A row may be more or less vigorous than its block. If its overhang were a quarter of a spacing
// out, the two sides of each gap would agree on centers that are halfway between the true ones.
fn overhang_in(runs: [Run], plant_spacing: F64, block_overhang: F64) -> F64 {
  if runs.count(run => not is_one_vine(run, plant_spacing)) >= min_own_runs {
    own = overhang_of([runs], plant_spacing)

    // The wider breaks between vines that only touch here and there look like overgrown gaps.
    is_misread = own > max_overhang_among_small * plant_spacing
      and block_overhang < usual_overhang * plant_spacing

    return if is_misread { own - plant_spacing / 2.0 } else { own }
  }

  // A break that's far shorter than the block's gaps is where two vines don't quite touch.
  notch = (plant_spacing - 2.0 * block_overhang) / 3.0
  for index in 1..runs.size {
    is_notch = runs[index].range.low - runs[index - 1].range.high < notch
    if is_notch { return min(block_overhang, 0.0) }
  }

  // A row that's mostly hedge overhangs a little, however stunted the others are.
  lengths = runs.map(run => run.range.length())
  in_hedges = lengths.filter(it => it >= min_hedge_length * plant_spacing).sum()
  if in_hedges <= lengths.sum() / 2.0 { return block_overhang }
  max(block_overhang, usual_overhang * plant_spacing / 2.0)
}

// Lists the plants' centers that the canopy shows along a row. A lone vine shows its own center,
// and a hedge ends a known distance past one.
fn centers_from(runs: [Run], plant_spacing: F64, overhang: F64) -> List<F64> {
  inset = plant_spacing / 2.0 + overhang
  var centers = List<F64>()
  for run in runs {
    if is_one_vine(run, plant_spacing) {
      centers.push(run.range.at(0.5))
    } else if run.range.length() >= plant_spacing {
      if run.is_start_seen { centers.push(run.range.low + inset) }
      if run.is_end_seen { centers.push(run.range.high - inset) }
    }
  }

  centers
}

// How much of the mask's slack a row's ends lose, in plant spacings. One center can be a third of a
// spacing off, and with none the places lean toward the row's start. With the full slack, either
// could let in a place beyond the end vine.
table doubt(centers_shown: Size) -> F64 {
  0    => 2.0 * mask_slack
  1    => mask_slack
  else => 0.0
}

// Distances that differ by whole periods agree, so they're averaged as angles. The result is within
// half a period of 0.
fn mean_remainder(distances: [F64], period: F64) -> F64? {
  if distances.is_empty() { return none }

  angles = distances.map(distance => tau * distance.floor_mod(period) / period)
  angles.sum(it => it.sin()).atan2(angles.sum(it => it.cos())) / tau * period
}

data Line { axes: Axes, across: F64, along: Range, plant_spacing: F64 }

// Supposes that the first vine begins at the first point where one could be planted. If a gap later
// shows where the centers really are, each vine keeps the number of the place that its center is
// in.
fn Line.center_from_mask(self, scene: Scene) -> F64 {
  margin = @plant_spacing / 2.0
  around = Range { low: @along.low - margin, high: @along.high }
  entry =
    around.split(scene.pixel_size / 8.0).first_where(step => @is_planted(scene, step.low))?.low
  (entry else @along.low) + margin
}

fn Line.is_planted(self, scene: Scene, along: F64) -> Bool {
  is_planted(scene, @axes, @plant_spacing, @axes.point(along, @across))
}

// Steps both ways from one plant's center, to the first and last places that would be in the mask
// even if they were moved by `margin`.
fn Line.row(self, scene: Scene, center: F64, margin: F64) -> Row {
  from = round_down((@along.low - center) / @plant_spacing)
  to = round_up((@along.high - center) / @plant_spacing)
  centers = List.filled_by(to - from + 1, index => center + F64(from + index) * @plant_spacing)
  planted = centers.map(it => @is_planted(scene, it - margin) and @is_planted(scene, it + margin))

  first = planted.find(true) else return Row { across: @across, first_plant: center, plants: 0 }
  last = planted.find_last_where(it => it) else panic("one was just found")
  Row { across: @across, first_plant: centers[first], plants: u32(last - first + 1) }
}
