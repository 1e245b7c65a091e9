// Measures how far a hedge grows past its last plant's place. That makes every gap look shorter
// than a whole number of spacings, by twice as much.

import ./canopy { is_one_vine, max_vine_length }
import ./profile { Run, bare_stretches }
import ./series { upper_median }

// With no gap to measure, a hedge is taken to overhang by this many spacings. That's halfway
// between vines that barely touch, and vines that would hide a gap.
const usual_overhang = 0.125

// These say how far short of a whole number of spacings a run can be, in spacings. A hedge's vines
// can't stop far short of their places' ends. But among small vines, those that happen to touch are
// no longer than the rest. And a row with no gap shows only its ends, which breaks may have cut
// back.
const least_in_hedge = -0.25
const least_among_small = -0.5
const least_without_gap = -0.375

// Returns the overhang that some rows show together.
pub fn shared_overhang(rows: [List<Run>], plant_spacing: F64) -> F64 {
  least = if must_overhang_little(rows, plant_spacing) { least_among_small } else { least_in_hedge }
  median_overhang(rows, plant_spacing, least)
}

// Even a fifth of the runs being lone vines shows that the others can't overhang by much.
fn must_overhang_little(rows: [List<Run>], plant_spacing: F64) -> Bool {
  lone = rows.sum(runs => runs.count(run => is_one_vine(run, plant_spacing)))
  joined =
    rows.sum(runs => runs.count(run => run.range.length() >= max_vine_length * plant_spacing))
  4 * lone > joined
}

fn median_overhang(rows: [List<Run>], plant_spacing: F64, least: F64) -> F64 {
  var excesses = List<F64>()
  for runs in rows {
    least_of_run = if runs.size == 1 { min(least, least_without_gap) } else { least }
    for index, run in runs {
      if is_one_vine(run, plant_spacing) { continue }
      if run.is_whole() {
        excesses.push(excess(run.range.length(), plant_spacing, least_of_run))
      }

      if runs.get(index + 1) is some(next) and run.is_end_seen and next.is_start_seen {
        excesses.push(excess(run.range.high - next.range.low, plant_spacing, least))
      }
    }
  }

  // A mean of vigorous and stunted vines would suit neither, so this is the median.
  median = upper_median(excesses) else return usual_overhang * plant_spacing
  median / 2.0
}

// Returns how far a length is over a whole number of spacings, by `least` of one or more.
fn excess(length: F64, plant_spacing: F64, least: F64) -> F64 {
  least * plant_spacing + (length - least * plant_spacing).floor_mod(plant_spacing)
}

// A row may be more or less vigorous than its block. If its overhang were a quarter of a spacing
// out, the two sides of each gap would agree on centers that are halfway between the true ones.
pub fn row_overhang(runs: [Run], plant_spacing: F64, block_overhang: F64) -> F64 {
  match form_of(runs, plant_spacing, block_overhang) {
    :many_runs => own_overhang(runs, plant_spacing, block_overhang)
    :barely_touching => min(block_overhang, 0.0)
    :short_runs => block_overhang
    :long_hedge => hedge_overhang(runs, plant_spacing, block_overhang)
  }
}

// What a row shows of its own overhang. The first that applies is its form.
type Form =
  // It has enough runs to be measured alone.
  | many_runs
  // It has a seam, so its vines can't overhang.
  | barely_touching
  // At least half of its canopy is in short runs, which say no more than the block does.
  | short_runs
  | long_hedge

// A row with this many runs, not counting lone vines, shows its own overhang.
const min_own_runs = 4

// Vines that only touch here and there seldom make a run of this many spacings.
const min_hedge_length = 4.0

fn form_of(runs: [Run], plant_spacing: F64, block_overhang: F64) -> Form {
  // A bare stretch that's far shorter than the block's gaps is where two vines don't quite touch.
  seam_length = (plant_spacing - 2.0 * block_overhang) / 3.0
  lengths = runs.map(run => run.range.length())
  in_hedges = lengths.filter(it => it >= min_hedge_length * plant_spacing).sum()

  if runs.count(run => not is_one_vine(run, plant_spacing)) >= min_own_runs {
    :many_runs
  } else if bare_stretches(runs).any(it => it.length() < seam_length) {
    :barely_touching
  } else if in_hedges <= lengths.sum() / 2.0 {
    :short_runs
  } else {
    :long_hedge
  }
}

// No row overhangs by this many spacings in a block whose vines are mostly small.
const max_overhang_among_small = 0.28

fn own_overhang(runs: [Run], plant_spacing: F64, block_overhang: F64) -> F64 {
  own = shared_overhang([runs], plant_spacing)

  // The wider seams between vines that only touch here and there look like overgrown gaps.
  is_misread = own > max_overhang_among_small * plant_spacing
    and block_overhang < usual_overhang * plant_spacing

  if is_misread { own - plant_spacing / 2.0 } else { own }
}

// A row that's mostly hedge overhangs a little, however stunted or vigorous the others are. One gap
// shows how much, unless the vines are so large that a gap of two could pass for one.
fn hedge_overhang(runs: [Run], plant_spacing: F64, block_overhang: F64) -> F64 {
  if runs.size > 1 and block_overhang < 2.0 * usual_overhang * plant_spacing {
    median_overhang([runs], plant_spacing, least_in_hedge)
  } else {
    max(block_overhang, usual_overhang * plant_spacing / 2.0)
  }
}
