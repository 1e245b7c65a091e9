// Tells seams and short gaps from breaks, which they look just like. Only a break can be anywhere:
// the others are in step with the plants.

import math { tau }
import ./outline { Range }
import ./profile { Run, bare_stretches }
import ./series { gaps_between, upper_median }
import ./spacing { measured_spacing, usual_error }

// Returns the plant spacing, if the bare stretches that are as short as breaks are really seams.
pub fn spacing_from_seams(
  rows: [List<Run>],
  break_length: F64,
  given: F64,
  pixel_size: F64,
) -> F64? {
  distances = rows.flat_map(runs => between_short_stretches(runs, break_length))
  spacing_in_step_with(distances, rows, given, pixel_size)
}

// In a block that has seams, a row has them if its short stretches fit this well on average.
const min_row_fit = 0.55

pub fn has_seams(runs: [Run], break_length: F64, spacing: F64) -> Bool {
  distances = between_short_stretches(runs, break_length)
  distances.size >= 2 and fit(distances, spacing) > min_row_fit * F64(distances.size)
}

// Large neighbors leave a gap that's under this many spacings.
const max_short_gap = 0.6

// Where most gaps are short, some are as short as breaks. So every bare stretch is taken for a gap,
// and this returns the plant spacing if they're in step with it.
pub fn spacing_from_short_gaps(rows: [List<Run>], given: F64, pixel_size: F64) -> F64? {
  gaps = rows.flat_map(runs => bare_stretches(runs))
  if 2 * gaps.count(it => it.length() < max_short_gap * given) < gaps.size { return none }

  distances = rows.flat_map(runs => between_ends(bare_stretches(runs)))
  spacing_in_step_with(distances, rows, given, pixel_size)
}

fn between_short_stretches(runs: [Run], break_length: F64) -> List<F64> {
  between_ends(bare_stretches(runs).filter(it => it.length() < break_length))
}

// Lists the distances from the end of each stretch to that of the next.
fn between_ends(stretches: [Range]) -> List<F64> { gaps_between(stretches.map(it => it.high)) }

// Distances have to be in step by this many standard deviations of what chance would give. That
// takes at least six of them.
const min_significance = 3.3

// Far more spacings are tried that aren't near the given one, so those have to do better.
const min_far_significance = 5.0

// Returns the spacing that all the rows' edges give, if these distances are in step with it.
fn spacing_in_step_with(distances: [F64], rows: [List<Run>], given: F64, pixel_size: F64) -> F64? {
  deviation = (F64(distances.size) / 2.0).sqrt()
  if F64(distances.size) <= min_significance * deviation { return none }

  spacing = measured_spacing(rows, given, pixel_size) else given
  is_near = (given - spacing).abs() <= usual_error * spacing
  significance = if is_near { min_significance } else { min_far_significance }
  if fit(distances, spacing) <= significance * deviation { return none }
  if are_posts(distances, spacing) { none } else { spacing }
}

// Each distance adds 1 if it's one or more whole spacings, and takes 1 away if it's far from that.
fn fit(distances: [F64], spacing: F64) -> F64 {
  distances.sum(it => (tau * max(it / spacing, 0.5)).cos())
}

// The breaks that posts make can be in step too, but they're all the same few vines apart.
fn are_posts(distances: [F64], spacing: F64) -> Bool {
  steps = distances.map(it => (it / spacing).round())
  upper_median(steps) is some(median)
    and median > 1.0
    and 2 * steps.count(it => it == median) > steps.size
}
