// Measures the plant spacing from the edges of the canopy. An error of one percent adds up to a
// whole vine in a hundred, so the given spacing can't say how many vines lie between two distant
// gaps. Instead, each spacing near it is tried against all the gaps at once.

import math { tau }
import parallel
import random
import ./angles { AngleSum, sum_angles }
import ./geometry { round_up }
import ./profile { Run }

// As fractions of the spacing, how far off a planting record usually is, and how far it may be.
pub const usual_error = 0.02
const max_plant_spacing_error = 0.25

// From this many spacings up, edges can line up with the pixels as well as with the vines.
const max_pixel_size = 0.3

// More edges than about this many would take longer and change nothing.
const max_edges = 1000.0

// The most that a hole in the canopy can add to a misfit, when it isn't where a vine was.
const stray_hole_misfit = 4.0

// Spacings that differ by more than this many vines over a row are only a rough measure.
const max_drift = 0.7

data Trial { spacing: F64, misfit: F64, is_near_given: Bool }

// Returns none if the canopy doesn't settle the spacing.
pub fn measured_spacing(canopies: [List<Run>], given: F64, pixel_size: F64) -> F64? {
  if pixel_size >= max_pixel_size * given { return none }

  series = edge_series(canopies)
  if series.is_empty() { return none }

  // From one trial to the next, the far end of the longest row moves by half a pixel.
  row_length = canopies.filter_map(length_of).max() else panic("some row has edges")
  trials = try_spacings(series, given, given * pixel_size / 2.0 / row_length)

  // Among so many trials, a far one may fit a few gaps by chance, so it has to fit much better.
  near = best_of(trials.filter(it => it.is_near_given))
  best = best_of(trials)
  is_far = near.misfit > 2.0 * best.misfit + stray_hole_misfit
  most = misfit_limit(if is_far { best } else { near }, series, pixel_size)

  // Each stretch of trials that fit is one way to count the vines between the gaps.
  ways = trials
    .split_where(it => it.misfit > most)
    .filter(way => way.any(it => is_far or it.is_near_given))

  [way] = ways else return none

  // Gaps that are close together can be counted, and still say less than the planting record.
  drift = (way[way.size - 1].spacing - way[0].spacing) / given * row_length / given
  if drift > max_drift and way.any(it => it.spacing == given) { return none }
  best_of(way).spacing
}

// Lists where each row's runs start, and apart from that where they end. The edges of one series
// are whole spacings apart, however far the canopy overhangs.
fn edge_series(canopies: [List<Run>]) -> List<List<F64>> {
  var series = List<List<F64>>()
  for runs in canopies {
    series.push(runs.filter(run => run.is_start_seen).map(run => run.range.low))
    series.push(runs.filter(run => run.is_end_seen).map(run => run.range.high))
  }

  series.retain(edges => edges.size >= 2)

  // They're thinned at random, since every tenth edge would fit other spacings too.
  edge_count = F64(series.sum(edges => edges.size))
  var rng = random.new(1)
  for edit edges in series { edges.retain(_ => rng.float() * edge_count < max_edges) }
  series.filter(edges => edges.size >= 2)
}

fn length_of(runs: [Run]) -> F64? { (try runs.last()).range.high - (try runs.first()).range.low }

// The trials are in order, and the given spacing is one of them.
fn try_spacings(series: [List<F64>], given: F64, step: F64) -> List<Trial> {
  steps = round_up(max_plant_spacing_error * given / step)
  parallel.filled_by(2 * steps + 1, index => {
    spacing = given + F64(index - steps) * step
    Trial {
      spacing,
      misfit: series.sum(edges => misfit(edges, spacing)),
      is_near_given: (given - spacing).abs() <= usual_error * spacing,
    }
  })
}

// Takes each edge as an angle, with a spacing for a full turn. The result is 0 if they all agree,
// and each adds at most 2.
fn misfit(edges: [F64], spacing: F64) -> F64 {
  turn = tau / spacing
  AngleSum { x, y } = sum_angles(edges, edge => turn * edge, _ => 1.0)

  // `angle_of` and `strength` round differently, which could tip a tie between two spacings.
  F64(edges.size) - (x * x + y * y).sqrt()
}

fn best_of(trials: [Trial]) -> Trial {
  trials.min_by(it => it.misfit) else panic("there's always a trial to choose")
}

// Returns the misfit above which a spacing is ruled out. The best one shows how uneven the vines
// are, though no fit is truly closer than the pixels allow. The fewer distances there are, the more
// of that fit may be luck, and one pair of gaps rules out nothing.
fn misfit_limit(best: Trial, series: [List<F64>], pixel_size: F64) -> F64 {
  distances = F64(series.sum(edges => edges.size - 1))
  from_rounding = distances * (tau * pixel_size / best.spacing).powi(2) / 24.0
  1.5 * max(best.misfit, from_rounding) + 10.0 / distances
}
