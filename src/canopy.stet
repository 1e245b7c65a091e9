// Finds the stretches of canopy along each row. Their edges say where the plants are, so a gap has
// to be told from a break, such as a broken cane leaves, which can be anywhere.

import math { tau }
import parallel
import ./geometry { Axes }
import ./outline { Extent, Range }
import ./profile { Profile, Run, green_share }
import ./rows { Lines }
import ./scene { Scene }
import ./series { gaps_between, upper_median }
import ./spacing { measured_spacing, usual_error }
import ./view { View }

// The runs of each row, and the plant spacing if they settle it.
pub data Canopies { rows: List<List<Run>>, spacing: F64? }

// A step along a row is unseen unless this much of the row's width was seen there.
const min_seen_share = 0.4

// Foliage is compared with its row's usual width, but never with more than this many meters. So
// 40 cm is canopy, even beside a far wider hedge or a patch of weeds.
const max_usual_width = 0.6

// A break is up to this many spacings long, and the pixels can make it look longer by this many.
const max_break = 0.25
const max_break_rounding = 1.5

// A run that's this many spacings long is more than one vine.
pub const max_vine_length = 1.25

pub fn is_one_vine(run: Run, plant_spacing: F64) -> Bool {
  run.is_whole() and run.range.length() < max_vine_length * plant_spacing
}

pub fn find_canopies(
  scene: Scene,
  axes: Axes,
  extent: Extent,
  lines: Lines,
  given: F64,
) -> Canopies {
  profiles = parallel.map(lines.across, across => {
    band = Range { low: across - lines.reach, high: across + lines.reach }
    profile_along(scene, axes, Extent { along: extent.along, across: band })
  })

  // Where two vines meet, the canopy may only be pinched, so seams are sought in the wide foliage.
  wide = profiles.map(it => it.runs(0.0))
  all = profiles.map(it => it.runs(0.0, max_height: max_usual_width / (2.0 * lines.reach)))

  longest = max_break * given + max_break_rounding * scene.pixel_size
  by_seams = spacing_of_breaks(wide, longest, given, scene.pixel_size)
  are_vines_apart = by_seams is not none or are_mostly_lone(all.flat_map(it => copy it), given)
  rows = List.filled_by(profiles.size, index => {
    if by_seams is some(spacing) and has_seams(wide[index], longest, spacing) { return wide[index] }
    if are_vines_apart and are_mostly_lone(all[index], given) { return all[index] }
    with_sure_edges(without_breaks(all[index], longest), profiles[index], longest, given)
  })

  spacing = by_seams
    else measured_spacing(rows, given, scene.pixel_size)
    else spacing_of_short_gaps(wide, given, scene.pixel_size)

  Canopies { rows, spacing }
}

fn profile_along(scene: Scene, axes: Axes, band: Extent) -> Profile {
  view = View { scene }
  steps = band.across.split(scene.pixel_size)
  shares = band.along.split(scene.pixel_size).map(slice => {
    // If the mask's edge hid the line but not the soil beside it, the canopy would seem to end.
    on_line = scene.pixel_at(axes.point(slice.at(0.5), band.across.at(0.5)))
    if scene.cover(on_line) == :unseen { return none }
    green_share(view, steps, min_seen_share, across => axes.point(slice.at(0.5), across))
  })

  Profile { range: band.along, shares }
}

fn are_mostly_lone(runs: [Run], plant_spacing: F64) -> Bool {
  lengths = runs.map(run => run.range.length() / plant_spacing)
  F64(lengths.count(it => it < max_vine_length))
    >= lengths.filter(it => it >= max_vine_length).sum()
}

// Joins the runs that are less than `longest` apart.
fn without_breaks(runs: [Run], longest: F64) -> List<Run> {
  var joined = List<Run>()
  for run in runs {
    if edit joined.last() is some(last) and run.range.low - last.range.high < longest {
      last.range.high = run.range.high
      last.is_end_seen = run.is_end_seen
    } else {
      joined.push(run)
    }
  }

  joined
}

// A little soil before the mask's edge may be a break too, so it doesn't show where a hedge ends.
// But if both ends of a row have a little, the mask was just drawn wide.
fn with_sure_edges(runs: [Run], profile: Profile, longest: F64, plant_spacing: F64) -> List<Run> {
  if runs.is_empty() { return [] }

  sure = runs.map(run => {
    if is_one_vine(run, plant_spacing) { return run }
    Range { low, high } = run.range
    Run {
      range: run.range,
      is_start_seen: profile.is_seen(Range { low: low - longest, high: low }),
      is_end_seen: profile.is_seen(Range { low: high, high: high + longest }),
    }
  })

  last = runs.size - 1
  is_mask_wide = runs[0].is_start_seen != sure[0].is_start_seen
    and runs[last].is_end_seen != sure[last].is_end_seen
  if is_mask_wide { runs } else { sure }
}

// Breaks have to be in step by this many standard deviations of what chance would give. That takes
// at least six steps between them.
const min_significance = 3.3

// Far more spacings are tried that aren't near the given one, so those have to do better.
const min_far_significance = 5.0

// Returns the spacing that all the edges give, if the breaks under `longest` are in step with it.
// Such breaks are the seams between vines that nearly touch.
fn spacing_of_breaks(rows: [List<Run>], longest: F64, given: F64, pixel_size: F64) -> F64? {
  distances = rows.flat_map(runs => between_breaks(runs, longest))
  deviation = (F64(distances.size) / 2.0).sqrt()
  if F64(distances.size) <= min_significance * deviation { return none }

  spacing = measured_spacing(rows, given, pixel_size) else given
  is_near = (given - spacing).abs() <= usual_error * spacing
  significance = if is_near { min_significance } else { min_far_significance }
  if fit(distances, spacing) <= significance * deviation { return none }

  // Posts can be in step too, but they're all the same few vines apart.
  steps = distances.map(it => (it / spacing).round())
  median = upper_median(steps) else panic("there are distances")
  if median > 1.0 and 2 * steps.count(it => it == median) > steps.size { none } else { spacing }
}

// Large neighbors leave a gap that's under this many spacings.
const max_short_gap = 0.6

// Where most gaps are short, some are as short as breaks. But they're in step with the others.
fn spacing_of_short_gaps(rows: [List<Run>], given: F64, pixel_size: F64) -> F64? {
  gaps = rows.flat_map(runs => bare_stretches(runs))
  if 2 * gaps.count(it => it.length() < max_short_gap * given) < gaps.size { return none }
  spacing_of_breaks(rows, F64.infinity(), given, pixel_size)
}

// In a block that has seams, a row's breaks are seams if they fit this well on average.
const min_row_fit = 0.55

fn has_seams(runs: [Run], longest: F64, spacing: F64) -> Bool {
  distances = between_breaks(runs, longest)
  distances.size >= 2 and fit(distances, spacing) > min_row_fit * F64(distances.size)
}

// Lists the distances from the end of each break to that of the next.
fn between_breaks(runs: [Run], longest: F64) -> List<F64> {
  ends = bare_stretches(runs).filter(it => it.length() < longest).map(it => it.high)
  gaps_between(ends)
}

fn bare_stretches(runs: [Run]) -> List<Range> {
  List.filled_by(max(runs.size - 1, 0), index => Range {
    low: runs[index].range.high,
    high: runs[index + 1].range.low,
  })
}

// Each distance adds 1 if it's one or more whole spacings, and takes 1 away if it's far from that.
fn fit(distances: [F64], spacing: F64) -> F64 {
  distances.sum(it => (tau * max(it / spacing, 0.5)).cos())
}
