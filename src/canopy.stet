// Finds the stretches of canopy along each row, whose edges say where the plants are. A bare
// stretch between two of them is one of three things:
// - a gap, where a vine is missing
// - a seam, between two vines that don't quite touch
// - a break, such as a broken cane leaves, which can be anywhere and so has to be ignored

import parallel
import ./geometry { Axes }
import ./outline { Extent, Range }
import ./profile { Profile, Run, green_share }
import ./rows { Lines }
import ./scene { Scene }
import ./seams { has_seams, spacing_from_seams, spacing_from_short_gaps }
import ./spacing { measured_spacing }
import ./view { View }

// The runs of each row, and the plant spacing if they settle it.
pub data Canopies { rows: List<List<Run>>, spacing: F64? }

// A step along a row is unseen unless this much of the row's width was seen there.
const min_seen_share = 0.4

// Foliage is compared with its row's usual width, but never with more than this many meters. So
// 40 cm is canopy, even beside a far wider hedge or a patch of weeds.
const max_usual_width = 0.6

// A break is up to this many spacings long, and the pixels can make it look longer by this many.
const max_break = 0.25
const max_break_rounding = 1.5

// A run that's this many spacings long is more than one vine.
pub const max_vine_length = 1.25

pub fn is_one_vine(run: Run, plant_spacing: F64) -> Bool {
  run.is_whole() and run.range.length() < max_vine_length * plant_spacing
}

pub fn find_canopies(
  scene: Scene,
  axes: Axes,
  extent: Extent,
  lines: Lines,
  given: F64,
) -> Canopies {
  foliage = parallel.map(lines.across, across => {
    band = Range { low: across - lines.reach, high: across + lines.reach }
    Foliage(profile_along(scene, axes, Extent { ..extent, across: band }), lines.reach)
  })

  break_length = max_break * given + max_break_rounding * scene.pixel_size
  full_width_rows = foliage.map(row => row.full_width_runs)
  seam_spacing = spacing_from_seams(full_width_rows, break_length, given, scene.pixel_size)
  growth = growth_of(foliage, seam_spacing, given)
  rows = foliage.map(row => row.canopy(growth, break_length, given))

  spacing = seam_spacing
    else measured_spacing(rows, given, scene.pixel_size)
    else spacing_from_short_gaps(full_width_rows, given, scene.pixel_size)

  Canopies { rows, spacing }
}

// One row's foliage, with its breaks still in it.
data Foliage {
  profile: Profile,
  // Wherever it's wide enough to be canopy.
  runs: List<Run>,
  // Only where it's near the row's own usual width. Where two vines meet, the canopy may just be
  // pinched, so seams are sought between these.
  full_width_runs: List<Run>,
}

fn Foliage.new(take profile: Profile, reach: F64) -> Foliage {
  runs = profile.runs(0.0, max_height: max_usual_width / (2.0 * reach))
  full_width_runs = profile.runs(0.0)
  Foliage { profile, runs, full_width_runs }
}

// How most of a block's vines grow.
type Growth = seamed(plant_spacing: F64) | separate | hedged

fn growth_of(rows: [Foliage], seam_spacing: F64?, given: F64) -> Growth {
  if seam_spacing is some(spacing) { return :seamed(spacing) }
  if are_most_vines_separate(rows.flat_map(row => row.runs), given) { :separate } else { :hedged }
}

// A row's short bare stretches are kept only if both it and its block show that they lie between
// vines. Any other row is a hedge, and they're breaks.
fn Foliage.canopy(self, block: Growth, break_length: F64, given: F64) -> List<Run> {
  match block {
    :seamed(spacing) if has_seams(@full_width_runs, break_length, spacing) => @full_width_runs
    :seamed(_) | :separate if are_most_vines_separate(@runs, given) => @runs
    else => with_sure_edges(without_breaks(@runs, break_length), @profile, break_length, given)
  }
}

fn profile_along(scene: Scene, axes: Axes, band: Extent) -> Profile {
  view = View { scene }
  steps = band.across.split(scene.pixel_size)
  shares = band.along.split(scene.pixel_size).map(slice => {
    // If the mask's edge hid the line but not the soil beside it, the canopy would seem to end.
    on_line = scene.pixel_at(axes.point(slice.at(0.5), band.across.at(0.5)))
    if scene.cover(on_line) == :unseen { return none }
    green_share(view, steps, min_seen_share, across => axes.point(slice.at(0.5), across))
  })

  Profile { range: band.along, shares }
}

// A short run counts as one vine, and a long one as a vine for each spacing of its length.
fn are_most_vines_separate(runs: [Run], plant_spacing: F64) -> Bool {
  lengths = runs.map(run => run.range.length() / plant_spacing)
  F64(lengths.count(it => it < max_vine_length))
    >= lengths.filter(it => it >= max_vine_length).sum()
}

// Joins the runs that are less than `break_length` apart.
fn without_breaks(runs: [Run], break_length: F64) -> List<Run> {
  var joined = List<Run>()
  for run in runs {
    if edit joined.last() is some(last) and run.range.low - last.range.high < break_length {
      last.range.high = run.range.high
      last.is_end_seen = run.is_end_seen
    } else {
      joined.push(run)
    }
  }

  joined
}

// A little soil before the mask's edge may be a break too, so it doesn't show where a hedge ends.
// But if both ends of a row have a little, the mask was just drawn wide.
fn with_sure_edges(
  runs: [Run],
  profile: Profile,
  break_length: F64,
  plant_spacing: F64,
) -> List<Run> {
  if runs.is_empty() { return [] }

  sure = runs.map(run => {
    if is_one_vine(run, plant_spacing) { return run }
    Range { low, high } = run.range
    Run {
      range: run.range,
      is_start_seen: profile.is_seen(Range { low: low - break_length, high: low }),
      is_end_seen: profile.is_seen(Range { low: high, high: high + break_length }),
    }
  })

  last = runs.size - 1
  is_mask_wide = runs[0].is_start_seen != sure[0].is_start_seen
    and runs[last].is_end_seen != sure[last].is_end_seen
  if is_mask_wide { runs } else { sure }
}
