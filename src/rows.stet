// Finds the lines of a block's rows, including those whose vines are all gone.

import parallel
import ./geometry { Axes, round_down, round_nearest }
import ./layout { mask_slack }
import ./outline { Extent, Range }
import ./profile { Profile, Run, green_share }
import ./scene { Scene }

// Where the rows are, across the block and in order. One row alone has no spacing.
pub data Lines { across: List<F64>, spacing: F64?, reach: F64 }

// A vine reaches this far toward the next row, which leaves out weeds in the middle of the alley.
const reach_in_spacings = 1.0 / 3.0

// How far a gap between rows may be from a whole number of spacings.
const spacing_tolerance = 0.15

// Two lines that are closer than this many spacings can't both be rows.
const least_gap = 0.7

pub fn find_lines(scene: Scene, axes: Axes, extent: Extent, plant_spacing: F64) -> Lines? {
  runs = canopy_runs(scene, axes, extent, plant_spacing)
  first = try runs.first()
  if runs.size == 1 {
    return Lines { across: [first.at(0.5)], spacing: none, reach: first.length() }
  }

  seen = runs.map(run => run.at(0.5))
  spacing = spacing_of(gaps_between(seen))
  slack = mask_slack * plant_spacing
  room = Range { low: extent.across.low - slack, high: extent.across.high + slack }
  Lines {
    across: fill_in(without_strays(seen, spacing), spacing, room),
    spacing,
    reach: reach_in_spacings * spacing,
  }
}

fn canopy_runs(scene: Scene, axes: Axes, extent: Extent, plant_spacing: F64) -> List<Range> {
  steps = extent.along.split(max(plant_spacing / 12.0, scene.pixel_size))
  shares = parallel.map(extent.across.split(scene.pixel_size), strip => {
    green_share(scene, steps, 0.0, along => axes.point(along, strip.at(0.5)))
  })

  in_order = shares.filter_map(it => it).sorted_by(it => it)
  background = in_order.get(in_order.size / 10) else return []
  runs = full_and_faint_runs(Profile { range: extent.across, shares }, background)

  // The middle of a run that the mask cuts isn't its row's line. The other rows can say where it
  // is.
  whole = runs.filter(run => run.is_whole())
  (if whole.size >= 2 { whole } else { runs }).map(run => run.range)
}

// Rows that have lost many vines are faint. If every other row were overlooked, the spacing would
// double. But at that level two full rows can run together, so those are found first.
fn full_and_faint_runs(profile: Profile, background: F64) -> List<Run> {
  full = profile.runs(background, :full)
  faint = profile.runs(background, :faint).filter(run => {
    not full.any(other => run.range.low <= other.range.at(0.5) <= run.range.high)
  })

  (full + faint).sorted_by(run => run.range.low)
}

fn gaps_between(lines: [F64]) -> List<F64> {
  List.filled_by(lines.size - 1, index => lines[index + 1] - lines[index])
}

// Takes the widest gap of which most are whole multiples. So neither dead rows nor a strip of weeds
// changes it, as they would an average.
fn spacing_of(gaps: [F64]) -> F64 {
  require not gaps.is_empty()

  in_order = gaps.sorted_by(it => it)
  rough = in_order.last_where(
    unit => 4 * gaps.count(gap => is_multiple(gap, unit)) >= 3 * gaps.size
  ) else in_order[(gaps.size - 1) / 2]
  regular = gaps.filter(gap => is_multiple(gap, rough))
  regular.sum() / regular.sum(gap => (gap / rough).round())
}

fn is_multiple(gap: F64, unit: F64) -> Bool {
  times = gap / unit
  times.round() >= 1.0 and (times - times.round()).abs() <= spacing_tolerance
}

// Of two lines that are too close, either may be weeds, so both go. The real one is filled in
// again.
fn without_strays(lines: [F64], spacing: F64) -> List<F64> {
  var kept = List<F64>()
  for index, line in lines {
    is_crowded = [index - 1, index + 1].any(neighbor => {
      lines.get(neighbor) is some(other) and (other - line).abs() < least_gap * spacing
    })

    if not is_crowded { kept.push(line) }
  }

  if kept.is_empty() { [lines[0]] } else { kept }
}

// Adds the rows that weren't seen: between the others, and out to the sides of the block.
fn fill_in(seen: [F64], spacing: F64, room: Range) -> List<F64> {
  require not seen.is_empty()

  (first, last) = (seen[0], seen[seen.size - 1])
  var lines = List<F64>()
  for steps in reverse 0..round_down((first - room.low) / spacing) {
    lines.push(first - F64(steps + 1) * spacing)
  }

  for index, gap in gaps_between(seen) {
    rows = round_nearest(gap / spacing)
    for step in 0..rows { lines.push(seen[index] + gap * F64(step) / F64(rows)) }
  }

  for steps in 0..=round_down((room.high - last) / spacing) {
    lines.push(last + F64(steps) * spacing)
  }

  lines
}
