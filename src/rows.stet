// Finds the lines of a block's rows, including those whose vines are all gone.

import parallel
import ./geometry { Axes, round_down, round_nearest }
import ./layout { mask_slack }
import ./outline { Extent, Range }
import ./profile { Profile, green_share }
import ./series { gaps_between, lower_median, upper_median_by }
import ./view { View }

// Where the rows are, across the block and in order. One row alone has no spacing.
pub data Lines { across: List<F64>, spacing: F64?, reach: F64 }

// A vine reaches this far toward the next row, which leaves out weeds in the middle of the alley.
const reach_in_spacings = 1.0 / 3.0

// How far a gap between rows may be from a whole number of spacings.
const spacing_tolerance = 0.15

// Two lines that are closer than this many spacings can't both be rows.
const least_gap = 0.7

// A line of foliage, which may be a row or weeds.
data Candidate { run: Range, across: F64, has_usual_width: Bool }

// A usual width is within this factor of the median.
pub const max_width_ratio = 1.5

// A narrow strip of weeds is up to half as wide as a row, and a stunted row at least three fifths.
const max_narrow_ratio = 0.58

pub fn find_lines(view: View, axes: Axes, extent: Extent, plant_spacing: F64) -> Lines? {
  runs = canopy_runs(view, axes, extent, plant_spacing)
  median = try upper_median_by(runs, run => run.length())
  if runs is [only] {
    return Lines { across: [only.at(0.5)], spacing: none, reach: only.length() }
  }

  candidates = runs.map(run => Candidate(run, median.length()))
  rough = rough_spacing(candidates, line => {
    widths = widths_along(view, axes, Extent { ..extent, across: line.run }, plant_spacing)
    usual = widths_along(view, axes, Extent { ..extent, across: median }, plant_spacing)
    full_width(widths, view.scene.pixel_size)
        < max_narrow_ratio * full_width(usual, view.scene.pixel_size)
      and not shows_plants(widths)
  })

  seen = without_strays(candidates, rough).map(line => line.across)
  lines_through(seen, mean_spacing(gaps_between(seen), rough), extent, plant_spacing)
}

// Lists the rows that were seen, with all the others that the block has room for.
pub fn lines_through(seen: [F64], spacing: F64, extent: Extent, plant_spacing: F64) -> Lines {
  slack = mask_slack * plant_spacing
  room = Range { low: extent.across.low - slack, high: extent.across.high + slack }
  Lines { across: fill_in(seen, spacing, room), spacing, reach: reach_in_spacings * spacing }
}

pub fn profile_across(view: View, axes: Axes, extent: Extent, plant_spacing: F64) -> Profile {
  steps = extent.along.split(max(plant_spacing / 12.0, view.scene.pixel_size))
  shares = parallel.map(extent.across.split(view.scene.pixel_size), strip => {
    green_share(view, steps, 0.0, along => axes.point(along, strip.at(0.5)))
  })

  Profile { range: extent.across, shares }
}

fn canopy_runs(view: View, axes: Axes, extent: Extent, plant_spacing: F64) -> List<Range> {
  profile = profile_across(view, axes, extent, plant_spacing)
  background = profile.low_share(10) else return []

  // Rows that have lost many vines are faint. If every other row were overlooked, the spacing would
  // double.
  runs = profile.runs_of_each(background, [:full, :faint])

  // The middle of a run that the mask cuts isn't its row's line. The other rows can say where it
  // is.
  whole = runs.filter(run => run.is_whole())
  (if whole.size >= 2 { whole } else { runs }).map(run => run.range)
}

fn Candidate.new(run: Range, median: F64) -> Candidate {
  Candidate {
    run,
    across: run.at(0.5),
    has_usual_width: median / max_width_ratio <= run.length() <= median * max_width_ratio,
  }
}

const steps_per_plant = 12

// Returns how wide a line's foliage is at each step along it, or none where it wasn't seen.
fn widths_along(view: View, axes: Axes, line: Extent, plant_spacing: F64) -> List<F64?> {
  band = Range {
    low: line.across.low - view.scene.pixel_size,
    high: line.across.high + view.scene.pixel_size,
  }

  steps = band.split(view.scene.pixel_size)
  line.along.split(plant_spacing / F64(steps_per_plant)).map(slice => {
    share = green_share(view, steps, 0.0, across => axes.point(slice.at(0.5), across))
    share.map(it => it * band.length())
  })
}

// Takes the mean of the wider half of the foliage. That's finer than a pixel, and leaves out the
// rounded ends of vines. Partly green pixels add about one to it.
fn full_width(widths: [F64?], pixel_size: F64) -> F64 {
  green = widths.filter_map(it => it).filter(it => it > 0.0).sorted_by(it => it)
  wider = green[green.size / 2..]
  if wider.is_empty() { 0.0 } else { wider.sum() / F64(wider.size) - pixel_size }
}

// Young vines make a narrow line too, but they stand apart. So unlike weeds, their line looks more
// the same a whole plant spacing further on than it does half of one.
fn shows_plants(widths: [F64?]) -> Bool {
  3 * changes(widths, steps_per_plant) < 2 * changes(widths, steps_per_plant / 2)
}

// Counts the steps that are bare where the one that's `lag` before is green, or the other way.
fn changes(widths: [F64?], lag: Size) -> Int {
  var count = 0
  for index in lag..widths.size {
    if widths[index - lag] is some(a) and widths[index] is some(b) {
      count += Int((a > 0.0) != (b > 0.0))
    }
  }

  count
}

// Keeping dead rows' numbers comes first. So only narrow strips are left out for being the likelier
// reading, and the other lines may still show that the rows are closer.
fn rough_spacing(lines: [Candidate], is_narrow_strip: fn(Candidate) -> Bool) -> F64 {
  likeliest = likeliest_spacing(lines)
  kept = without_strays(lines, likeliest)
  rows = lines.filter(line => kept.has(line) or not is_narrow_strip(line)).map(line => line.across)
  if rows.size < 2 { return likeliest }

  common = common_spacing(gaps_between(rows))
  is_closer = common < least_gap * likeliest and not without_strays(lines, common).is_empty()
  if is_closer { common } else { likeliest }
}

// Takes the widest gap of which three quarters are whole multiples, or else the median.
fn common_spacing(gaps: [F64]) -> F64 {
  require not gaps.is_empty()

  in_order = gaps.sorted_by(it => it)
  in_order.last_where(unit => 4 * gaps.count(gap => is_multiple(gap, unit)) >= 3 * gaps.size)
    else lower_median(gaps)
    else panic("there are gaps")
}

// Weeds in the middle of an alley make every gap a multiple of half the spacing, just as if most of
// the other rows were dead. So each spacing is judged by how much it leaves to explain.
fn likeliest_spacing(lines: [Candidate]) -> F64 {
  require lines.size >= 2

  var spacings = List<F64>()
  for index, line in lines {
    for later in lines[index + 1..].first_items(2) { spacings.push(later.across - line.across) }
  }

  spacings.min_by(spacing => oddness(lines, spacing)) else panic("two lines have a gap")
}

// Counts 1 for each gap that would have dead rows or a wider alley in it, and adds the strays.
fn oddness(lines: [Candidate], spacing: F64) -> F64 {
  rows = without_strays(lines, spacing)
  if rows.is_empty() { return F64.infinity() }

  gaps = gaps_between(rows.map(row => row.across))
  odd_gaps = gaps.count(gap => (gap / spacing - 1.0).abs() > spacing_tolerance)
  F64(odd_gaps) + lines.sum(oddness_as_weeds) - rows.sum(oddness_as_weeds)
}

// Weeds that look like a row are less likely than two dead rows, and more likely than three. Any
// others are much more likely than one.
fn oddness_as_weeds(line: Candidate) -> F64 {
  if line.has_usual_width { 2.5 } else { 0.25 }
}

// Leaves out the gaps that aren't whole spacings, so that one wide alley doesn't change the result.
pub fn mean_spacing(gaps: [F64], rough: F64) -> F64 {
  regular = gaps.filter(gap => is_multiple(gap, rough))
  if regular.is_empty() { rough } else { regular.sum() / regular.sum(gap => (gap / rough).round()) }
}

fn is_multiple(gap: F64, unit: F64) -> Bool {
  times = gap / unit
  times.round() >= 1.0 and (times - times.round()).abs() <= spacing_tolerance
}

// Of two lines that are too close, the one that's less like a row goes. In a tie both go, and the
// real one is filled in again. So is a row that has run together with weeds, whose middle is off.
fn without_strays(lines: [Candidate], spacing: F64) -> List<Candidate> {
  lines.filter(line => {
    likeness = row_likeness(line, lines, spacing)
    likeness != (0, false) and lines_near(lines, line.across, least_gap * spacing).all(other => {
      other == line or row_likeness(other, lines, spacing) < likeness
    })
  })
}

// What counts most is having a line one spacing away on each side.
fn row_likeness(line: Candidate, lines: [Candidate], spacing: F64) -> (Int, Bool) {
  neighbors = [-spacing, spacing].count(step => {
    not lines_near(lines, line.across + step, spacing_tolerance * spacing).is_empty()
  })

  (neighbors, line.has_usual_width)
}

fn lines_near(lines: [Candidate], across: F64, distance: F64) -> [Candidate] {
  first = lines.partition_point(line => line.across <= across - distance)
  end = lines.partition_point(line => line.across < across + distance)
  lines[first..end]
}

// Adds the rows that weren't seen: between the others, and out to the sides of the block.
fn fill_in(seen: [F64], spacing: F64, room: Range) -> List<F64> {
  require not seen.is_empty()

  (first, last) = (seen[0], seen[seen.size - 1])
  var lines = List<F64>()
  for steps in reverse 0..round_down((first - room.low) / spacing) {
    lines.push(first - F64(steps + 1) * spacing)
  }

  for index, gap in gaps_between(seen) {
    rows = round_nearest(gap / spacing)
    for step in 0..rows { lines.push(seen[index] + gap * F64(step) / F64(rows)) }
  }

  for steps in 0..=round_down((room.high - last) / spacing) {
    lines.push(last + F64(steps) * spacing)
  }

  lines
}
