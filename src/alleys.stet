// Finds the rows of a block whose row spacing is given, and tells them from a cover crop. The lines
// of foliage fall into two sets, half a spacing apart. One is the rows, and the other is the
// middles of the alleys.

import parallel
import ./angles { AngleSum, angle_of, sum_angles }
import ./geometry { Axes, round_down, round_nearest, round_up }
import ./outline { Extent, Range }
import ./rows { Lines, lines_through, max_width_ratio, mean_spacing, profile_across }
import ./scene { Scene }
import ./series { gaps_between, upper_median }
import ./view { View }

// How far the given spacing may be from the rows' own, as a fraction. That's the 5% that a caller
// is allowed, and as much again for measuring it from two short rows.
const max_row_spacing_error = 0.1

// How far a line of foliage may be from the line of a row or an alley, in row spacings.
const max_offset = 0.1

// The spacing doesn't fit a block that's this many times narrower. Most of each place would be
// outside it.
const max_block_widths = 4.0

// The mask says which lines are the rows if half a row's length of its edge favors them.
const min_lean = 0.5

// Rows with less than this share of a cover crop's foliage are only weeds. Young vines have a
// tenth.
const min_row_foliage = 0.025

// Returns none if the rows don't fit the spacing, or can't be told from a cover crop.
pub fn fit_lines(view: View, axes: Axes, extent: Extent, plant_spacing: F64, given: F64) -> Lines? {
  if given > max_block_widths * extent.across.length() { return none }

  bands = bands_of(view, axes, extent, plant_spacing)
  sets = try sort_bands(view.scene, axes, extent, bands, given)
  seen = (try sets.rows()).map(row => row.across)
  lines_through(seen, try sets.row_spacing(seen, given), extent, plant_spacing)
}

// A block's bands, and the two sets of them that could be its rows.
data Sets {
  bands: List<Band>,
  // The bands that are half a spacing from the lines that the mask's sides run along.
  inside: List<Band>,
  // The bands on those lines.
  on_sides: List<Band>,
  // About how far apart each set's lines are.
  spacing: F64,
  // Whether the mask says that `inside` are the rows.
  is_by_mask: Bool,
}

// Returns none if there are no bands.
fn sort_bands(scene: Scene, axes: Axes, extent: Extent, all: [Band], given: F64) -> Sets? {
  (first, last) = (try all.first(), try all.last())

  // The middle of a band that the mask cuts isn't its line.
  is_any_whole = all.any(band => band.is_whole)
  bands = all.filter(band => band.is_whole or not is_any_whole)

  comb = likeliest_comb(bands, given)
  between = Comb { ..comb, origin: comb.origin + comb.spacing / 2.0 }

  // The mask is drawn half a spacing outside the outer rows, so its sides run along the alleys.
  lean = side_lean(scene, axes, extent, comb)
  (inside, on_sides) = if lean < 0.0 {
    (comb.pick(bands), between.pick(bands))
  } else {
    (between.pick(bands), comb.pick(bands))
  }

  // A mask may also be drawn through the outer rows, and then there's next to nothing between them.
  margin = min(first.across - extent.across.low, extent.across.high - last.across)
  is_through_rows =
    margin < comb.spacing / 4.0 and foliage_in(inside) <= min_row_foliage * foliage_in(on_sides)
  is_by_mask = lean.abs() > min_lean
    and not is_through_rows
    and could_be_cover_crop(on_sides, inside, comb.spacing, scene.pixel_size)

  Sets { bands, inside, on_sides, spacing: comb.spacing, is_by_mask }
}

// Returns none if neither set can be told to be the rows, or too much foliage is in neither.
fn Sets.rows(self) -> [Band]? {
  rows = try choose_rows(@inside, @on_sides, @is_by_mask)

  // A line that's much narrower than the rows is weeds, wherever it is.
  least = median_width(rows) / max_width_ratio
  on_lines = (@inside + @on_sides).filter(band => band.width >= least)
  all = @bands.filter(band => band.width >= least)
  if is_foliage_on_lines(on_lines, all, @spacing) { rows } else { none }
}

// Measures the spacing of the rows that were seen. Returns none if the given one isn't theirs.
fn Sets.row_spacing(self, seen: [F64], given: F64) -> F64? {
  if seen.size == 1 { return given }

  gaps = gaps_between(seen)
  spacing = mean_spacing(gaps, @spacing)
  is_too_far = (given / spacing - 1.0).abs() > max_row_spacing_error
  if is_too_far or is_a_fraction(spacing, gaps, @is_by_mask) { none } else { spacing }
}

// A line of foliage. `foliage` is how wide it would be if it had no gaps.
data Band { across: F64, width: F64, foliage: F64, is_whole: Bool }

fn foliage_in(bands: [Band]) -> F64 { bands.sum(band => band.foliage) }

fn bands_of(view: View, axes: Axes, extent: Extent, plant_spacing: F64) -> List<Band> {
  profile = profile_across(view, axes, extent, plant_spacing)

  // A cover crop can leave little bare ground, and beside it young vines are very faint.
  background = profile.low_share(30) else return []
  profile.runs_of_each(background, [:full, :faint, :sparse]).map(run => Band {
    across: run.range.at(0.5),
    width: run.range.length(),
    foliage: profile.area(run.range, background),
    is_whole: run.is_whole(),
  })
}

// Evenly spaced lines, of which one is at `origin`.
data Comb { origin: F64, spacing: F64 }

fn Comb.position(self, across: F64) -> F64 { (across - @origin) / @spacing }

fn Comb.offset(self, across: F64) -> F64 { @position(across) - @position(across).round() }

// Returns the band with the most foliage on each of the comb's lines that has any.
fn Comb.pick(self, bands: [Band]) -> List<Band> {
  bands
    .filter(band => @offset(band.across).abs() <= max_offset)
    .chunks_by(band => round_nearest(@position(band.across)))
    .map(same => same.max_by(band => band.foliage) else panic("no chunk is empty"))
}

// An error of 5% adds up to a whole row in twenty, so each spacing near the given one is tried
// against all the bands at once.
fn likeliest_comb(bands: [Band], given: F64) -> Comb {
  require not bands.is_empty()

  // From one trial to the next, the far band moves by a fiftieth of a spacing.
  span = bands[bands.size - 1].across - bands[0].across
  steps = max(round_up(50.0 * max_row_spacing_error * span / given), 1)
  errors =
    List.filled_by(2 * steps + 1, index => max_row_spacing_error * F64(index - steps) / F64(steps))

  // A few bands that are far apart fit several spacings. Of those, it prefers one that needs no
  // cover crop, and then the nearest to the given one.
  scores = parallel.map(errors, error => {
    spacing = given / (1.0 + error)
    score = agreement(bands, spacing / 2.0).strength() + 0.1 * agreement(bands, spacing).strength()
    score * (1.0 - 2.0 * error * error)
  })

  spacing = given / (1.0 + errors[scores.find_max_by(it => it) else panic("some were tried")])
  Comb { origin: agreement(bands, spacing / 2.0).remainder(spacing / 2.0), spacing }
}

// Each band counts by its foliage.
fn agreement(bands: [Band], period: F64) -> AngleSum {
  sum_angles(bands, band => angle_of(band.across, period), band => band.foliage)
}

// This much of the foliage has to be on the lines of the rows and alleys. And it has to agree this
// well, since with a wrong spacing it can come near them by chance.
const min_fitting_share = 0.75
const min_agreement = 0.8

fn is_foliage_on_lines(on_lines: [Band], all: [Band], spacing: F64) -> Bool {
  foliage_in(on_lines) >= min_fitting_share * foliage_in(all)
    and agreement(on_lines, spacing / 2.0).strength() >= min_agreement * foliage_in(on_lines)
}

// A side of the mask runs along a line if it's within this many row spacings of it.
const max_side_offset = 1.0 / 6.0

// Returns how much more of the mask's edge runs along the comb's lines than midway between them, in
// lengths of the longest line. A rectangle gives 2 or -2, and a slanting edge adds nothing.
fn side_lean(scene: Scene, axes: Axes, extent: Extent, comb: Comb) -> F64 {
  steps = extent.along.split(max(comb.spacing / 12.0, scene.pixel_size))
  first = round_down(2.0 * comb.position(extent.across.low))
  last = round_up(2.0 * comb.position(extent.across.high))
  var lean = 0, longest = 1
  for half in first..=last {
    middle = comb.origin + F64(half) / 2.0 * comb.spacing
    left = steps_in_block(scene, axes, steps, middle - max_side_offset * comb.spacing)
    right = steps_in_block(scene, axes, steps, middle + max_side_offset * comb.spacing)
    lean += (left - right).abs() * if half % 2 == 0 { 1 } else { -1 }
    longest = max(longest, max(left, right))
  }

  F64(lean) / F64(longest)
}

fn steps_in_block(scene: Scene, axes: Axes, steps: [Range], across: F64) -> Int {
  steps.count(step => scene.is_in_block(scene.pixel_at(axes.point(step.at(0.5), across))))
}

// A cover crop is up to a quarter of a spacing wide, or else no wider than the rows.
fn could_be_cover_crop(strips: [Band], rows: [Band], spacing: F64, pixel_size: F64) -> Bool {
  median_width(strips) <= max(spacing / 4.0 + 2.0 * pixel_size, median_width(rows))
}

fn median_width(bands: [Band]) -> F64 { upper_median(bands.map(band => band.width)) else 0.0 }

// Where the mask doesn't say, only a few strips of weeds can be told from the rows. And where it
// says that the few are the rows, either it's drawn wrongly or most of them are dead.
fn choose_rows(inside: [Band], on_sides: [Band], is_by_mask: Bool) -> [Band]? {
  if far_outnumber(on_sides, inside) {
    return if is_by_mask { none } else { on_sides }
  }

  if is_by_mask or far_outnumber(inside, on_sides) { inside } else { none }
}

fn far_outnumber(many: [Band], few: [Band]) -> Bool { many.size > 2 * few.size }

// Rows fit a half or a third of their spacing too, as if those between them were dead. So if the
// living rows show a wider spacing, the mask has to agree. And three or more that are each several
// spacings apart are too regular to be survivors.
fn is_a_fraction(spacing: F64, gaps: [F64], is_by_mask: Bool) -> Bool {
  steps = gaps.map(gap => round_nearest(gap / spacing))
  nearest = steps.min() else panic("two rows have a gap")
  if nearest < 2 or steps.any(step => step % nearest != 0) { return false }

  not is_by_mask or (nearest > 2 and steps.size > 1)
}
