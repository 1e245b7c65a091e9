// Finds which way a block's rows run. When the ground is cut into thin strips in that direction,
// some strips are all canopy and the others all soil, and in any other direction they look alike.

import parallel
import random
import ./geometry { Axes, Meters, Point, round_down, round_nearest, round_up }
import ./outline { Extent, Outline }
import ./series { upper_median }
import ./view { View }

// Directions are given from here to 180 degrees more. Numbering is reversed at the ends of that
// range, so they're kept away from the round angles that vineyards are planted at.
const least_direction = -52.5

// A tile's side, in plant spacings. It holds several rows, but is short enough for them to stand
// out from half a degree away.
const tile_side = 16.0

// More tiles or samples than these would take longer and change nothing.
const max_tiles = 48
const samples_per_tile = 2500.0
const samples_per_block = 400_000.0

// A strip is compared with those within this many plant spacings of it. That takes in the soil
// beside a row, but a dead stretch of the block looks much the same all through.
const surroundings = 2.0

// Rows must stand out this many times more than the typical direction does,
const min_prominence = 2.0

// and explain this much of where the foliage is.
const min_contrast = 0.033

data Sample { point: Point, is_green: Bool }

// Rows this faint, as a fraction of the clearest ones, may still be the real ones.
const min_crosswise = 0.25

// Both are in degrees. Separate vines on a grid also line up at right angles to their rows.
pub data Directions { clearest: F64, crosswise: F64? }

// Returns none if the block shows no rows.
pub fn find_directions(
  view: View,
  outline: Outline,
  plant_spacing: F64,
  row_spacing: Meters? = none,
) -> Directions? {
  extent = outline.extent(view.scene, Axes(0.0))
  tiles = sample_tiles(view, extent, tile_side * plant_spacing)
  if tiles.is_empty() { return none }

  // A cover crop puts lines half a row spacing apart, and the strips have to be thinner than that.
  // No vineyard needs them four times thinner, which would be slow.
  closest = row_spacing.map(rows => (rows / 2.0).clamp(plant_spacing / 4.0, plant_spacing))
    else plant_spacing
  strip = max(closest / 4.0, view.scene.pixel_size)

  // Each tile counts by its size, since one that only clips a corner of the block is all noise.
  samples = F64(tiles.sum(tile => tile.size))
  around = surroundings * plant_spacing
  contrasts = parallel.filled_by(180, degrees => {
    tiles.sum(tile => F64(tile.size) * contrast(tile, F64(degrees), strip, around)) / samples
  })

  best = contrasts.find_max_by(it => it) else panic("there are 180 directions")
  typical = upper_median(contrasts) else panic("there are 180 directions")
  least = max(min_prominence * typical, min_contrast)
  if contrasts[best] < least { return none }

  square = (best + 90) % 180
  is_grid = contrasts[square] >= max(least, min_crosswise * contrasts[best])
  foliage = sample(view, extent, samples_per_block).filter(it => it.is_green)
  fine = max(closest / 8.0, view.scene.pixel_size)
  Directions {
    clearest: in_range(refine(foliage, extent, F64(best), fine)),
    crosswise: if is_grid { in_range(refine(foliage, extent, F64(square), fine)) } else { none },
  }
}

// A strip is a block that's under this many plant spacings wide, and is at least this many times as
// long as it's wide.
const max_strip_width = 5.0
const min_strip_ratio = 3.0

// This is what a canopy gives if it leaves a sixth of the strip's width bare.
const min_strip_contrast = 0.2

// Returns the direction of a block that's a strip, if its foliage runs along it. That needn't be
// the clearest direction, since the gaps in a lone row stand out from almost any angle.
pub fn along_the_strip(view: View, outline: Outline, plant_spacing: F64) -> F64? {
  rough = outline.lengthwise(view.scene)
  strip = outline.extent(view.scene, Axes(rough))
  width = strip.across.length()
  if width >= max_strip_width * plant_spacing { return none }
  if strip.along.length() < min_strip_ratio * width { return none }

  extent = outline.extent(view.scene, Axes(0.0))
  samples = sample(view, extent, samples_per_block)
  if not is_mixed(samples) { return none }

  fine = max(plant_spacing / 8.0, view.scene.pixel_size)
  foliage = samples.filter(it => it.is_green)

  // A few vines that are close together say less about the direction than the mask does.
  axes = Axes(rough)
  is_spread_out = foliage.any(it => {
    (axes.along(it.point) - axes.along(foliage[0].point)).abs() > strip.along.length() / 4.0
  })

  direction = if is_spread_out { refine(foliage, extent, rough, fine) } else { rough }

  // Contrast falls as vines are lost, and this makes up for that.
  soil_per_leaf = F64(samples.size - foliage.size) / F64(foliage.size)
  if contrast(samples, direction, fine, width) * soil_per_leaf < min_strip_contrast { return none }
  in_range(direction)
}

fn in_range(degrees: F64) -> F64 {
  (degrees - least_direction).floor_mod(180.0) + least_direction
}

// Narrows a rough direction down over the whole block, until a row's far end is within a fraction
// of a strip. It leaves the soil out, so that a dead part of the block can't pull it aside.
fn refine(foliage: [Sample], extent: Extent, rough: F64, strip: F64) -> F64 {
  if foliage.is_empty() { return rough }

  step = (strip / extent.along.length().hypot(extent.across.length())).to_degrees()
  near = sharpest_around(foliage, rough, step, round_up(3.0 / step), strip)
  sharpest_around(foliage, near, step / 4.0, 4, strip)
}

// Returns the direction near `middle` that crowds the foliage into the fewest strips.
fn sharpest_around(foliage: [Sample], middle: F64, step: F64, steps: Int, strip: F64) -> F64 {
  directions = List.filled_by(2 * steps + 1, index => middle + F64(index - steps) * step)
  crowding = parallel.map(directions, degrees => {
    strips_of(foliage, degrees, strip).sum(it => it.green * it.green)
  })

  directions[crowding.find_max_by(it => it) else panic("the middle is always tried")]
}

// Returns the share of the variance in greenness that's between each strip and those within
// `around` of it, less what chance would give. The samples must be mixed.
fn contrast(samples: [Sample], degrees: F64, strip: F64, around: F64) -> F64 {
  strips = strips_of(samples, degrees, strip).filter(it => it.all > 0.0)
  each_side = round_nearest(around / strip)
  var between = 0.0
  for index, it in strips {
    nearby = strips[max(index - each_side, 0)..min(index + each_side + 1, strips.size)]
    expected = it.all * nearby.sum(near => near.green) / nearby.sum(near => near.all)
    between += (it.green - expected).powi(2)
  }

  green = strips.sum(it => it.green)
  by_chance = green * (1.0 - green / F64(samples.size))

  // Long strips count for more, since a short one across a corner is often all canopy or all soil.
  (between / by_chance - 1.0) * F64(samples.size) / strips.sum(it => it.all * it.all)
}

data Strip { all: F64 = 0.0, green: F64 = 0.0 }

fn Strip.add(edit self, sample: Sample, weight: F64) {
  @all += weight
  @green += weight * F64(Int(sample.is_green))
}

// Each sample is shared by the two nearest strips, so the counts change smoothly with the
// direction.
fn strips_of(samples: [Sample], degrees: F64, strip: F64) -> List<Strip> {
  require not samples.is_empty()

  axes = Axes(degrees)
  var low = F64.infinity(), high = -F64.infinity()
  for it in samples {
    low = min(low, axes.across(it.point))
    high = max(high, axes.across(it.point))
  }

  var strips = List.filled(round_down((high - low) / strip) + 2, Strip {})
  for it in samples {
    position = (axes.across(it.point) - low) / strip
    index = round_down(position)
    strips[index].add(it, F64(index + 1) - position)
    strips[index + 1].add(it, position - F64(index))
  }

  strips
}

fn is_mixed(samples: [Sample]) -> Bool {
  samples.any(it => it.is_green) and samples.any(it => not it.is_green)
}

// Samples some squares that have both foliage and soil. Judging each on its own keeps a dead or
// unplanted part of the block from looking like one huge row.
fn sample_tiles(view: View, extent: Extent, side: F64) -> List<List<Sample>> {
  var squares = List<Extent>()
  for across in extent.across.split(side) {
    for along in extent.along.split(side) { squares.push(Extent { along, across }) }
  }

  var rng = random.new(1), tiles = List<List<Sample>>()
  rng.shuffle(edit squares)
  for square in squares {
    samples = sample(view, square, samples_per_tile)
    if is_mixed(samples) { tiles.push(samples) }
    if tiles.size == max_tiles { break }
  }

  tiles
}

// Looks at about `count` points of an upright rectangle. They're scattered, since a regular grid
// could fall in step with the rows, or with the strips.
fn sample(view: View, area: Extent, count: F64) -> List<Sample> {
  step = max((area.along.length() * area.across.length() / count).sqrt(), view.scene.pixel_size)
  columns = area.along.split(step)
  var rng = random.new(1), samples = List<Sample>()
  for ys in area.across.split(step) {
    for xs in columns {
      point = Point { x: xs.at(rng.float()), y: ys.at(rng.float()) }
      cover = view.cover_outside_patch(point)
      if cover != :unseen { samples.push(Sample { point, is_green: cover == :green }) }
    }
  }

  samples
}
