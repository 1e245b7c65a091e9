// Tells leaves from soil. It uses only red and near-infrared light, so no temperature can change
// which pixels are chosen.

import ./geometry { Meters, Point }

// (near-infrared - red) / (near-infrared + red), which is about 0.85 for leaves and 0.15 for soil.
pub type Ndvi = F32 where 0.0 < it <= 1.0

// What counts as foliage. The defaults suit calibrated reflectance.
pub data Thresholds {
  // A pixel with at least this NDVI has some foliage in it. Such pixels show where the vines are.
  green_ndvi: Ndvi = 0.4,
  // A pixel below this NDVI is soil, or is mixed with soil.
  leaf_ndvi: Ndvi = 0.7,
  // How many pixels of leaf must lie on every side of a pixel for it to be wholly leaf. Raise it if
  // the thermal grid is blurred, or may be out of line with the colors by more than a pixel.
  leaf_margin: u8 = 1,
} where green_ndvi <= leaf_ndvi, "green_ndvi can't be above leaf_ndvi"

// The pixels of one block. Those of other blocks are there too, but count as unseen.
pub data Scene {
  width: u32,
  height: u32,
  pixel_size: Meters,
  red: [F32],
  near_infrared: [F32],
  block_ids: [u16],
  block: u16,
  thresholds: Thresholds,
} where red.size == Int(width) * height, near_infrared.size == red.size, block_ids.size == red.size

pub data Pixel { x: Int, y: Int }

pub type Cover = unseen | bare | green

pub fn Scene.has(self, pixel: Pixel) -> Bool { 0 <= pixel.x < @width and 0 <= pixel.y < @height }

pub fn Scene.index(self, pixel: Pixel) -> Int {
  require @has(pixel)

  claim 0 <= result < @red.size

  pixel.y * @width + pixel.x
}

pub fn Scene.center(self, pixel: Pixel) -> Point {
  Point { x: (F64(pixel.x) + 0.5) * @pixel_size, y: (F64(pixel.y) + 0.5) * @pixel_size }
}

// The pixel may be outside the image, since ground that's out there has to count as unseen. It's
// kept within the image's own size of it, so that no layout can make a place endless to search.
pub fn Scene.pixel_at(self, point: Point) -> Pixel {
  Pixel {
    x: (point.x / @pixel_size).floor().to_int_clamped(-1 - Int(@width), 2 * Int(@width)),
    y: (point.y / @pixel_size).floor().to_int_clamped(-1 - Int(@height), 2 * Int(@height)),
  }
}

pub fn Scene.is_in_block(self, pixel: Pixel) -> Bool {
  claim result
    == (0 <= pixel.x < @width
      and 0 <= pixel.y < @height
      and @block_ids[pixel.y * @width + pixel.x] == @block)

  @has(pixel) and @block_ids[@index(pixel)] == @block
}

pub fn Scene.cover(self, pixel: Pixel) -> Cover {
  // Just the pixels of this block that have data are seen.
  claim (result != :unseen) == (@is_in_block(pixel) and @has_data(pixel.x, pixel.y))
  claim (result == :green)
    == (@is_in_block(pixel) and @has_ndvi_of(pixel.x, pixel.y, @thresholds.green_ndvi))

  if not @is_in_block(pixel) { return :unseen }
  ndvi = @ndvi(pixel) else return :unseen
  if ndvi >= @thresholds.green_ndvi { :green } else { :bare }
}

// A pixel at the canopy's edge can have a leaf's NDVI and still hold some hot soil. So its
// neighbors have to look like leaves too, whichever block they're in.
pub fn Scene.is_wholly_leaf(self, pixel: Pixel) -> Bool {
  claim result == @is_clear_of_soil(pixel)

  if not @looks_like_leaf(pixel) { return false }

  margin = Int(@thresholds.leaf_margin)
  for y in pixel.y - margin..pixel.y + margin + 1 {
    for x in pixel.x - margin..pixel.x + margin + 1 {
      if not @looks_like_leaf(Pixel { x, y }) { return false }
    }
  }

  true
}

pub spec fn Scene.is_clear_of_soil(self, pixel: Pixel) -> Bool {
  margin = Int(@thresholds.leaf_margin)
  every y in pixel.y - margin..pixel.y + margin + 1 {
    every x in pixel.x - margin..pixel.x + margin + 1 { @has_leaf_color(x, y) }
  }
}

spec fn Scene.has_leaf_color(self, x: Int, y: Int) -> Bool {
  @has_ndvi_of(x, y, @thresholds.leaf_ndvi)
}

spec fn Scene.has_ndvi_of(self, x: Int, y: Int, least: Ndvi) -> Bool {
  if not @has_data(x, y) { return false }

  (red, infrared) = (@red[y * @width + x], @near_infrared[y * @width + x])
  (infrared - red) / (infrared + red) >= least
}

spec fn Scene.has_data(self, x: Int, y: Int) -> Bool {
  if not (0 <= x < @width and 0 <= y < @height) { return false }

  (red, infrared) = (@red[y * @width + x], @near_infrared[y * @width + x])
  if [F32(0.0), 1.0, 255.0, 65535.0].any(mark => red == mark and infrared == mark) { return false }
  red >= 0.0 and infrared >= 0.0 and (infrared + red).is_finite()
}

fn Scene.looks_like_leaf(self, pixel: Pixel) -> Bool {
  claim result == @has_leaf_color(pixel.x, pixel.y)

  @ndvi(pixel) is some(ndvi) and ndvi >= @thresholds.leaf_ndvi
}

// Returns none where there's no data, which mosaics mark with NaN, a negative number, black or
// white.
fn Scene.ndvi(self, pixel: Pixel) -> F32? {
  if not @has(pixel) { return none }

  red = @red[@index(pixel)]
  near_infrared = @near_infrared[@index(pixel)]
  total = near_infrared + red
  if not (red >= 0.0 and near_infrared >= 0.0 and total > 0.0 and total.is_finite()) { return none }
  if red == near_infrared and (red == 1.0 or red == 255.0 or red == 65535.0) { return none }
  (near_infrared - red) / total
}

// Two scenes show the same block if it has the same pixels in both, with the same colors in them
// and within the leaf margin of them. Everything else may differ, and so may which mark is used
// where there's no data.
pub spec fn show_the_same_block(a: Scene, b: Scene) -> Bool {
  a.width == b.width
    and a.height == b.height
    and identical(a.pixel_size, b.pixel_size)
    and identical(a.thresholds, b.thresholds)
    and (every pixel: Pixel { a.is_in_block(pixel) == b.is_in_block(pixel) })
    and every pixel: Pixel {
      if a.is_in_block(pixel) { have_the_same_colors_around(a, b, pixel) }
    }
}

spec fn have_the_same_colors_around(a: Scene, b: Scene, pixel: Pixel) -> Bool {
  margin = Int(a.thresholds.leaf_margin)
  every y in pixel.y - margin..pixel.y + margin + 1 {
    every x in pixel.x - margin..pixel.x + margin + 1 { have_the_same_color(a, b, x, y) }
  }
}

spec fn have_the_same_color(a: Scene, b: Scene, x: Int, y: Int) -> Bool {
  if not a.has_data(x, y) and not b.has_data(x, y) { return true }

  at = y * a.width + x
  identical(a.red.get(at), b.red.get(at))
    and identical(a.near_infrared.get(at), b.near_infrared.get(at))
}

pub proof fn pixel_looks_the_same(a: Scene, b: Scene, pixel: Pixel) {
  require show_the_same_block(a, b)

  claim a.cover(pixel) == b.cover(pixel)
  claim if a.is_in_block(pixel) { a.is_clear_of_soil(pixel) == b.is_clear_of_soil(pixel) }

  if a.is_in_block(pixel) {
    prove have_the_same_color(a, b, pixel.x, pixel.y)
    margin = Int(a.thresholds.leaf_margin)
    prove every y in pixel.y - margin..pixel.y + margin + 1 {
      every x in pixel.x - margin..pixel.x + margin + 1 {
        a.has_leaf_color(x, y) == b.has_leaf_color(x, y)
      }
    } by {
      prove have_the_same_color(a, b, x, y)
    }
  }
}
