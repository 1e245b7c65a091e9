// Paints a made-up vineyard as a camera would see it. It shares no geometry with the library.

import random
import ./geometry { Point }
import ./outline { Outline, outlines_of }
import ./scene { Scene }
import ./sketch { Sketch }

// Distances are in meters.
pub data Vineyard {
  direction: F64 = 0.0,
  rows: Int = 5,
  plants: Int = 10,
  row_spacing: F64 = 2.5,
  plant_spacing: F64 = 1.2,
  // A canopy is a rounded box. If it's longer than the spacing, the row is a hedge.
  canopy_length: F64 = 0.95,
  canopy_width: F64 = 0.9,
  // How far the mask reaches past the end plants' centers, and past the outer rows' lines.
  end_margin: F64 = 0.6,
  side_margin: F64 = 1.2,
  // The row and plant numbers of the vines that are gone.
  missing: List<(Int, Int)> = [],
  strips: List<WeedStrip> = [],
  breaks: List<Break> = [],
  narrowings: List<Narrowing> = [],
  patch: Patch? = none,
  pixel_size: F64 = 0.1,
  // Each canopy is larger or smaller by up to this fraction.
  size_variation: F64 = 0.0,
  // The vines of the rows after this one are stunted, to this fraction of their size.
  last_vigorous_row: Int = 0,
  stunting: F64 = 1.0,
  // The standard deviation of a trunk from its mark, both along its row and across it.
  trunk_scatter: F64 = 0.0,
  seed: u16 = 0,
}

// A green strip down the middle of the alley that follows a row. Row 0's is before the first.
pub data WeedStrip { after_row: Int, width: F64 }

// Bare soil across a row's whole width. It starts this far along from the mark of plant 1.
pub data Break { row: Int, start: F64, length: F64 }

// A row narrows evenly to this width between two distances from the mark of plant 1, and stays so
// beyond the second. That may be the lesser.
pub data Narrowing { row: Int, from: F64, to: F64, width: F64 }

// An oval of weeds, which hides whatever is under it. Its center is this far along the rows and
// across them from the mark of row 1's plant 1.
pub data Patch { along: F64, across: F64, length: F64, width: F64 }

pub fn Vineyard.hedge(self) -> Vineyard {
  Vineyard { ..self, canopy_length: 1.25 * @plant_spacing }
}

pub fn Vineyard.without(self, vine: (Int, Int)) -> Vineyard {
  Vineyard { ..self, missing: @missing + [vine] }
}

pub fn Vineyard.uneven(self, seed: u16) -> Vineyard {
  Vineyard { ..self, size_variation: 0.1, trunk_scatter: 0.05, seed }
}

// Takes away vines at random.
pub fn Vineyard.without_any(self, count: Size) -> Vineyard {
  var places = List.filled_by(@rows * @plants, index => (index / @plants + 1, index % @plants + 1))
  var rng = random.new(Int(@seed) + 1)
  rng.shuffle(edit places)
  Vineyard { ..self, missing: @missing + places[..count] }
}

pub fn Vineyard.without_rows(self, rows: [Int]) -> Vineyard {
  gone = rows.flat_map(row => List.filled_by(@plants, before => (row, before + 1)))
  Vineyard { ..self, missing: @missing + gone }
}

// Sows a strip in every alley.
pub fn Vineyard.with_cover_crop(self, width: F64) -> Vineyard {
  Vineyard {
    ..self,
    strips: List.filled_by(@rows - 1, index => WeedStrip { after_row: index + 1, width }),
  }
}

// Takes the same stretch of vines out of every row.
pub fn Vineyard.without_plants(self, first: Int, count: Int) -> Vineyard {
  gone = List.filled_by(@rows * count, index => (index / count + 1, first + index % count))
  Vineyard { ..self, missing: @missing + gone }
}

// Draws uneven hedges or separate vines, 0.9 to 2.4 m apart, in any direction. The mask is about
// half a spacing outside the end trunks.
pub fn any_vineyard(seed: u16, rows: Int, plants: Int) -> Vineyard {
  var rng = random.new(Int(seed) + 2)
  spacing = 0.9 + 1.5 * rng.float()
  Vineyard {
    direction: -50.0 + 175.0 * rng.float(),
    rows,
    plants,
    plant_spacing: spacing,
    row_spacing: max(2.0, 1.3 * spacing) + 1.2 * rng.float(),
    canopy_length: spacing * (0.2 * rng.float() + if rng.chance(0.6) { 1.1 } else { 0.7 }),
    canopy_width: 0.9 + 0.2 * rng.float(),
    end_margin: spacing * (0.4 + 0.2 * rng.float()),
    side_margin: 1.0,
    pixel_size: 0.08 + 0.02 * rng.float(),
  }.uneven(seed)
}

pub fn Vineyard.center_of(self, row: Int, plant: Int) -> Point {
  along = (F64(plant) - F64(@plants + 1) / 2.0) * @plant_spacing
  across = (F64(row) - F64(@rows + 1) / 2.0) * @row_spacing
  (sin, cos) = (@direction.to_radians().sin(), @direction.to_radians().cos())
  (width, height) = @image_size()
  Point {
    x: F64(width) * @pixel_size / 2.0 + along * cos - across * sin,
    y: F64(height) * @pixel_size / 2.0 + along * sin + across * cos,
  }
}

// Returns how near a gap's mark the green pixels of the vines on either side come, along the row.
pub fn Vineyard.room_at(self, row: Int, plant: Int) -> F64 {
  growths = @growths()
  var room = @plant_spacing
  for side in [-1, 1] {
    if not 1 <= plant + side <= @plants { continue }
    growth = growths[(row - 1) * @plants + plant + side - 1] else continue
    trunk = @plant_spacing + F64(side) * growth.along

    // A pixel is green from three tenths leaf, which is a fifth of a pixel outside the canopy.
    room = min(room, trunk - growth.scale * @canopy_length / 2.0 - @pixel_size / 5.0)
  }

  room
}

// Says whether a break is within a quarter of a spacing of a vine's mark.
pub fn Vineyard.has_break_at(self, row: Int, plant: Int) -> Bool {
  mark = F64(plant - 1) * @plant_spacing
  @breaks.any(it => {
    it.row == row
      and (it.start + it.length / 2.0 - mark).abs() < it.length / 2.0 + @plant_spacing / 4.0
  })
}

// Says whether the patch grows into a place, as NOTES.md lays one out.
pub fn Vineyard.has_patch_at(self, row: Int, plant: Int) -> Bool {
  (along, across) = (F64(plant - 1) * @plant_spacing, F64(row - 1) * @row_spacing)
  @patch_reaches(along, across, @plant_spacing, 2.0 / 3.0 * @row_spacing)
}

// Says whether the patch overlaps a box, whose center is measured as its own is.
fn Vineyard.patch_reaches(self, along: F64, across: F64, length: F64, width: F64) -> Bool {
  patch = @patch else return false
  past_end = max(2.0 * (along - patch.along).abs() - length, 0.0)
  past_side = max(2.0 * (across - patch.across).abs() - width, 0.0)
  (past_end / patch.length).hypot(past_side / patch.width) < 1.0
}

// README.md's limit on dead rows when no row spacing is given: two neighbors are alive, and no
// longer step from one living row to the next divides three quarters of those steps.
pub fn shows_its_spacing(rows: Int, dead: [Int]) -> Bool {
  living = List.filled_by(rows, index => index + 1).filter(row => not dead.has(row))
  if living.is_empty() { return false }

  steps = List.filled_by(living.size - 1, index => living[index + 1] - living[index])
  steps.has(1)
    and steps.all(step => step == 1 or 4 * steps.count(it => it % step == 0) < 3 * steps.size)
}

// Each vine has its own temperature, which shows whose leaves were measured.
pub fn leaf_temperature(row: Int, plant: Int) -> F64 {
  28.0 + F64((3 * row + 7 * plant) % 11) / 2.0
}

fn Vineyard.length(self) -> F64 { F64(@plants - 1) * @plant_spacing + 2.0 * @end_margin }

fn Vineyard.width(self) -> F64 { F64(@rows - 1) * @row_spacing + 2.0 * @side_margin }

fn Vineyard.image_size(self) -> (Int, Int) {
  (sin, cos) = (@direction.to_radians().sin().abs(), @direction.to_radians().cos().abs())
  (
    whole((@length() * cos + @width() * sin) / @pixel_size) + 8,
    whole((@length() * sin + @width() * cos) / @pixel_size) + 8,
  )
}

fn whole(number: F64) -> Int {
  number.round().to_int() else panic("a test's numbers are small")
}

// How one vine differs from the others: its size as a multiple, and how far it's off its mark.
data Growth { scale: F64, along: F64, across: F64 }

// Lists the vines row by row, with none for a gap. Losing one doesn't change the others.
fn Vineyard.growths(self) -> List<Growth?> {
  var rng = random.new(@seed)
  var growths = List.filled_by(@rows * @plants, index => {
    vigor = if index / @plants < @last_vigorous_row { 1.0 } else { @stunting }
    some(Growth {
      scale: vigor * (1.0 + @size_variation * (2.0 * rng.float() - 1.0)),
      along: @trunk_scatter * rng.normal(),
      across: @trunk_scatter * rng.normal(),
    })
  })

  for (row, plant) in @missing { growths[(row - 1) * @plants + plant - 1] = none }
  growths
}

// The block has id 1, and is in the middle of the image.
pub fn Vineyard.paint(self) -> Sketch {
  (width, height) = @image_size()
  (sin, cos) = (@direction.to_radians().sin(), @direction.to_radians().cos())
  growths = @growths()
  var rng = random.new(7)
  var sketch = Sketch {
    width: u32(width),
    height: u32(height),
    pixel_size: @pixel_size,
    red: [],
    near_infrared: [],
    thermal: [],
    block_ids: [],
  }

  for index in 0..width * height {
    x = (F64(index % width) + 0.5 - F64(width) / 2.0) * @pixel_size
    y = (F64(index / width) + 0.5 - F64(height) / 2.0) * @pixel_size
    (along, across) = (x * cos + y * sin, y * cos - x * sin)
    (leaf, temperature) = @foliage_at(along, across, growths)
    is_inside = along.abs() < @length() / 2.0 and across.abs() < @width() / 2.0
    sketch.red.push(F32(0.2 - 0.16 * leaf + 0.01 * (rng.float() - 0.5)))
    sketch.near_infrared.push(F32(0.26 + 0.24 * leaf + 0.04 * (rng.float() - 0.5)))
    sketch.thermal.push(F32(leaf * temperature + (1.0 - leaf) * 52.0))
    sketch.block_ids.push(if is_inside { 1 } else { 0 })
  }

  sketch
}

// Returns how much of a pixel is leaf, and the leaves' temperature.
fn Vineyard.foliage_at(self, along: F64, across: F64, growths: [Growth?]) -> (F64, F64) {
  row_position = across / @row_spacing + F64(@rows + 1) / 2.0
  plant_position = along / @plant_spacing + F64(@plants + 1) / 2.0
  (row, nearest) = (whole(row_position), whole(plant_position))
  at = (plant_position - 1.0) * @plant_spacing
  if @patch_reaches(at, (row_position - 1.0) * @row_spacing, 0.0, 0.0) {
    return (1.0, weed_temperature)
  }

  var most = (@strips_at(row_position), weed_temperature)
  if not 1 <= row <= @rows { return most }

  if @breaks.any(it => it.row == row and it.start <= at < it.start + it.length) { return most }

  for plant in [nearest, nearest - 1, nearest + 1] {
    if not 1 <= plant <= @plants { continue }
    growth = growths[(row - 1) * @plants + plant - 1] else continue

    length = growth.scale * @canopy_length
    width = @narrowed(row, at, growth.scale * @canopy_width)
    rounding = min(length, width) / 3.0
    past_end = ((plant_position - F64(plant)) * @plant_spacing - growth.along).abs() - length / 2.0
    past_side = ((row_position - F64(row)) * @row_spacing - growth.across).abs() - width / 2.0
    outside = max(past_end + rounding, 0.0).hypot(max(past_side + rounding, 0.0)) - rounding
    leaf = (0.5 - outside / @pixel_size).clamp(0.0, 1.0)
    if leaf > most.0 { most = (leaf, leaf_temperature(row, plant)) }
  }

  most
}

fn Vineyard.narrowed(self, row: Int, at: F64, width: F64) -> F64 {
  narrowing = @narrowings.first_where(it => it.row == row) else return width
  progress = ((at - narrowing.from) / (narrowing.to - narrowing.from)).clamp(0.0, 1.0)
  width + progress * (narrowing.width - width)
}

const weed_temperature = 36.0

// Returns how much of a pixel the strips cover.
fn Vineyard.strips_at(self, row_position: F64) -> F64 {
  @strips.sum(strip => {
    outside = (row_position - F64(strip.after_row) - 0.5).abs() * @row_spacing - strip.width / 2.0
    (0.5 - outside / @pixel_size).clamp(0.0, 1.0)
  })
}

pub fn outline_of(scene: Scene) -> Outline {
  outlines_of(scene.block_ids, scene.width, scene.height)[1]
}
