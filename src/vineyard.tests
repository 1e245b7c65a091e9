// Paints a made-up vineyard as a camera would see it. It shares no geometry with the library.

import random
import ./geometry { Point }
import ./outline { Outline, outlines_of }
import ./scene { Scene }
import ./sketch { Sketch }

// Distances are in meters.
pub data Vineyard {
  direction: F64 = 0.0,
  rows: Int = 5,
  plants: Int = 10,
  row_spacing: F64 = 2.5,
  plant_spacing: F64 = 1.2,
  // A canopy is a rounded box. If it's longer than the spacing, the row is a hedge.
  canopy_length: F64 = 0.95,
  canopy_width: F64 = 0.9,
  // How far the mask reaches past the end plants' centers, and past the outer rows' lines.
  end_margin: F64 = 0.6,
  side_margin: F64 = 1.2,
  // The row and plant numbers of the vines that are gone.
  missing: List<(Int, Int)> = [],
  pixel_size: F64 = 0.1,
}

pub fn Vineyard.hedge(self) -> Vineyard {
  Vineyard { ..self, canopy_length: 1.25 * @plant_spacing }
}

pub fn Vineyard.without_rows(self, rows: [Int]) -> Vineyard {
  gone = rows.flat_map(row => List.filled_by(@plants, before => (row, before + 1)))
  Vineyard { ..self, missing: @missing + gone }
}

pub fn Vineyard.center_of(self, row: Int, plant: Int) -> Point {
  along = (F64(plant) - F64(@plants + 1) / 2.0) * @plant_spacing
  across = (F64(row) - F64(@rows + 1) / 2.0) * @row_spacing
  (sin, cos) = (@direction.to_radians().sin(), @direction.to_radians().cos())
  middle = F64(@side()) * @pixel_size / 2.0
  Point { x: middle + along * cos - across * sin, y: middle + along * sin + across * cos }
}

// Each vine has its own temperature, which shows whose leaves were measured.
pub fn leaf_temperature(row: Int, plant: Int) -> F64 {
  28.0 + F64((3 * row + 7 * plant) % 11) / 2.0
}

fn Vineyard.length(self) -> F64 { F64(@plants - 1) * @plant_spacing + 2.0 * @end_margin }

fn Vineyard.width(self) -> F64 { F64(@rows - 1) * @row_spacing + 2.0 * @side_margin }

fn Vineyard.side(self) -> Int { whole(@length().hypot(@width()) / @pixel_size) + 4 }

fn whole(number: F64) -> Int {
  number.round().to_int() else panic("a test's numbers are small")
}

// The block has id 1, and is in the middle of a square image.
pub fn Vineyard.paint(self) -> Sketch {
  side = @side()
  (sin, cos) = (@direction.to_radians().sin(), @direction.to_radians().cos())
  gone = Set.of(@missing)
  var rng = random.new(7)
  var sketch = Sketch {
    width: u32(side),
    height: u32(side),
    pixel_size: @pixel_size,
    red: [],
    near_infrared: [],
    thermal: [],
    block_ids: [],
  }

  for index in 0..side * side {
    x = (F64(index % side) + 0.5 - F64(side) / 2.0) * @pixel_size
    y = (F64(index / side) + 0.5 - F64(side) / 2.0) * @pixel_size
    (along, across) = (x * cos + y * sin, y * cos - x * sin)
    (leaf, temperature) = @foliage_at(along, across, gone)
    is_inside = along.abs() < @length() / 2.0 and across.abs() < @width() / 2.0
    sketch.red.push(F32(0.2 - 0.16 * leaf + 0.01 * (rng.float() - 0.5)))
    sketch.near_infrared.push(F32(0.26 + 0.24 * leaf + 0.04 * (rng.float() - 0.5)))
    sketch.thermal.push(F32(leaf * temperature + (1.0 - leaf) * 52.0))
    sketch.block_ids.push(if is_inside { 1 } else { 0 })
  }

  sketch
}

// Returns how much of a pixel is leaf, and the leaves' temperature.
fn Vineyard.foliage_at(self, along: F64, across: F64, gone: Set<(Int, Int)>) -> (F64, F64) {
  row_position = across / @row_spacing + F64(@rows + 1) / 2.0
  plant_position = along / @plant_spacing + F64(@plants + 1) / 2.0
  (row, nearest) = (whole(row_position), whole(plant_position))
  if not 1 <= row <= @rows { return (0.0, 0.0) }

  var most = (0.0, 0.0)
  for plant in [nearest, nearest - 1, nearest + 1] {
    if not 1 <= plant <= @plants or gone.has((row, plant)) { continue }

    rounding = min(@canopy_length, @canopy_width) / 3.0
    past_end = (plant_position - F64(plant)).abs() * @plant_spacing - @canopy_length / 2.0
    past_side = (row_position - F64(row)).abs() * @row_spacing - @canopy_width / 2.0
    outside = max(past_end + rounding, 0.0).hypot(max(past_side + rounding, 0.0)) - rounding
    leaf = (0.5 - outside / @pixel_size).clamp(0.0, 1.0)
    if leaf > most.0 { most = (leaf, leaf_temperature(row, plant)) }
  }

  most
}

pub fn outline_of(scene: Scene) -> Outline {
  outlines_of(scene.block_ids, scene.width, scene.height)[1]
}
