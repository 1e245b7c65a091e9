// A thermal camera whose pixels aren't the colors'.

import /src/geometry { Point, round_down, round_up }
import /src/sketch { Sketch }
import /src/thermal { ThermalGrid }

pub fn grid_of(width: u32, height: u32, pixel_size: F64, x: F64, y: F64) -> ThermalGrid {
  ThermalGrid { width, height, pixel_size, corner: Point { x, y } }
}

// A grid from this corner that covers the whole sketch.
pub fn grid_over(sketch: Sketch, pixel_size: F64, x: F64, y: F64) -> ThermalGrid {
  width = round_up((F64(sketch.width) * sketch.pixel_size - x) / pixel_size)
  height = round_up((F64(sketch.height) * sketch.pixel_size - y) / pixel_size)
  grid_of(u32(width), u32(height), pixel_size, x, y)
}

// Replaces a sketch's temperatures with the mean of the ground under each pixel of a thermal grid.
// Past the sketch's edges is soil at 50 degrees.
pub fn seen_through(sketch: Sketch, grid: ThermalGrid) -> Sketch {
  side = grid.pixel_size / sketch.pixel_size
  thermal = List.filled_by(Int(grid.width) * grid.height, index => {
    left = grid.corner.x / sketch.pixel_size + F64(index % grid.width) * side
    top = grid.corner.y / sketch.pixel_size + F64(index / grid.width) * side
    var total = 0.0
    for y in round_down(top)..round_up(top + side) {
      for x in round_down(left)..round_up(left + side) {
        is_inside = 0 <= x < sketch.width and 0 <= y < sketch.height
        degrees = if is_inside { F64(sketch.thermal[y * sketch.width + x]) } else { 50.0 }
        total += degrees * (min(left + side, F64(x + 1)) - max(left, F64(x)))
          * (min(top + side, F64(y + 1)) - max(top, F64(y)))
      }
    }

    F32(total / (side * side))
  })

  Sketch { ..sketch, thermal }
}
