// Where a thermal grid's pixels lie among the color pixels, and what units its values are in. Only
// the colors say what's leaf.

import ./geometry { Point }
import ./scene { Pixel, Scene }

// The shape of a thermal grid, and where it lies. Its axes are the color grids', but it may cover
// more or less ground than they do.
pub data ThermalGrid {
  width: u32,
  height: u32,
  // The side of a pixel on the ground, in meters. It can't be less than a color pixel's.
  pixel_size: F64,
  // The grid's top left corner, in meters from that of the color grids. It may be negative.
  corner: Point,
}

// A thermal value is read as `scale * value + offset` degrees Celsius. The defaults are for a grid
// that's in those already.
pub data ThermalUnits { scale: ThermalScale = 1.0, offset: ThermalOffset = 0.0 }

pub type ThermalScale = F64
  where it.is_finite() and it > 0.0, "the thermal scale must be finite and above zero"

pub type ThermalOffset = F64 where it.is_finite(), "the thermal offset must be finite"

// A thermal grid with its values, line by line from the top left.
pub data Thermal { grid: ThermalGrid, values: [F32], units: ThermalUnits = ThermalUnits {} }
  where values.size == Int(grid.width) * grid.height

// A thermal pixel, by its column and line. It may be past the grid's edges.
pub data Cell { x: Int, y: Int }

// Edges this close, in color pixels, are the same edge. Otherwise rounding would have a thermal
// pixel cover slivers of its neighbors.
const same_edge = 0.001

// A corner or a pixel size may be so large that a position fits no Int. One that's this far out is
// past the edge of every grid, so it needn't be told from one that's further.
const far = 1 << 40

// The grid whose pixels are the colors' own.
pub fn ThermalGrid.aligned(width: u32, height: u32, pixel_size: F64) -> ThermalGrid {
  ThermalGrid { width, height, pixel_size, corner: Point { x: 0.0, y: 0.0 } }
}

pub fn ThermalGrid.is_aligned_with(self, scene: Scene) -> Bool {
  @pixel_size == scene.pixel_size and @corner.x == 0.0 and @corner.y == 0.0
}

// Past the grid's edges its pixels go on, with no temperature.
pub fn Thermal.at(self, cell: Cell) -> F32 {
  claim never panics
  claim if 0 <= cell.x < @grid.width and 0 <= cell.y < @grid.height {
    identical(result, @values[cell.y * @grid.width + cell.x])
  } else {
    result.is_nan()
  }

  if not (0 <= cell.x < @grid.width and 0 <= cell.y < @grid.height) { return F32.nan() }
  @values[cell.y * @grid.width + cell.x]
}

// The color pixels that a thermal pixel overlaps, however little, are the box between these two.
pub fn ThermalGrid.footprint(self, scene: Scene, cell: Cell) -> (Pixel, Pixel) {
  claim never panics
  claim result.0.x <= result.1.x and result.0.y <= result.1.y

  // This only saves time, where there are as many thermal pixels as color ones.
  if @is_aligned_with(scene) {
    return (Pixel { x: cell.x, y: cell.y }, Pixel { x: cell.x, y: cell.y })
  }

  (left, right) = overlap(@corner.x, @pixel_size, scene.pixel_size, cell.x)
  (top, bottom) = overlap(@corner.y, @pixel_size, scene.pixel_size, cell.y)
  (Pixel { x: left, y: top }, Pixel { x: right, y: bottom })
}

// Returns the first and last color pixels that a thermal one overlaps along one axis.
fn overlap(corner: F64, size: F64, color_size: F64, index: Int) -> (Int, Int) {
  start = (corner + F64(index) * size) / color_size
  end = (corner + (F64(index) + 1.0) * size) / color_size
  first = (start + same_edge).floor().to_int_clamped(-far, far)
  (first, ((end - same_edge).ceil() - 1.0).to_int_clamped(first, far))
}

pub fn ThermalGrid.center(self, cell: Cell) -> Point {
  Point {
    x: @corner.x + (F64(cell.x) + 0.5) * @pixel_size,
    y: @corner.y + (F64(cell.y) + 0.5) * @pixel_size,
  }
}

// Returns the thermal pixel that a color pixel's center is in.
pub fn ThermalGrid.cell_over(self, scene: Scene, pixel: Pixel) -> Cell {
  point = scene.center(pixel)
  Cell {
    x: ((point.x - @corner.x) / @pixel_size).floor().to_int_clamped(-far, far),
    y: ((point.y - @corner.y) / @pixel_size).floor().to_int_clamped(-far, far),
  }
}
