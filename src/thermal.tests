import ./sketch { Sketch }

fn five_centimeters() -> Sketch { Sketch { ..Sketch(["#"]), pixel_size: 0.05 } }

fn grid_at(pixel_size: F64, x: F64, y: F64) -> ThermalGrid {
  ThermalGrid { width: 10, height: 10, pixel_size, corner: Point { x, y } }
}

// The first and last color pixels under a thermal one, if they're 5 cm.
fn columns_under(pixel_size: F64, corner: F64, x: Int) -> (Int, Int) {
  (first, last) =
    grid_at(pixel_size, corner, 0.0).footprint(five_centimeters().scene(), Cell { x, y: 0 })

  (first.x, last.x)
}

test "a thermal pixel covers each color pixel that it overlaps, even past the grid's edges" {
  expect columns_under(0.2, 0.0, 3) == (12, 15)
  expect columns_under(0.17, -0.03, 0) == (-1, 2)
  expect columns_under(0.17, -0.03, 1) == (2, 6)
  expect columns_under(0.05, 0.01, 7) == (7, 8)
  expect columns_under(0.2, 100.0, -500) == (0, 3)
}

test "edges within a thousandth of a color pixel are the same edge" {
  expect columns_under(0.2, each(-0.000049, 0.000049), 3) == (12, 15)
  expect columns_under(0.2, -0.000051, 3) == (11, 15)
  expect columns_under(0.2, 0.000051, 3) == (12, 16)
}

test "rounding adds no sliver to a pixel that's a multiple of the colors'" (index: u32) {
  (size, multiple) = each((0.05, 1), (0.15, 3), (0.35, 7))
  first = multiple * Int(index) - 2
  expect columns_under(size, -0.1, index) == (first, first + multiple - 1)
}

test "each axis has its own corner" {
  (grid, sketch) = (grid_at(0.25, -0.5, 1.0), five_centimeters())
  cell = Cell { x: 3, y: 1 }
  expect grid.footprint(sketch.scene(), cell) == (Pixel { x: 5, y: 25 }, Pixel { x: 9, y: 29 })
  expect grid.center(cell) == Point { x: 0.375, y: 1.375 }
  expect grid.cell_over(sketch.scene(), Pixel { x: each(5, 9), y: each(25, 29) }) == cell
}
