// The rules that compare two measurements. Nothing here runs.

part of measure

// Vines of different blocks, or at different places in one block, have no thermal pixel in common.
pub proof fn no_pixel_is_shared(
  a: Scene,
  b: Scene,
  grid: ThermalGrid,
  plan_a: Plan,
  plan_b: Plan,
  place_a: Place,
  place_b: Place,
) {
  require a.width == b.width, identical(a.pixel_size, b.pixel_size), a.block_ids == b.block_ids
  require a.block != b.block
    or (identical(a, b) and identical(plan_a, plan_b) and place_a != place_b)

  claim every cell in own_cells(a, grid, plan_a, place_a) {
    not own_cells(b, grid, plan_b, place_b).has(cell)
  }

  // A thermal pixel covers at least one color pixel, and that can't be both vines'.
  prove every cell: Cell {
    not (belongs_to(a, grid, plan_a, place_a, cell) and belongs_to(b, grid, plan_b, place_b, cell))
  }
}

// Where the thermal grid is aligned with the colors, a vine has just its own wholly leaf pixels.
pub proof fn aligned_cells_are_pixels(
  scene: Scene,
  grid: ThermalGrid,
  plan: Plan,
  place: Place,
  cell: Cell,
) {
  require grid.pixel_size == scene.pixel_size, grid.corner == Point { x: 0.0, y: 0.0 }

  claim belongs_to(scene, grid, plan, place, cell)
    == is_leaf_of(scene, plan, place, Pixel { x: cell.x, y: cell.y })
  claim grid.center(cell) == scene.center(Pixel { x: cell.x, y: cell.y })
}

// With a scale of 1 and an offset of 0, converting changes no reading, not even by rounding.
pub proof fn celsius_is_read_as_it_is(value: F32) {
  claim reading(value, ThermalUnits { scale: 1.0, offset: 0.0 }) == unconverted_reading(value)
}

spec fn unconverted_reading(degrees: F32) -> Hundredths? {
  if degrees == 0.0 { return none }
  Hundredths.of(try (F64(degrees) * 100.0).round().to_int())
}

// Says that two thermal grids have the same pixels and units, and agree wherever a pixel belongs
// to a vine.
pub spec fn have_the_same_leaves(scene: Scene, plan: Plan, a: Thermal, b: Thermal) -> Bool {
  identical(a.grid, b.grid) and identical(a.units, b.units) and every place: Place {
    every cell: Cell {
      if belongs_to(scene, a.grid, plan, place, cell) { mean_the_same(a.at(cell), b.at(cell)) }
    }
  }
}

// One mark for no data is as good as another.
pub spec fn mean_the_same(a: F32, b: F32) -> Bool {
  identical(a, b) or (marks_no_data(a) and marks_no_data(b))
}

// A place measures the same whatever the temperatures of pixels that cover soil, a mixed pixel,
// another block or parts of two vines. Nor do the colors and ids of other blocks matter, past the
// leaf margin.
pub proof fn measures_the_same(
  a: Scene,
  b: Scene,
  thermal_a: Thermal,
  thermal_b: Thermal,
  plan: Plan,
  place: Place,
  min_pixels: MinPixels,
) {
  require show_the_same_block(a, b), have_the_same_leaves(a, plan, thermal_a, thermal_b)

  claim if measure(a, thermal_a, plan, place, min_pixels) returns from_a {
    if measure(b, thermal_b, plan, place, min_pixels) returns from_b { from_a == from_b }
  }

  grid = thermal_a.grid
  cells_are_the_same(a, b, grid, plan, place)
  middles_are_the_same(a, b, plan, place)
  if own_cells(a, grid, plan, place) returns cells {
    prove every cell in cells { mean_the_same(thermal_a.at(cell), thermal_b.at(cell)) }
    prove readings_at(thermal_a, cells) == readings_at(thermal_b, cells)

    inner = cells.filter(cell => is_in_middle(plan, plan.center(place), grid.center(cell)))
    prove every cell in inner { mean_the_same(thermal_a.at(cell), thermal_b.at(cell)) }
    prove readings_at(thermal_a, inner) == readings_at(thermal_b, inner)
  }
}

proof fn cells_are_the_same(a: Scene, b: Scene, grid: ThermalGrid, plan: Plan, place: Place) {
  require show_the_same_block(a, b)

  claim if own_cells(a, grid, plan, place) returns from_a {
    if own_cells(b, grid, plan, place) returns from_b { from_a == from_b }
  }

  prove every pixel: Pixel {
    is_leaf_of(a, plan, place, pixel) == is_leaf_of(b, plan, place, pixel)
  } by {
    pixel_looks_the_same(a, b, pixel)
  }

  if own_cells(a, grid, plan, place) returns from_a {
    if own_cells(b, grid, plan, place) returns from_b {
      same_members_sorted(from_a, from_b, is_before)
    }
  }
}

proof fn middles_are_the_same(a: Scene, b: Scene, plan: Plan, place: Place) {
  require show_the_same_block(a, b)

  claim if survey_middle(a, plan, place) returns from_a {
    if survey_middle(b, plan, place) returns from_b { from_a == from_b }
  }

  prove every pixel: Pixel { a.cover(pixel) == b.cover(pixel) } by {
    pixel_looks_the_same(a, b, pixel)
  }

  if corners(a, plan, place, 0.5) returns box {
    prove corners(b, plan, place, 0.5) == box
    pixels = in_middle(a, plan, place, plan.center(place), pixels_between(box.0, box.1))
    prove pixels == in_middle(b, plan, place, plan.center(place), pixels_between(box.0, box.1))
    count_same(pixels, pixel => a.is_in_block(pixel), pixel => b.is_in_block(pixel))
    count_same(pixels, pixel => a.cover(pixel) != :unseen, pixel => b.cover(pixel) != :unseen)
    count_same(pixels, pixel => a.cover(pixel) == :green, pixel => b.cover(pixel) == :green)
  }
}
