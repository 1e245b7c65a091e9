import random
import ./geometry { Axes }
import ./layout { Layout, Row }
import ./scene { Thresholds }
import ./sketch { Sketch }

// Measures a sketch that's five pixels high, as one row with a plant every eight pixels.
fn measure_row(sketch: Sketch, min_pixels: MinPixels = 3) -> List<(Finding, Int)> {
  row = Row { across: 2.5, first_plant: 4.0, plants: sketch.width / 8 }
  layout = Layout { direction: 0.0, plant_spacing: 8.0, reach: 2.5, rows: [row] }
  Plan(layout).places(sketch.scene()).map(place => {
    found = measure(sketch.scene(), sketch.temperatures(), Plan(layout), place, min_pixels)
    (found.finding, Int(found.clean_pixels))
  })
}

// Only the 1, the 4 and the 2 are wholly leaf.
fn one_vine() -> Sketch {
  Sketch([
    "..++++..",
    ".99999+.",
    ".91429+.",
    ".99999+.",
    "..++++..",
  ])
}

test "a vine's temperature is the median of its clean pixels" {
  expect measure_row(one_vine()) == [(:measured(3200), 3)]
}

test "of two middle readings, the lower is the median" {
  sketch = Sketch(["........", ".999999.", ".981529.", ".999999.", "........"])
  expect measure_row(sketch) == [(:measured(3200), 4)]
}

fn in_celsius(value: F32) -> Hundredths? { reading(value, ThermalUnits {}) }

test in_celsius {
  30.004  => 3000
  30.006  => 3001
  -273.15 => -27_315
  -273.16 => none
  1000.0  => 100_000
  1000.01 => none
  0.0     => none
  -0.0    => none
  0.001   => 0
  -0.01   => -1
}

fn in_units(value: F32, scale: F64, offset: F64) -> Hundredths? {
  reading(value, ThermalUnits { scale, offset })
}

test "the limits and the rounding apply after converting" {
  expect in_units(303.154, 1.0, -273.15) == 3000
  expect in_units(303.156, 1.0, -273.15) == 3001
  expect in_units(0.30004, 100.0, 0.0) == 3000
  expect in_units(0.30006, 100.0, 0.0) == 3001
  expect in_units(127_315.0, 0.01, -273.15) == 100_000
  expect in_units(127_316.0, 0.01, -273.15) is none
  expect in_units(-27_315.0, 0.01, 0.0) == -27_315
  expect in_units(-27_316.0, 0.01, 0.0) is none
}

test "0 is no temperature, before converting or after" {
  expect in_units(each(0.0, -0.0), 0.01, each(-273.15, 30.0)) is none
  expect in_units(1.5, 1.0, -1.5) is none
  expect in_units(1.501, 1.0, -1.5) == 0
}

test "units that overflow give no temperature" {
  huge = each(F64.max_value(), -F64.max_value())
  expect in_units(each(30.0, F32.max_value(), F32.min_value()), F64.max_value(), huge) is none
}

test "a vine that's one pixel short isn't measured" {
  expect measure_row(one_vine(), min_pixels: 4) == [(:too_few_pixels, 3)]
}

test "a pixel without a temperature isn't clean" {
  var sketch = one_vine()
  sketch.thermal[2 * 8 + 3] = each(F32.nan(), -9999.0, 65535.0, F32.infinity(), F32.min_value())
  expect measure_row(sketch) == [(:too_few_pixels, 2)]
}

test "neighbors that lean into a gap don't hide it" {
  sketch = Sketch(List.filled(5, "##########....##########"))
  expect measure_row(sketch).map(found => found.0) == [:measured(3000), :missing, :measured(3000)]
}

test "a weed in a gap isn't given the temperature of the neighbors' leaves" {
  sketch = Sketch(List.filled(5, "##########.+..##########"))
  expect measure_row(sketch)[1] == (:too_few_pixels, 0)
}

test "a small replant isn't missing" {
  sketch = Sketch(["........", "........", "...+....", "........", "........"])
  expect measure_row(sketch) == [(:too_few_pixels, 0)]
}

test "a place isn't called missing if its trunk or much of its middle wasn't seen" {
  (above, line) = each(("........", "....?..."), ("..????..", "..?..?.."), ("..____..", ".._.._.."))
  expect measure_row(Sketch(["........", above, line, "........", "........"])) == [(:unseen, 0)]
}

test "a place is missing if three quarters of its middle were seen, and not if less was" {
  (above, finding) = each(("..???...", Finding.missing), ("..????..", Finding.unseen))
  sketch = Sketch(["........", above, "........", "........", "........"])
  expect measure_row(sketch) == [(finding, 0)]
}

test "a place isn't called missing if much of its middle is past the image's edge" {
  sketch = Sketch(List.filled(20, ".".repeat(20)[..]))
  (x, y) = each((0.5, 10.0), (19.5, 10.0), (10.0, 0.5), (10.0, 19.5))
  row = Row { across: y, first_plant: x, plants: 1 }
  layout = Layout { direction: 0.0, plant_spacing: 24.0, reach: 12.0, rows: [row] }
  found =
    measure(sketch.scene(), sketch.temperatures(), Plan(layout), Place { row: 1, plant: 1 }, 3)
  expect found.finding == :unseen
}

test "another block's leaves don't count" {
  expect measure_row(Sketch(List.filled(5, "XXX55XXX"))) == [(:measured(3500), 6)]
}

test "the places share out the pixels just as a scan of the whole image does" (
  direction: u8,
  spacing: u8,
  reach: u8,
  shift: u8,
) {
  sketch = Sketch(List.filled(16, "###########.##XX"))
  scene = sketch.scene(Thresholds { leaf_margin: 0 })
  first_plant = F64(shift) / 32.0 - 24.0
  layout = Layout {
    direction: F64(direction),
    plant_spacing: 4.0 + F64(spacing) / 64.0,
    reach: 0.5 + F64(reach) / 64.0,
    rows: List.filled_by(9, i => Row {
      across: 5.0 * F64(i) + first_plant,
      first_plant,
      plants: 12,
    }),
  }

  plan = Plan(layout)
  var scanned = Map<Place, List<Cell>>()
  for index in 0..256 {
    pixel = Pixel { x: index % 16, y: index / 16 }
    if pixel.x is 11 | 14 | 15 { continue }
    if plan.place_at(scene.center(pixel)) is some(place) {
      scanned.get_or_insert(place, []).push(Cell { x: pixel.x, y: pixel.y })
    }
  }

  for row in 1..=9 {
    for plant in 1..=12 {
      place = Place { row, plant }
      expect own_cells(scene, sketch.temperatures().grid, plan, place)
        == (scanned.get(place) else [])
    }
  }
}

// Follows README.md for a layout's one place. It reads the sketch's marks, and searches no box.
fn plain_finding(lines: [Text], layout: Layout, center: Point, min_pixels: Int) -> (Finding, Int) {
  (sin, cos) = (layout.direction.to_radians().sin(), layout.direction.to_radians().cos())
  var middle = List<u8>(), leaves = List<u8>(), at_center = u8('_')
  for y in -16..32 {
    for x in -16..32 {
      mark = lines.get(y)?.bytes.get(x) else '_'
      (right, down) = (F64(x) + 0.5 - center.x, F64(y) + 0.5 - center.y)
      if right.abs() < 0.5 and down.abs() < 0.5 { at_center = mark }

      // The place ends where this is 1.
      out = max(
        (right * cos + down * sin).abs() / (layout.plant_spacing / 2.0),
        (down * cos - right * sin).abs() / layout.reach,
      )

      if out < 0.5 { middle.push(mark) }
      if out < 1.0 and mark.is_digit() { leaves.push(mark) }
    }
  }

  green = middle.count(mark => mark.is_digit() or mark is '+' | 'o')
  seen = middle.count(mark => mark is not '?' | 'X' | '_')
  if 20 * green < middle.size {
    is_in_view = at_center is not '?' | 'X' | '_' and 4 * seen >= 3 * middle.size
    return (if is_in_view { :missing } else { :unseen }, 0)
  }

  if not middle.any(mark => mark.is_digit()) { return (:too_few_pixels, 0) }

  no_temperature = middle.count(mark => mark == 'o')
  if no_temperature > middle.count(mark => mark.is_digit()) { return (:too_few_pixels, 0) }
  if middle.count(mark => mark == '?') > seen { return (:too_few_pixels, 0) }
  if leaves.size < min_pixels { return (:too_few_pixels, leaves.size) }

  lower_half = leaves.filter(mark => 2 * leaves.count(it => it < mark) < leaves.size)
  warmth = (lower_half.max() else panic("there are leaves")) - '0'
  (:measured(3000 + 100 * Int(warmth)), leaves.size)
}

test "any place in any image is measured as a plain scan would measure it" (seed: u16) {
  var rng = random.new(seed)
  for _ in 0..20 { compare_a_drawn_place(edit rng) }
}

fn compare_a_drawn_place(edit rng: random.Rng) {
  (green, hidden) = (rng.float().powi(4), rng.float().powi(3))
  no_data = ["?X_", "?", "X_"][rng.below(3)]
  foliage = ["+++13579", "+oooo13579"][rng.below(2)]
  lines = List.filled_by(16, _ => {
    var line = ""
    for _ in 0..16 {
      marks = if rng.chance(hidden) { no_data } else if rng.chance(green) { foliage } else { "." }
      line.push(marks[rng.below(marks.size)])
    }

    line
  })

  center = Point { x: 16.0 * rng.float(), y: 16.0 * rng.float() }
  layout = any_lone_place(center, edit rng)
  sketch = Sketch(lines.map(line => line[..]))
  scene = sketch.scene(Thresholds { leaf_margin: 0 })
  min_pixels = MinPixels(1 + rng.below(12))
  found =
    measure(scene, sketch.temperatures(), Plan(layout), Place { row: 1, plant: 1 }, min_pixels)
  expect (found.finding, Int(found.clean_pixels))
    == plain_finding(lines, layout, center, min_pixels)
}

// Follows README.md for a thermal grid with its own pixels, where the colors show a vine. It
// compares every thermal pixel near the image with every color pixel, and searches no box.
fn plain_readings(
  lines: [Text],
  thermal: Thermal,
  layout: Layout,
  center: Point,
  margin: Int,
) -> List<F32> {
  grid = thermal.grid
  var clean = List<F32>(), in_middle = 0, holes = 0
  for y in -8..24 {
    for x in -8..24 {
      left = grid.corner.x + F64(x) * grid.pixel_size
      top = grid.corner.y + F64(y) * grid.pixel_size
      (columns, rows) = (overlapped(left, grid.pixel_size), overlapped(top, grid.pixel_size))
      belongs = not columns.is_empty() and not rows.is_empty() and rows.all(j => {
        columns.all(i => {
          is_plainly_leaf(lines, i, j, margin)
            and how_far_out(layout, center, F64(i) + 0.5, F64(j) + 0.5) < 1.0
        })
      })

      if not belongs { continue }

      is_in_grid = 0 <= x < grid.width and 0 <= y < grid.height
      degrees = if is_in_grid { thermal.values[y * grid.width + x] } else { 0.0 }
      if degrees > 0.0 { clean.push(degrees) }

      half = grid.pixel_size / 2.0
      if how_far_out(layout, center, left + half, top + half) < 0.5 {
        in_middle += 1
        holes += Int(not (degrees > 0.0))
      }
    }
  }

  if in_middle == 0 or 2 * holes > in_middle { [] } else { clean.sorted_by(it => it) }
}

// Lists the color pixels that a stretch overlaps, out to one past each edge of the image.
fn overlapped(start: F64, length: F64) -> List<Int> {
  List
    .filled_by(18, index => index - 1)
    .filter(at => min(start + length, F64(at + 1)) - max(start, F64(at)) > 0.001)
}

fn is_plainly_leaf(lines: [Text], x: Int, y: Int, margin: Int) -> Bool {
  for j in y - margin..=y + margin {
    for i in x - margin..=x + margin {
      if (lines.get(j)?.bytes.get(i) else '?') is not '#' | 'X' { return false }
    }
  }

  lines[y][x] == '#'
}

// The place ends where this is 1, and its middle where it's a half.
fn how_far_out(layout: Layout, center: Point, x: F64, y: F64) -> F64 {
  (sin, cos) = (layout.direction.to_radians().sin(), layout.direction.to_radians().cos())
  (right, down) = (x - center.x, y - center.y)
  max(
    (right * cos + down * sin).abs() / (layout.plant_spacing / 2.0),
    (down * cos - right * sin).abs() / layout.reach,
  )
}

test "any thermal grid is measured as a plain scan would measure it" (seed: u16) {
  var rng = random.new(seed)
  for _ in 0..5 { compare_a_drawn_grid(edit rng) }
}

fn compare_a_drawn_grid(edit rng: random.Rng) {
  flaws = 0.15 * rng.float().powi(2)
  lines = List.filled_by(16, _ => {
    List
      .filled_by(16, _ => if rng.chance(flaws) { [".", "+", "?", "X"][rng.below(4)] } else { "#" })
      .join("")
  })

  center = Point { x: 3.0 + 10.0 * rng.float(), y: 3.0 + 10.0 * rng.float() }
  layout = any_lone_place(center, edit rng)

  // Half of the grids have edges that fall on the colors', or just either side of the same edge.
  is_snapped = rng.chance(0.5)
  [x, y] = List.filled_by(2, _ => {
    off = if is_snapped {
      [0.0, 0.0009, -0.0009, 0.0011, -0.0011][rng.below(5)]
    } else {
      rng.float()
    }

    F64(rng.below(12) - 6) + off
  }) else panic("there are two")

  grid = ThermalGrid {
    width: u32(rng.below(20)),
    height: u32(4 + rng.below(16)),
    pixel_size: 1.0 + if is_snapped { F64(rng.below(3)) } else { 3.0 * rng.float().powi(2) },
    corner: Point { x, y },
  }

  holes = rng.float().powi(2)
  degrees = List.filled_by(Int(grid.width) * grid.height, _ => {
    if rng.chance(holes) { [F32.nan(), 0.0][rng.below(2)] } else { F32(20 + rng.below(30)) }
  })

  (thermal, margin, min_pixels) =
    (Thermal { grid, values: degrees }, rng.below(2), 1 + rng.below(5))
  sketch = Sketch(lines.map(line => line[..]))
  scene = sketch.scene(Thresholds { leaf_margin: u8(margin) })
  found = measure(scene, thermal, Plan(layout), Place { row: 1, plant: 1 }, MinPixels(min_pixels))

  // Where the colors alone decide, the thermal grid changes nothing.
  plain_lines = lines.map(line => line.replace("#", "0").replace("+", "0"))
  by_colors = plain_finding(plain_lines, layout, center, 1)
  if by_colors.0 is not :measured(_) {
    expect (found.finding, Int(found.clean_pixels)) == by_colors
    return
  }

  clean = plain_readings(lines, thermal, layout, center, margin)
  expect found.clean_pixels == clean.size
  if clean.size < min_pixels {
    expect found.finding == :too_few_pixels
  } else {
    expect found.finding is :measured(it) and F32(it) == 100.0 * clean[(clean.size - 1) / 2]
  }
}

fn any_lone_place(center: Point, edit rng: random.Rng) -> Layout {
  direction = 360.0 * rng.float()
  axes = Axes(direction)
  Layout {
    direction,
    plant_spacing: 4.0 + 16.0 * rng.float(),
    reach: 2.0 + 8.0 * rng.float(),
    rows: [Row { across: axes.across(center), first_plant: axes.along(center), plants: 1 }],
  }
}
