import random
import ./geometry { Axes }
import ./layout { Layout, Row }
import ./scene { Thresholds }
import ./sketch { Sketch }

// Measures a sketch that's five pixels high, as one row with a plant every eight pixels.
fn measure_row(sketch: Sketch, min_pixels: MinPixels = 3) -> List<(Finding, Int)> {
  row = Row { across: 2.5, first_plant: 4.0, plants: sketch.width / 8 }
  layout = Layout { direction: 0.0, plant_spacing: 8.0, reach: 2.5, rows: [row] }
  Plan(layout).places(sketch.scene()).map(place => {
    found = measure(sketch.scene(), sketch.thermal, Plan(layout), place, min_pixels)
    (found.finding, Int(found.clean_pixels))
  })
}

// Only the 1, the 4 and the 2 are wholly leaf.
fn one_vine() -> Sketch {
  Sketch([
    "..++++..",
    ".99999+.",
    ".91429+.",
    ".99999+.",
    "..++++..",
  ])
}

test "a vine's temperature is the median of its clean pixels" {
  expect measure_row(one_vine()) == [(:measured(3200), 3)]
}

test "of two middle readings, the lower is the median" {
  sketch = Sketch(["........", ".999999.", ".981529.", ".999999.", "........"])
  expect measure_row(sketch) == [(:measured(3200), 4)]
}

test reading {
  30.004  => 3000
  30.006  => 3001
  -273.15 => -27_315
  -273.16 => none
  1000.0  => 100_000
  1000.01 => none
  0.0     => none
  -0.0    => none
  0.001   => 0
  -0.01   => -1
}

test "a vine that's one pixel short isn't measured" {
  expect measure_row(one_vine(), min_pixels: 4) == [(:too_few_pixels, 3)]
}

test "a pixel without a temperature isn't clean" {
  var sketch = one_vine()
  sketch.thermal[2 * 8 + 3] = each(F32.nan(), -9999.0, 65535.0, F32.infinity(), F32.min_value())
  expect measure_row(sketch) == [(:too_few_pixels, 2)]
}

test "neighbors that lean into a gap don't hide it" {
  sketch = Sketch(List.filled(5, "##########....##########"))
  expect measure_row(sketch).map(found => found.0) == [:measured(3000), :missing, :measured(3000)]
}

test "a weed in a gap isn't given the temperature of the neighbors' leaves" {
  sketch = Sketch(List.filled(5, "##########.+..##########"))
  expect measure_row(sketch)[1] == (:too_few_pixels, 0)
}

test "a small replant isn't missing" {
  sketch = Sketch(["........", "........", "...+....", "........", "........"])
  expect measure_row(sketch) == [(:too_few_pixels, 0)]
}

test "a place isn't called missing if its trunk or much of its middle wasn't seen" {
  (above, line) = each(("........", "....?..."), ("..????..", "..?..?.."), ("..____..", ".._.._.."))
  expect measure_row(Sketch(["........", above, line, "........", "........"])) == [(:unseen, 0)]
}

test "a place is missing if three quarters of its middle were seen, and not if less was" {
  (above, finding) = each(("..???...", Finding.missing), ("..????..", Finding.unseen))
  sketch = Sketch(["........", above, "........", "........", "........"])
  expect measure_row(sketch) == [(finding, 0)]
}

test "a place isn't called missing if much of its middle is past the image's edge" {
  sketch = Sketch(List.filled(20, ".".repeat(20)[..]))
  (x, y) = each((0.5, 10.0), (19.5, 10.0), (10.0, 0.5), (10.0, 19.5))
  row = Row { across: y, first_plant: x, plants: 1 }
  layout = Layout { direction: 0.0, plant_spacing: 24.0, reach: 12.0, rows: [row] }
  found = measure(sketch.scene(), sketch.thermal, Plan(layout), Place { row: 1, plant: 1 }, 3)
  expect found.finding == :unseen
}

test "another block's leaves don't count" {
  expect measure_row(Sketch(List.filled(5, "XXX55XXX"))) == [(:measured(3500), 6)]
}

test "the places share out the pixels just as a scan of the whole image does" (
  direction: u8,
  spacing: u8,
  reach: u8,
  shift: u8,
) {
  sketch = Sketch(List.filled(16, "###########.##XX"))
  scene = sketch.scene(Thresholds { leaf_margin: 0 })
  first_plant = F64(shift) / 32.0 - 24.0
  layout = Layout {
    direction: F64(direction),
    plant_spacing: 4.0 + F64(spacing) / 64.0,
    reach: 0.5 + F64(reach) / 64.0,
    rows: List.filled_by(9, i => Row {
      across: 5.0 * F64(i) + first_plant,
      first_plant,
      plants: 12,
    }),
  }

  plan = Plan(layout)
  var scanned = Map<Place, List<Pixel>>()
  for index in 0..256 {
    pixel = Pixel { x: index % 16, y: index / 16 }
    if pixel.x is 11 | 14 | 15 { continue }
    if plan.place_at(scene.center(pixel)) is some(place) {
      scanned.get_or_insert(place, []).push(pixel)
    }
  }

  for row in 1..=9 {
    for plant in 1..=12 {
      place = Place { row, plant }
      expect leaf_pixels(scene, plan, place) == (scanned.get(place) else [])
    }
  }
}

// Follows NOTES.md for the one place of a layout. It reads the sketch's marks, and searches no box.
fn plain_finding(lines: [Text], layout: Layout, center: Point, min_pixels: Int) -> (Finding, Int) {
  (sin, cos) = (layout.direction.to_radians().sin(), layout.direction.to_radians().cos())
  var middle = List<u8>(), leaves = List<u8>(), at_center = u8('_')
  for y in -16..32 {
    for x in -16..32 {
      mark = lines.get(y)?.bytes.get(x) else '_'
      (right, down) = (F64(x) + 0.5 - center.x, F64(y) + 0.5 - center.y)
      if right.abs() < 0.5 and down.abs() < 0.5 { at_center = mark }

      // The place ends where this is 1.
      out = max(
        (right * cos + down * sin).abs() / (layout.plant_spacing / 2.0),
        (down * cos - right * sin).abs() / layout.reach,
      )

      if out < 0.5 { middle.push(mark) }
      if out < 1.0 and mark.is_digit() { leaves.push(mark) }
    }
  }

  green = middle.count(mark => mark.is_digit() or mark is '+' | 'o')
  seen = middle.count(mark => mark is not '?' | 'X' | '_')
  if 20 * green < middle.size {
    is_in_view = at_center is not '?' | 'X' | '_' and 4 * seen >= 3 * middle.size
    return (if is_in_view { :missing } else { :unseen }, 0)
  }

  if not middle.any(mark => mark.is_digit()) { return (:too_few_pixels, 0) }

  no_temperature = middle.count(mark => mark == 'o')
  if no_temperature > middle.count(mark => mark.is_digit()) { return (:too_few_pixels, 0) }
  if middle.count(mark => mark == '?') > seen { return (:too_few_pixels, 0) }
  if leaves.size < min_pixels { return (:too_few_pixels, leaves.size) }

  lower_half = leaves.filter(mark => 2 * leaves.count(it => it < mark) < leaves.size)
  warmth = (lower_half.max() else panic("there are leaves")) - '0'
  (:measured(3000 + 100 * Int(warmth)), leaves.size)
}

test "any place in any image is measured as a plain scan would measure it" (seed: u16) {
  var rng = random.new(seed)
  for _ in 0..20 { compare_a_drawn_place(edit rng) }
}

fn compare_a_drawn_place(edit rng: random.Rng) {
  (green, hidden) = (rng.float().powi(4), rng.float().powi(3))
  no_data = ["?X_", "?", "X_"][rng.below(3)]
  foliage = ["+++13579", "+oooo13579"][rng.below(2)]
  lines = List.filled_by(16, _ => {
    var line = ""
    for _ in 0..16 {
      marks = if rng.chance(hidden) { no_data } else if rng.chance(green) { foliage } else { "." }
      line.push(marks[rng.below(marks.size)])
    }

    line
  })

  (direction, center) =
    (360.0 * rng.float(), Point { x: 16.0 * rng.float(), y: 16.0 * rng.float() })

  axes = Axes(direction)
  layout = Layout {
    direction,
    plant_spacing: 4.0 + 16.0 * rng.float(),
    reach: 2.0 + 8.0 * rng.float(),
    rows: [Row { across: axes.across(center), first_plant: axes.along(center), plants: 1 }],
  }

  sketch = Sketch(lines.map(line => line[..]))
  scene = sketch.scene(Thresholds { leaf_margin: 0 })
  min_pixels = MinPixels(1 + rng.below(12))
  found = measure(scene, sketch.thermal, Plan(layout), Place { row: 1, plant: 1 }, min_pixels)
  expect (found.finding, Int(found.clean_pixels))
    == plain_finding(lines, layout, center, min_pixels)
}
