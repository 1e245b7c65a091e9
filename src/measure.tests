import ./layout { Layout, Row }
import ./scene { Thresholds }
import ./sketch { Sketch }

// Measures a sketch that's five pixels high, as one row with a plant every eight pixels.
fn measure_row(sketch: Sketch, min_pixels: MinPixels = 3) -> List<(Finding, Int)> {
  row = Row { across: 2.5, first_plant: 4.0, plants: sketch.width / 8 }
  layout = Layout { direction: 0.0, plant_spacing: 8.0, reach: 2.5, rows: [row] }
  Plan(layout).places(sketch.scene()).map(place => {
    found = measure(sketch.scene(), sketch.thermal, Plan(layout), place, min_pixels)
    (found.finding, Int(found.clean_pixels))
  })
}

// Only the 1, the 4 and the 2 are wholly leaf.
fn one_vine() -> Sketch {
  Sketch([
    "..++++..",
    ".99999+.",
    ".91429+.",
    ".99999+.",
    "..++++..",
  ])
}

test "a vine's temperature is the median of its clean pixels" {
  expect measure_row(one_vine()) == [(:measured(3200), 3)]
}

test "of two middle readings, the lower is the median" {
  sketch = Sketch(["........", ".999999.", ".981529.", ".999999.", "........"])
  expect measure_row(sketch) == [(:measured(3200), 4)]
}

test reading {
  30.004  => 3000
  30.006  => 3001
  -273.15 => -27_315
  -273.16 => none
  1000.0  => 100_000
  1000.01 => none
}

test "a vine that's one pixel short isn't measured" {
  expect measure_row(one_vine(), min_pixels: 4) == [(:too_few_pixels, 3)]
}

test "a pixel without a temperature isn't clean" {
  var sketch = one_vine()
  sketch.thermal[2 * 8 + 3] = each(F32.nan(), -9999.0, 65535.0, F32.infinity(), F32.min_value())
  expect measure_row(sketch) == [(:too_few_pixels, 2)]
}

test "neighbors that lean into a gap don't hide it" {
  sketch = Sketch(List.filled(5, "##########....##########"))
  expect measure_row(sketch).map(found => found.0) == [:measured(3000), :missing, :measured(3000)]
}

test "a weed in a gap isn't given the temperature of the neighbors' leaves" {
  sketch = Sketch(List.filled(5, "##########.+..##########"))
  expect measure_row(sketch)[1] == (:too_few_pixels, 0)
}

test "a small replant isn't missing" {
  sketch = Sketch(["........", "........", "...+....", "........", "........"])
  expect measure_row(sketch) == [(:too_few_pixels, 0)]
}

test "a place isn't called missing if its trunk or much of its middle wasn't seen" {
  (above, line) = each(("........", "....?..."), ("..????..", "..?..?.."), ("..____..", ".._.._.."))
  expect measure_row(Sketch(["........", above, line, "........", "........"])) == [(:unseen, 0)]
}

test "a place is missing if three quarters of its middle were seen, and not if less was" {
  (above, finding) = each(("..???...", Finding.missing), ("..????..", Finding.unseen))
  sketch = Sketch(["........", above, "........", "........", "........"])
  expect measure_row(sketch) == [(finding, 0)]
}

test "another block's leaves don't count" {
  expect measure_row(Sketch(List.filled(5, "XXX55XXX"))) == [(:measured(3500), 6)]
}

test "the places share out the pixels just as a scan of the whole image does" (
  direction: u8,
  spacing: u8,
  reach: u8,
  shift: u8,
) {
  sketch = Sketch(List.filled(16, "###########.##XX"))
  scene = sketch.scene(Thresholds { leaf_margin: 0 })
  first_plant = F64(shift) / 32.0 - 24.0
  layout = Layout {
    direction: F64(direction),
    plant_spacing: 4.0 + F64(spacing) / 64.0,
    reach: 0.5 + F64(reach) / 64.0,
    rows: List.filled_by(9, i => Row {
      across: 5.0 * F64(i) + first_plant,
      first_plant,
      plants: 12,
    }),
  }

  plan = Plan(layout)
  var scanned = Map<Place, List<Pixel>>()
  for index in 0..256 {
    pixel = Pixel { x: index % 16, y: index / 16 }
    if pixel.x is 11 | 14 | 15 { continue }
    if plan.place_at(scene.center(pixel)) is some(place) {
      scanned.get_or_insert(place, []).push(pixel)
    }
  }

  for row in 1..=9 {
    for plant in 1..=12 {
      place = Place { row, plant }
      expect leaf_pixels(scene, plan, place) == (scanned.get(place) else [])
    }
  }
}
