import random
import ./sketch { Sketch }
import ./vineyard { Vineyard, outline_of }

fn direction_in(sketch: Sketch, plant_spacing: F64 = 1.2) -> F64? {
  find_directions(sketch.view(), outline_of(sketch.scene()), plant_spacing)?.clearest
}

fn is_found(vineyard: Vineyard) -> Bool {
  direction_in(vineyard.paint(), vineyard.plant_spacing) is some(found)
    and found.is_near(vineyard.direction, 0.3)
}

test "the direction of separate vines and of hedges is found at any angle" {
  vineyard = Vineyard { direction: each(-50.0, -0.4, 0.0, 17.3, 45.0, 90.0, 124.0) }
  expect is_found(each(vineyard, vineyard.hedge()))
}

test "young vines show their rows" {
  expect is_found(Vineyard { direction: 33.0, canopy_length: 0.35, canopy_width: 0.35 })
}

test "rows are found in a block whose far end is dead" {
  dead = List.filled_by(4 * 30, index => (index % 4 + 1, index / 4 + 11))
  direction = each(8.0, 20.0)
  expect is_found(Vineyard { direction, rows: 4, plants: 40, missing: dead, pixel_size: 0.2 })
}

test "tiles that only clip a narrow diagonal block don't hide its rows" {
  vineyard = Vineyard {
    direction: each(-43.6, 45.5),
    rows: 1,
    plants: 114,
    plant_spacing: 2.26,
    end_margin: 1.13,
    side_margin: 1.0,
  }

  expect is_found(vineyard.hedge())
}

test "the foliage runs along a strip of one row, but not along one of many short hedges" {
  (rows, plants) = each((1, 25), (12, 2))
  sketch = Vineyard { direction: 28.0, rows, plants }.hedge().paint()
  found = along_the_strip(sketch.view(), outline_of(sketch.scene()), 1.2)
  expect if rows == 1 { found is some(it) and it.is_near(28.0, 0.3) } else { found is none }
}

test "a direction and its opposite are given the same way" {
  found = direction_in(Vineyard { direction: 170.0 }.paint()) else panic("there are rows")
  expect found.is_near(-10.0, 0.3)
}

test "bare soil, a closed canopy and scattered weeds have no rows" {
  green_share = each(0.0, 0.02, 0.4, 1.0)
  var rng = random.new(3), lines = List<Text>()
  for _ in 0..100 {
    lines.push(List.filled_by(100, _ => if rng.chance(green_share) { "#" } else { "." }).join(""))
  }

  expect direction_in(Sketch { ..Sketch(lines.map(line => line[..])), pixel_size: 0.1 }) is none
}
