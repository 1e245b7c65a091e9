import ./sketch { Sketch }

fn two_rows(direction: F64 = 0.0, reach: Meters = 1.0) -> Layout {
  Layout {
    direction,
    plant_spacing: 2.0,
    reach,
    rows: [
      Row { across: 1.5, first_plant: 1.0, plants: 3 },
      Row { across: 4.5, first_plant: 3.0, plants: 2 },
    ],
  }
}

fn numbers_at(layout: Layout, x: F64, y: F64) -> (Int, Int)? {
  Plan(layout).place_at(Point { x, y }).map(place => (place.row, place.plant))
}

test "a point on the line between two vines belongs to the later one" {
  expect numbers_at(two_rows(), 1.999, 1.5) == (1, 1)
  expect numbers_at(two_rows(), 2.0, 1.5) == (1, 2)
  expect numbers_at(two_rows(reach: 9.0), 3.0, 2.999) == (1, 2)
  expect numbers_at(two_rows(reach: 9.0), 3.0, 3.0) == (2, 1)
}

test "the alley and the ground past a row's ends belong to no vine" {
  (x, y) = each((3.0, 3.0), (-0.001, 1.5), (6.0, 1.5), (1.0, 4.5), (3.0, 0.0), (3.0, 6.0))
  expect numbers_at(two_rows(), x, y) is none
}

test "a layout without rows has no places" {
  expect numbers_at(Layout { ..two_rows(), rows: [] }, 1.0, 1.5) is none
}

test "a place's center belongs to it, whichever way the rows run" (direction: u8) {
  layout = two_rows(direction: F64(direction))
  place = Place { row: each(1, 2), plant: each(1, 2) }
  expect Plan(layout).place_at(Plan(layout).center(place)) == place
}

test "numbers run on through a hole in the mask" {
  sketch = Sketch(["......", "..__..", "......", "......", "......"])
  layout = two_rows()
  places = Plan(layout).places(sketch.scene())
  expect places.map(place => (place.row, place.plant)) == [(1, 1), (1, 3), (2, 1), (2, 2)]
}

test "a vine that's just outside the mask is still in the block" {
  sketch = Sketch(["_..", "_.."])
  expect is_planted(sketch.scene(), Axes(0.0), 2.0, Point { x: 0.8, y: 2.2 })
  expect not is_planted(sketch.scene(), Axes(0.0), 2.0, Point { x: 0.7, y: 1.0 })
  expect is_planted(sketch.scene(), Axes(0.0), 2.0, Point { x: 0.751, y: 1.0 })
  expect not is_planted(sketch.scene(), Axes(0.0), 2.0, Point { x: 0.749, y: 1.0 })
}
