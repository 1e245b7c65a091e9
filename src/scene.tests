import ./sketch { Sketch }

fn wholly_leaf(scene: Scene) -> List<(Int, Int)> {
  var found = List<(Int, Int)>()
  for y in -1..=Int(scene.height) {
    for x in -1..=Int(scene.width) {
      if scene.is_wholly_leaf(Pixel { x, y }) { found.push((x, y)) }
    }
  }

  found
}

test "a mixed pixel is green, and one without data or in another block is unseen" {
  sketch = Sketch(["#+.?X"])
  covers = List.filled_by(6, x => sketch.scene().cover(Pixel { x, y: 0 }))
  expect covers == [:green, :green, :bare, :unseen, :unseen, :unseen]
}

test "the usual marks for no data are neither leaf nor soil" {
  mark: F32 = each(0.0, -9999.0, F32.nan(), F32.infinity(), F32.max_value())
  var sketch = Sketch(["#"])
  sketch.red[0] = mark
  sketch.near_infrared[0] = mark
  expect sketch.scene().cover(Pixel { x: 0, y: 0 }) == :unseen
}

test "a leaf beside soil, a mixed pixel, no data or the image's edge isn't wholly leaf" {
  corner = each(".", "+", "?")
  sketch = Sketch(["{corner}###", "####", "####"])
  expect wholly_leaf(sketch.scene()) == [(2, 1)]
}

test "the margin says how much leaf must surround a pixel" {
  sketch = Sketch(["#####+", "#####.", "#####.", "#####.", "#####."])
  expect wholly_leaf(sketch.scene(Thresholds { leaf_margin: 0 })).size == 25
  expect wholly_leaf(sketch.scene(Thresholds { leaf_margin: 1 })).size == 9
  expect wholly_leaf(sketch.scene(Thresholds { leaf_margin: 2 })) == [(2, 2)]
}

test "a point belongs to the pixel that it's in" {
  sketch = Sketch(["##", "##"])
  expect sketch.scene().pixel_at(Point { x: 1.99, y: 0.0 }) == Pixel { x: 1, y: 0 }
  expect not sketch.scene()
    .has(sketch.scene().pixel_at(Point { x: each(-0.01, 2.0, 1e30), y: 0.5 }))
}
