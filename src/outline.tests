import ./sketch { Sketch }

test "an outline has the outermost pixels of each line, and its extent covers them" {
  sketch = Sketch(["_____", "_._._", "__...", "_____"])
  outline = outlines_of(sketch.block_ids, 5, 4)[1]
  expect outline.ends.map(pixel => (pixel.x, pixel.y)) == [(1, 1), (3, 1), (2, 2), (4, 2)]
  expect outline.extent(sketch.scene(), Axes(0.0))
    == Extent { along: Range { low: 1.0, high: 5.0 }, across: Range { low: 1.0, high: 3.0 } }
}

expect outlines_of([], 0, 3).is_empty()
