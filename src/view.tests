import ./sketch { Sketch }

test "a view hides just the ground under its patch" {
  sketch = Sketch(["#.#."])
  patch = Disc { center: Point { x: 1.0, y: 0.5 }, radius: 1.0 }
  view = View { scene: sketch.scene(), patch }
  covers = [0.5, 1.5, 2.5, 3.5].map(x => view.cover_outside_patch(Point { x, y: 0.5 }))
  expect covers == [:unseen, :unseen, :green, :bare]
}
