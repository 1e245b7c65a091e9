import ./vineyard { Patch, Vineyard, outline_of }

fn patch_in(vineyard: Vineyard) -> Disc? {
  sketch = vineyard.paint()
  find_patch(sketch.scene(), outline_of(sketch.scene()))
}

test "vines, hedges of any width and a closed canopy aren't a patch" {
  vineyard = Vineyard { direction: each(0.0, 33.0), plants: 20 }.uneven(1)
  hedges = Vineyard { ..vineyard.hedge(), canopy_width: each(0.9, 1.5, 2.2, 3.0) }
  expect patch_in(vineyard) is none and patch_in(hedges) is none
}

test "a patch is covered closely, among small vines or wide hedges" {
  patch = Patch { along: 9.0 * 1.2, across: 2.0 * 2.5, length: 5.0, width: 5.0 }
  vineyard = Vineyard { direction: 33.0, plants: 20, patch }
  found = patch_in(each(vineyard, Vineyard { ..vineyard.hedge(), canopy_width: 1.5 }))
    else panic("there's a patch")

  center = vineyard.center_of(3, 10)
  expect (found.center.x - center.x).hypot(found.center.y - center.y) < 0.3
  expect 2.5 < found.radius < 4.0
}
