// Finds a patch of weeds. It can hold more foliage than all the vines do, and join several rows, so
// the search for their direction and their lines has to look past it.

import parallel
import ./geometry { Axes, Disc, Point, round_up }
import ./outline { Extent, Outline }
import ./scene { Scene }

// The search begins with foliage that's this many meters wide, this many pixels, or this much of
// the block's width. A patch that's narrower is too little of any row to matter.
const first_width = 0.8
const first_pixels = 6.0
const first_share = 0.02

// Foliage is in one place if it spreads over less than this much of the block's diagonal.
const max_spread = 1.0 / 3.0

// A patch is this many times wider than the foliage elsewhere, so that it isn't just a large vine.
const min_width_ratio = 1.5

// Tries greater and greater widths, until all the foliage that's so wide is in one place. Returns a
// disc that covers it.
pub fn find_patch(scene: Scene, outline: Outline) -> Disc? {
  area = outline.extent(scene, Axes(0.0))
  widest = max_spread * area.along.length().hypot(area.across.length())
  block_width = outline.extent(scene, Axes(outline.lengthwise(scene))).across.length()
  var width = max(first_width, max(first_pixels * scene.pixel_size, first_share * block_width))
  while width < widest {
    step = width / 3.0
    points = points_in_foliage(scene, area, width, step)
    if points.is_empty() { return none }

    around = disc_around(points)
    if 2.0 * around.radius < widest {
      if not points.any(it => is_green_across(scene, it, min_width_ratio * width)) { return none }
      return Disc { ..around, radius: around.radius + width / 2.0 + step }
    }

    width *= min_width_ratio
  }

  none
}

// Lists the points of a grid that are in the middle of foliage that's this wide.
fn points_in_foliage(scene: Scene, area: Extent, width: F64, step: F64) -> List<Point> {
  columns = area.along.split(step)
  lines = parallel.map(area.across.split(step), ys => {
    columns
      .map(xs => Point { x: xs.at(0.5), y: ys.at(0.5) })
      .filter(point => is_green_across(scene, point, width))
  })

  lines.flat_map(it => copy it)
}

const spokes = [0.0, 45.0, 90.0, 135.0].map(degrees => Axes(degrees))

// Says that a point is green, and no soil shows on four lines through it. Their ends come first,
// since that's where a row's foliage gives way.
fn is_green_across(scene: Scene, center: Point, width: F64) -> Bool {
  if scene.cover(scene.pixel_at(center)) != :green { return false }

  for pixels in reverse 1..round_up(width / 2.0 / scene.pixel_size) {
    for spoke in spokes {
      step = spoke.point(F64(pixels) * scene.pixel_size, 0.0)
      for side in [-1.0, 1.0] {
        point = Point { x: center.x + side * step.x, y: center.y + side * step.y }
        if scene.cover(scene.pixel_at(point)) == :bare { return false }
      }
    }
  }

  true
}

fn disc_around(points: [Point]) -> Disc {
  count = F64(points.size)
  center = Point { x: points.sum(it => it.x) / count, y: points.sum(it => it.y) / count }
  radius = points.map(it => (it.x - center.x).hypot(it.y - center.y)).max()
    else panic("some points were found")

  Disc { center, radius }
}
