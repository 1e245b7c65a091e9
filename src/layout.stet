// Where a block's vines were planted. A layout alone decides which vine a point belongs to, and
// knows nothing about which of them are alive.

import ./geometry { Axes, Meters, Point }
import ./scene { Pixel, Scene }

// A signed distance in meters. The range keeps the geometry's arithmetic finite.
pub type Offset = F64 where -1e18 <= it <= 1e18

// One straight row. Both distances are from the image's top left corner.
pub data Row {
  // How far the row's line is to the right, for someone who walks along it.
  across: Offset,
  // How far along the row the center of plant 1 is.
  first_plant: Offset,
  // The number of the row's last plant.
  plants: u32,
}

// The rows of a block. Save it, and pass it with later flights to keep every vine's number.
pub data Layout {
  // The direction of the rows, in degrees. 0 is from left to right, and 90 from top to bottom.
  direction: F64,
  // The distance between the plants of a row, in meters.
  plant_spacing: Meters,
  // How far from its row's line a pixel may be and still count for a vine, in meters.
  reach: Meters,
  // The rows in order, beginning with row 1.
  rows: List<Row>,
}
  where -360.0 <= direction <= 360.0,
    every i in 1..rows.size { rows[i - 1].across < rows[i].across }

// A place where a vine was planted. Both numbers begin at 1.
pub data Place { row: Int, plant: Int }

// A layout with its sine and cosine worked out, since they're needed for every pixel.
pub data Plan { layout: read Layout, axes: Axes }

pub fn Plan.new(layout: Layout) -> Plan { Plan { layout, axes: Axes(layout.direction) } }

pub fn Plan.center(self, place: Place) -> Point {
  row = @layout.rows[place.row - 1]
  @axes.point(row.first_plant + F64(place.plant - 1) * @layout.plant_spacing, row.across)
}

// Returns the nearest place in the nearest row, or none if the point is out of its reach.
pub fn Plan.place_at(self, point: Point) -> Place? {
  across = @axes.across(point)
  index = try nearest_row(@layout.rows, across)
  row = @layout.rows[index]
  if (across - row.across).abs() > @layout.reach { return none }

  steps = (@axes.along(point) - row.first_plant) / @layout.plant_spacing
  plant = try (steps + 1.5).floor().to_int(0, row.plants)
  if plant == 0 { none } else { Place { row: index + 1, plant } }
}

fn nearest_row(rows: [Row], across: F64) -> Int? {
  if rows.is_empty() { return none }

  next = rows.partition_point(row => row.across < across)
  if next == 0 { return 0 }
  if next == rows.size { return next - 1 }
  if across - rows[next - 1].across < rows[next].across - across { next - 1 } else { next }
}

// Lists the block's places in order. The numbers run on through any hole in its mask.
pub fn Plan.places(self, scene: Scene) -> List<Place> {
  claim every place: Place { result.has(place) == @is_listed(scene, place) }

  // So no place is listed twice, which would count its pixels for two vines.
  claim result.strictly_sorted(comes_before)

  var places = List<Place>()
  for index, row in @layout.rows {
    for before in 0..Int(row.plants) {
      invariant places.strictly_sorted(comes_before)
      invariant every other: Place {
        places.has(other)
          == (@is_listed(scene, other)
            and (other.row <= index or (other.row == index + 1 and other.plant <= before)))
      }

      place = Place { row: index + 1, plant: before + 1 }
      if is_planted(scene, @axes, @layout.plant_spacing, @center(place)) { places.push(place) }
    }
  }

  places
}

spec fn comes_before(a: Place, b: Place) -> Bool {
  a.row < b.row or (a.row == b.row and a.plant < b.plant)
}

spec fn Plan.is_listed(self, scene: Scene, place: Place) -> Bool {
  1 <= place.row <= @layout.rows.size
    and 1 <= place.plant <= @layout.rows[place.row - 1].plants
    and is_planted(scene, @axes, @layout.plant_spacing, @center(place))
}

// Whatever a flight shows, the same layout and mask give the same numbered places.
pub proof fn numbers_ignore_the_vines(plan: Plan, a: Scene, b: Scene) {
  require a.width == b.width, a.height == b.height, identical(a.pixel_size, b.pixel_size)
  require every pixel: Pixel { a.is_in_block(pixel) == b.is_in_block(pixel) }

  claim if plan.places(a) returns from_a {
    if plan.places(b) returns from_b { from_a == from_b }
  }

  if plan.places(a) returns from_a {
    if plan.places(b) returns from_b {
      prove every place: Place { from_a.has(place) == from_b.has(place) }
      same_members_sorted(from_a, from_b, comes_before)
    }
  }
}

// How far outside the mask a vine's center may be, in plant spacings. Masks are often drawn through
// the outermost trunks, and with no slack a centimeter would decide which vine is the first.
pub const mask_slack = 0.125

// Says whether a place with this center belongs to the block. It reads only the mask.
pub fn is_planted(scene: Scene, axes: Axes, plant_spacing: F64, center: Point) -> Bool {
  slack = mask_slack * plant_spacing
  [
    (0.0, 0.0),
    (slack, 0.0),
    (-slack, 0.0),
    (0.0, slack),
    (0.0, -slack),
    (slack, slack),
    (slack, -slack),
    (-slack, slack),
    (-slack, -slack),
  ].any(((along, across)) => {
    step = axes.point(along, across)
    scene.is_in_block(scene.pixel_at(Point { x: center.x + step.x, y: center.y + step.y }))
  })
}
