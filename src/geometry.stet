// Positions on the ground. They're in meters from the image's top left corner, with y going down.

// The range is far wider than any flight needs. It keeps the geometry's arithmetic finite.
pub type Meters = F64 where 0.000001 <= it <= 1_000_000.0

pub data Point { x: F64, y: F64 }

pub data Disc { center: Point, radius: F64 }

pub fn Disc.has(self, point: Point) -> Bool {
  (point.x - @center.x).powi(2) + (point.y - @center.y).powi(2) < @radius * @radius
}

// A direction of rows, with which a point can be measured along them and across them.
pub data Axes { cos: F64, sin: F64 }

// At 0 degrees the rows run from left to right, and at 90 from top to bottom.
pub fn Axes.new(degrees: F64) -> Axes {
  Axes { cos: degrees.to_radians().cos(), sin: degrees.to_radians().sin() }
}

pub fn Axes.along(self, point: Point) -> F64 { point.x * @cos + point.y * @sin }

// This grows toward the right hand of someone who walks along a row.
pub fn Axes.across(self, point: Point) -> F64 { point.y * @cos - point.x * @sin }

pub fn Axes.point(self, along: F64, across: F64) -> Point {
  Point { x: along * @cos - across * @sin, y: along * @sin + across * @cos }
}

// These three are for counts of steps across an image, which are far too small to overflow.
pub fn round_down(steps: F64) -> Int { steps.floor().to_int() else panic("an image is finite") }

pub fn round_up(steps: F64) -> Int { round_down(steps.ceil()) }

pub fn round_nearest(steps: F64) -> Int { round_down(steps + 0.5) }

test "a point is found again from its distances along and across" (degrees: u8, x: u16, y: u16) {
  axes = Axes(F64(degrees))
  point = Point { x: F64(x), y: F64(y) }
  again = axes.point(axes.along(point), axes.across(point))
  expect again.x.is_near(point.x, 1e-9) and again.y.is_near(point.y, 1e-9)
}
