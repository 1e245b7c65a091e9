// Looks at one place: whether a vine is there, and how warm its leaves are.

part measure_laws

import ./geometry { Point }
import ./layout { Place, Plan }
import ./scene { Pixel, Scene, pixel_looks_the_same, show_the_same_block }
import ./thermal { Cell, Thermal, ThermalGrid, ThermalUnits }

// A temperature in hundredths of a degree, which is finer than a thermal camera can tell.
pub type Hundredths = Int where -27_315 <= it <= 100_000

pub type MinPixels = u32 where it >= 1

pub type Finding = measured(Hundredths) | too_few_pixels | missing | unseen

pub data Measurement { place: Place, clean_pixels: Size, finding: Finding }

// A place is empty if less than this much of its middle is green.
const min_green_percent = 5

// It can't be called empty unless this much of its middle was seen.
const min_seen_percent = 75

pub fn measure(
  scene: Scene,
  thermal: Thermal,
  plan: Plan,
  place: Place,
  min_pixels: MinPixels,
) -> Measurement {
  spec own = own_cells(scene, thermal.grid, plan, place)
  spec clean = readings_at(thermal, own)
  spec around_trunk = survey_middle(scene, plan, place)

  // A hole hides a vine if over half of its thermal pixels in its middle have no temperature, or
  // over half of the mask's pixels there have no colors.
  spec inner = own.filter(cell => is_in_middle(plan, plan.center(place), thermal.grid.center(cell)))
  spec is_hidden = 2 * readings_at(thermal, inner).size < inner.size
    or 2 * around_trunk.seen < around_trunk.in_mask

  claim result.place == place

  // A vine's temperature is the median of its clean pixels, and it must have enough of them.
  claim if result.finding is :measured(temperature) {
    is_median(temperature, clean) and clean.size >= min_pixels and result.clean_pixels == clean.size
  }

  claim (result.finding is :measured(_))
    == (around_trunk.has_vine()
      and not inner.is_empty()
      and not is_hidden
      and clean.size >= min_pixels)

  claim if result.finding is :missing { scene.cover(scene.pixel_at(plan.center(place))) != :unseen }

  // A place is empty if under 5% of its middle is green, and that's a missing vine only if the
  // center and 75% of the middle were seen.
  spec is_empty = around_trunk.green == 0 or 20 * around_trunk.green < around_trunk.pixels
  spec is_in_view = around_trunk.is_center_seen
    and around_trunk.seen > 0
    and 4 * around_trunk.seen >= 3 * around_trunk.pixels

  claim (result.finding is :missing) == (is_empty and is_in_view)
  claim (result.finding is :unseen) == (is_empty and not is_in_view)
  claim result.clean_pixels
    == if is_empty or is_hidden or inner.is_empty() { 0 } else { clean.size }

  // This comes first, since neighbors that lean into a gap would otherwise be scored as its vine.
  middle = survey_middle(scene, plan, place)
  if not middle.has_vine() {
    finding: Finding = if middle.was_seen() { :missing } else { :unseen }
    return Measurement { place, clean_pixels: 0, finding }
  }

  // Likewise, if only weeds or a small replant are in the middle, the leaves are the neighbors'. So
  // may be all that a hole in the data leaves in view.
  cells = own_cells(scene, thermal.grid, plan, place)
  if middle.lacks_colors() or lacks_temperatures(thermal, plan, place, cells) {
    return Measurement { place, clean_pixels: 0, finding: :too_few_pixels }
  }

  readings = readings_at(thermal, cells)
  finding: Finding = if readings.size < min_pixels {
    :too_few_pixels
  } else {
    :measured(median(readings))
  }

  Measurement { place, clean_pixels: readings.size, finding }
}

// Only the vine's own pixels are asked, so that the soil's temperatures can't matter even by their
// absence.
fn lacks_temperatures(thermal: Thermal, plan: Plan, place: Place, cells: [Cell]) -> Bool {
  center = plan.center(place)
  inner = cells.filter(cell => is_in_middle(plan, center, thermal.grid.center(cell)))
  inner.is_empty() or 2 * readings_at(thermal, inner).size < inner.size
}

// Lists the thermal pixels that belong to the place's vine.
pub fn own_cells(scene: Scene, grid: ThermalGrid, plan: Plan, place: Place) -> List<Cell> {
  spec box = cell_corners(scene, grid, plan, place)

  claim every cell in result {
    is_between(cell, box.0, box.1) and belongs_to(scene, grid, plan, place, cell)
  }

  claim is_in_reading_order(result)

  // None in the box is left out. That the box covers the place is only tested.
  claim every cell: Cell {
    if is_between(cell, box.0, box.1) and belongs_to(scene, grid, plan, place, cell) {
      result.has(cell)
    }
  }

  (first, last) = cell_corners(scene, grid, plan, place)
  var cells = List<Cell>()
  for y in first.y..last.y + 1 {
    // Each pixel comes after all that were kept before it, so none can repeat.
    invariant is_in_reading_order(cells), every cell in cells { cell.y < y }

    for x in first.x..last.x + 1 {
      invariant every cell: Cell {
        if is_between(cell, first, last)
            and is_before(cell, Cell { x, y })
            and belongs_to(scene, grid, plan, place, cell) {
          cells.has(cell)
        }
      }

      cell = Cell { x, y }
      if covers_only_leaves_of(scene, grid, plan, place, cell) { cells.push(cell) }
    }
  }

  cells
}

fn covers_only_leaves_of(
  scene: Scene,
  grid: ThermalGrid,
  plan: Plan,
  place: Place,
  cell: Cell,
) -> Bool {
  claim result == belongs_to(scene, grid, plan, place, cell)

  (first, last) = grid.footprint(scene, cell)

  // Setting up the loops for a single pixel would slow an aligned grid by a quarter.
  if first == last { return is_own_leaf(scene, plan, place, first) }

  for y in first.y..last.y + 1 {
    for x in first.x..last.x + 1 {
      if not is_own_leaf(scene, plan, place, Pixel { x, y }) { return false }
    }
  }

  true
}

inline fn is_own_leaf(scene: Scene, plan: Plan, place: Place, pixel: Pixel) -> Bool {
  scene.is_in_block(pixel)
    and scene.is_wholly_leaf(pixel)
    and plan.place_at(scene.center(pixel)) == place
}

// Every color pixel that the thermal one covers is wholly leaf, in the mask and in the place.
spec fn belongs_to(scene: Scene, grid: ThermalGrid, plan: Plan, place: Place, cell: Cell) -> Bool {
  (first, last) = grid.footprint(scene, cell)
  every y in first.y..last.y + 1 {
    every x in first.x..last.x + 1 { is_leaf_of(scene, plan, place, Pixel { x, y }) }
  }
}

spec fn is_leaf_of(scene: Scene, plan: Plan, place: Place, pixel: Pixel) -> Bool {
  scene.is_in_block(pixel)
    and scene.is_clear_of_soil(pixel)
    and plan.place_at(scene.center(pixel)) == place
}

spec fn is_between(cell: Cell, first: Cell, last: Cell) -> Bool {
  first.x <= cell.x <= last.x and first.y <= cell.y <= last.y
}

// So no pixel is listed twice.
spec fn is_in_reading_order(cells: [Cell]) -> Bool {
  every j in 0..cells.size {
    every i in 0..j { is_before(cells[i], cells[j]) }
  }
}

spec fn is_before(a: Cell, b: Cell) -> Bool { a.y < b.y or (a.y == b.y and a.x < b.x) }

fn readings_at(thermal: Thermal, cells: [Cell]) -> List<Hundredths> {
  claim never panics
  claim result == cells.map(cell => thermal.at(cell)).filter_map(it => reading(it, thermal.units))

  cells.map(cell => thermal.at(cell)).filter_map(it => reading(it, thermal.units))
}

// Returns none for what can't be a temperature, or marks no data.
fn reading(value: F32, units: ThermalUnits) -> Hundredths? {
  spec celsius = units.scale * F64(value) + units.offset

  claim if -273.15 <= celsius <= 1000.0 and celsius != 0.0 and not marks_no_data(value) {
    result is not none
  }

  claim if marks_no_data(value) or celsius == 0.0 or not value.is_finite() { result is none }
  claim if result is some(hundredths) { (F64(hundredths) / 100.0 - celsius).abs() <= 0.00501 }

  // Padding is stored as it is, whatever the units. Converted, it could pass for leaves.
  if value == 0.0 or value == 65535.0 or value == -9999.0 { return none }

  degrees = units.scale * F64(value) + units.offset
  if degrees == 0.0 { return none }
  Hundredths.of(try (degrees * 100.0).round().to_int())
}

// These are the marks that README.md lists for a thermal grid.
pub spec fn marks_no_data(value: F32) -> Bool {
  value.is_nan() or value == 0.0 or value == 65535.0 or value == -9999.0
}

// Unlike a mean, this isn't moved by a few pixels where the thermal grid is out of line.
fn median(readings: [Hundredths]) -> Hundredths {
  require not readings.is_empty()

  claim is_median(result, readings)

  readings.sorted()[(readings.size - 1) / 2]
}

// Under half of the readings are cooler, and at most half are warmer. So of two, it's the lower.
spec fn is_median(value: Hundredths, readings: [Hundredths]) -> Bool {
  readings.has(value)
    and 2 * readings.count(it => it < value) < readings.size
    and 2 * readings.count(it => it > value) <= readings.size
}

// Counts of the pixels around a trunk, in the middle half of a place's length and width.
data Middle {
  pixels: Size = 0,
  in_mask: Size = 0,
  seen: Size = 0,
  green: Size = 0,
  is_center_seen: Bool,
}

fn Middle.has_vine(self) -> Bool { @green > 0 and 100 * @green >= min_green_percent * @pixels }

fn Middle.was_seen(self) -> Bool {
  @is_center_seen and @seen > 0 and 100 * @seen >= min_seen_percent * @pixels
}

fn Middle.lacks_colors(self) -> Bool { 2 * @seen < @in_mask }

fn survey_middle(scene: Scene, plan: Plan, place: Place) -> Middle {
  spec box = corners(scene, plan, place, 0.5)

  claim result.is_center_seen == (scene.cover(scene.pixel_at(plan.center(place))) != :unseen)
  claim result.counts(
    scene,
    in_middle(scene, plan, place, plan.center(place), pixels_between(box.0, box.1)),
  )

  center = plan.center(place)
  (first, last) = corners(scene, plan, place, 0.5)
  var middle = Middle { is_center_seen: scene.cover(scene.pixel_at(center)) != :unseen }
  for y in first.y..last.y + 1 {
    spec above =
      in_middle(scene, plan, place, center, pixels_between(first, Pixel { x: last.x, y: y - 1 }))

    invariant middle.counts(scene, above)

    for x in first.x..last.x + 1 {
      spec left = pixels_between(Pixel { x: first.x, y }, Pixel { x: x - 1, y })

      invariant middle.counts(scene, above + in_middle(scene, plan, place, center, left))

      pixel = Pixel { x, y }
      point = scene.center(pixel)
      if not is_in_middle(plan, center, point) or plan.place_at(point) != place { continue }

      cover = scene.cover(pixel)
      middle.pixels += 1
      middle.in_mask += Int(scene.is_in_block(pixel))
      middle.seen += Int(cover != :unseen)
      middle.green += Int(cover == :green)
    }
  }

  middle
}

// Says that the counts are those of these pixels.
spec fn Middle.counts(self, scene: Scene, pixels: [Pixel]) -> Bool {
  @pixels == pixels.size
    and @in_mask == pixels.count(pixel => scene.is_in_block(pixel))
    and @seen == pixels.count(pixel => scene.cover(pixel) != :unseen)
    and @green == pixels.count(pixel => scene.cover(pixel) == :green)
}

spec fn in_middle(
  scene: Scene,
  plan: Plan,
  place: Place,
  center: Point,
  pixels: [Pixel],
) -> [Pixel] {
  pixels.filter(
    pixel => is_in_middle(plan, center, scene.center(pixel))
      and plan.place_at(scene.center(pixel)) == place
  )
}

// Lists the pixels of an upright box, in reading order.
spec fn pixels_between(first: Pixel, last: Pixel) -> [Pixel] {
  decreases (last.y - first.y, last.x - first.x)

  if last.x < first.x or last.y < first.y { return [] }
  if first.y < last.y {
    return pixels_between(first, Pixel { ..last, y: last.y - 1 })
      + pixels_between(Pixel { ..first, y: last.y }, last)
  }

  if first.x == last.x { return [last] }
  pixels_between(first, Pixel { ..last, x: last.x - 1 }) + [last]
}

fn is_in_middle(plan: Plan, center: Point, point: Point) -> Bool {
  step = Point { x: point.x - center.x, y: point.y - center.y }
  plan.axes.along(step).abs() <= plan.layout.plant_spacing / 4.0
    and plan.axes.across(step).abs() <= plan.layout.reach / 2.0
}

// Returns the first and last thermal pixels that could belong to the place.
fn cell_corners(scene: Scene, grid: ThermalGrid, plan: Plan, place: Place) -> (Cell, Cell) {
  (first, last) = corners(scene, plan, place, 1.0)
  (grid.cell_over(scene, first), grid.cell_over(scene, last))
}

// Returns the first and last pixels of an upright box around the place, shrunk by `scale`.
fn corners(scene: Scene, plan: Plan, place: Place, scale: F64) -> (Pixel, Pixel) {
  center = plan.center(place)
  along = scale * plan.layout.plant_spacing / 2.0
  across = scale * plan.layout.reach
  half_width = along * plan.axes.cos.abs() + across * plan.axes.sin.abs()
  half_height = along * plan.axes.sin.abs() + across * plan.axes.cos.abs()
  (
    scene.pixel_at(Point { x: center.x - half_width, y: center.y - half_height }),
    scene.pixel_at(Point { x: center.x + half_width, y: center.y + half_height }),
  )
}
