import random
import ./layout { Place, Plan }
import ./numbering { expect_true_numbers }
import ./sketch { Sketch }
import ./vineyard { Vineyard, any_vineyard, outline_of }

fn layout_of(sketch: Sketch, given_spacing: Meters = 1.2) -> Layout {
  find_layout(sketch.scene(), outline_of(sketch.scene()), given_spacing)
    else panic("the vineyard has rows")
}

// Expects true numbers, and each place's center to be within a fifth of a spacing of its mark.
fn expect_centered_places(vineyard: Vineyard, given_spacing: Meters = 1.2) {
  sketch = vineyard.paint()
  layout = layout_of(sketch, given_spacing)
  expect_true_numbers(vineyard, layout)
  for place in Plan(layout).places(sketch.scene()) {
    found = Plan(layout).center(place)
    planted = vineyard.center_of(place.row, place.plant)
    expect (found.x - planted.x).hypot(found.y - planted.y) < vineyard.plant_spacing / 5.0
  }
}

// Expects true numbers, but a mark may be anywhere in its place.
fn expect_places_excusing_shifts(vineyard: Vineyard, given_spacing: Meters) {
  expect_true_numbers(vineyard, layout_of(vineyard.paint(), given_spacing))
}

test "plants are found wherever the mask ends, from the last trunk to most of a spacing past it" {
  vineyard = Vineyard { direction: each(0.0, 28.0, 90.0), end_margin: each(0.0, 0.3, 0.6, 0.9) }
  expect_centered_places(vineyard)
}

test "a hedge is divided from its ends, or from the mask's where it hides them" {
  vineyard = Vineyard { direction: each(0.0, 61.0), end_margin: each(0.6, 0.9) }
  expect_centered_places(vineyard.hedge())
}

test "no one missing vine changes a number" {
  gone = (each(1, 3), each(1, 2, 6))
  vineyard = Vineyard { direction: 28.0, rows: 3, plants: 6, missing: [gone] }
  expect_centered_places(each(vineyard, vineyard.hedge()))
}

test "numbers hold when every row has lost its first vines, and the first row has lost all" {
  gone = List.filled_by(10, index => (index % 5 + 1, index / 5 + 1))
  vineyard = Vineyard { direction: -15.0, missing: gone }.without_rows([1])
  expect_centered_places(each(vineyard, vineyard.hedge()))
}

test "a spacing that's a little wrong doesn't add up along a row" {
  vineyard = Vineyard { rows: 2, plants: 40, missing: [(1, 7), (2, 30), (2, 31)] }
  expect_centered_places(vineyard, given_spacing: each(1.15, 1.25))
}

test "the gaps in a hedge correct its spacing too" {
  missing: List<(Int, Int)> = [(1, 7), (1, 11), (1, 29), (2, 12), (2, 21), (2, 35)]
  vineyard = Vineyard { rows: 2, plants: 40, end_margin: 0.9, missing }
  expect_centered_places(vineyard.hedge(), given_spacing: each(1.18, 1.2, 1.23))
}

test "any vines may be missing" (direction: u8, is_hedge: Bool, losses: [u8; 8]) {
  missing = losses.map(loss => (Int(loss) % 4 + 1, Int(loss) / 4 % 8 + 1))
  vineyard = Vineyard { direction: F64(direction) * 0.69 - 50.0, rows: 4, plants: 8, missing }
  expect_centered_places(if is_hedge { vineyard.hedge() } else { vineyard })
}

test "rows that are closer together than their plants are still the rows" {
  vineyard = Vineyard {
    direction: each(10.0, 100.0),
    rows: 8,
    plants: 7,
    row_spacing: each(1.8, 2.2, 2.9),
    plant_spacing: 2.5,
    end_margin: 1.2,
    side_margin: 0.9,
  }

  expect_centered_places(vineyard, given_spacing: 2.5)
}

test "on a square grid, a missing vine doesn't turn the rows" {
  vineyard = Vineyard {
    direction: each(-30.0, 0.0, 25.0),
    rows: 5,
    plants: 5,
    plant_spacing: 2.5,
    end_margin: 1.2,
    canopy_length: each(0.8, 1.0),
    missing: [(each(1, 3), each(2, 5))],
  }

  expect_centered_places(vineyard, given_spacing: 2.5)
}

test "a lone row keeps its direction and its numbers, however few of its vines are left" {
  vineyard = Vineyard { direction: each(-11.0, 19.0, 90.0), rows: 1, plants: 25, side_margin: 1.0 }
  expect_centered_places(each(vineyard, vineyard.hedge()).without_any(each(10, 15, 21, 24)))
}

test "a narrow block of many short rows isn't taken for a lone row" {
  vineyard = Vineyard { direction: 28.0, rows: 12, plants: each(2, 3), end_margin: each(0.6, 0.9) }
  expect_centered_places(each(vineyard, vineyard.hedge()))
}

test "a narrow block whose short hedges have a headland at each end isn't a lone row" {
  sketch = Vineyard { direction: 28.0, rows: 12, plants: 2, end_margin: 2.0 }.hedge().paint()
  expect lone_row_direction(sketch.view(), outline_of(sketch.scene()), 1.2) is none
}

test "a line that only passes by the block isn't its first row, or its last" {
  var sketch = Vineyard { rows: 6, side_margin: 1.2 }.paint()

  // Rows 1 and 6 are another block's, but a thin spur of this one runs past their ends.
  for index, edit id in sketch.block_ids {
    (x, y) = (index % sketch.width, index / sketch.width)
    if not 29 <= y < 128 {
      id = if x == 0 { 1 } else { 2 }
    }
  }

  expect layout_of(sketch).rows.map(row => Int(row.plants)) == [10, 10, 10, 10]
}

test "a strip of bare soil, closed canopy or scattered weeds isn't a lone row" (seed: u8) {
  green_share = each(0.0, 0.02, 0.4, 1.0)
  var rng = random.new(seed)
  lines = List.filled_by(20, _ => {
    List.filled_by(100, _ => if rng.chance(green_share) { "#" } else { "." }).join("")
  })

  sketch = Sketch { ..Sketch(lines.map(line => line[..])), pixel_size: 0.1 }
  expect lone_row_direction(sketch.view(), outline_of(sketch.scene()), 1.2) is none
}

test "the first gap in a hedge that runs off the mask renumbers nothing" {
  end_margin = each(-1.1, -0.95, -0.7, -0.4, -0.2, -0.1, 0.1)
  whole = Vineyard { rows: 3, end_margin, pixel_size: 0.05 }.hedge()
  expect numbers_in(Vineyard { ..whole, missing: [(2, 5)] }) == numbers_in(whole)
}

// Returns the number that each of a row's inner vines is given.
fn numbers_in(vineyard: Vineyard) -> List<Place> {
  layout = layout_of(vineyard.paint())
  [3, 4, 5, 6, 7].map(plant => {
    Plan(layout).place_at(vineyard.center_of(2, plant)) else panic("the vine is well inside")
  })
}

test "a hedge that grows far into its gaps keeps its numbers" {
  missing: List<(Int, Int)> = [(1, 1), (2, 4), (3, 10), (4, 3), (4, 7)]
  expect_centered_places(Vineyard { direction: 33.0, canopy_length: each(1.7, 1.9), missing })
}

test "a short hedge with many gaps is divided truly" {
  missing: List<(Int, Int)> = [(1, 2), (1, 6), (3, 2), (3, 7), (4, 1), (4, 4)]
  expect_centered_places(Vineyard { direction: 94.21, rows: 4, plants: 8, missing }.hedge())
}

test "a hedge that has lost only end vines is divided truly" {
  vineyard = Vineyard { direction: 3.13, rows: 4, plants: 8, missing: [(1, 1), (4, 8)] }
  expect_centered_places(vineyard.hedge())
}

// Three uneven hedges of 40 to 167 vines, in any direction. The tests that draw them are the
// limits that README.md gives for the plant spacing.
fn drawn_hedges(seed: u16, direction: u8, length: u8) -> Vineyard {
  plants = 40 + Int(length) / 2
  Vineyard { direction: F64(direction) * 0.69 - 50.0, rows: 3, plants }.hedge().uneven(seed)
}

test "scattered gaps give the true numbers from any spacing within 2%" (
  seed: u16,
  direction: u8,
  length: u8,
  error: u8,
  more_gaps: u8,
) {
  vineyard = drawn_hedges(seed, direction, length).without_any(16 + more_gaps % 8)
  expect_places_excusing_shifts(vineyard, 1.2 * (0.98 + 0.04 * F64(error) / 255.0))
}

test "scattered gaps give the true numbers along a thousand vines" {
  vineyard = Vineyard { direction: 0.4, rows: 3, plants: 1000 }.hedge().uneven(each(1, 2, 3))
  expect_places_excusing_shifts(vineyard.without_any(15), each(1.176, 1.201, 1.224))
}

test "a spacing within a tenth of a vine per row gives the true numbers, whichever are gone" (
  seed: u16,
  direction: u8,
  length: u8,
  error: u8,
  gaps: u8,
) {
  vineyard = drawn_hedges(seed, direction, length).without_any(gaps % 16)
  drift = 0.2 * F64(error) / 255.0 - 0.1
  expect_places_excusing_shifts(vineyard, 1.2 * (1.0 + drift / F64(vineyard.plants)))
}

test "a few uneven gaps that measure the spacing 3 mm short misnumber no vine" {
  expect_places_excusing_shifts(drawn_hedges(18, 23, 104).without_any(7), 1.199)
}

test "separate vines that touch here and there aren't divided as an overgrown hedge" {
  vineyard = Vineyard {
    direction: 28.0,
    rows: 12,
    plants: 3,
    plant_spacing: 0.9,
    canopy_length: 0.7,
    end_margin: 0.45,
  }

  expect_places_excusing_shifts(vineyard.uneven(each(1, 7, 8, 9)), 0.9)
}

test "hedges that show one end or none list just the places that were planted" (seed: u16) {
  var rng = random.new(seed)
  drawn = any_vineyard(seed, 12, 5 + rng.below(5))
  var vineyard = Vineyard { ..drawn.hedge(), end_margin: 0.6 * drawn.plant_spacing }
  for row in 1..=vineyard.rows {
    if rng.chance(0.7) {
      vineyard = vineyard.without((row, [1, vineyard.plants][rng.below(2)]))
    }
  }

  expect_places_excusing_shifts(vineyard, vineyard.plant_spacing)
}

test "hedges beside rows of stunted vines aren't divided half a spacing off" {
  hedges = Vineyard { rows: 8, plants: 20, missing: [(1, 7), (2, 12)] }.hedge().uneven(each(1, 2))
  expect_places_excusing_shifts(Vineyard { ..hedges, last_vigorous_row: 2, stunting: 0.65 }, 1.2)
}

test "rows that are a little further apart than their plants are still the rows" {
  (plant_spacing, row_spacing) = each((2.4, 2.5), (2.0, 2.1))
  vineyard = Vineyard { direction: 100.0, plants: 8, plant_spacing, row_spacing, end_margin: 1.0 }
  expect_centered_places(vineyard, given_spacing: plant_spacing)
}

test "separate vines are in their true rows on any grid that's square or 4% from it" (seed: u16) {
  var rng = random.new(seed)
  plant_spacing = 1.8 + 0.7 * rng.float()
  oblong = [-1.0, 0.0, 1.0][rng.below(3)] * (0.04 + 0.1 * rng.float() * rng.float())

  // On a square grid the lower direction is the rows'.
  directions = if oblong == 0.0 { 85.0 } else { 175.0 }
  vineyard = Vineyard {
    direction: -50.0 + directions * rng.float(),
    rows: 6 + rng.below(4),
    plants: 6 + rng.below(4),
    plant_spacing,
    row_spacing: plant_spacing * (1.0 + oblong),
    end_margin: plant_spacing / 2.0,
    side_margin: plant_spacing / 2.0,
  }

  expect_places_excusing_shifts(vineyard.uneven(seed).without_any(rng.below(6)), plant_spacing)
}

test "a row of small vines that touch here and there isn't divided half a spacing off" {
  expect_places_excusing_shifts(any_vineyard(3556, 6, 12), any_vineyard(3556, 6, 12).plant_spacing)
}

test "vines about a meter apart that nearly fill their places keep their numbers" (seed: u16) {
  var rng = random.new(seed)
  drawn = any_vineyard(seed, 4 + rng.below(4), 8 + rng.below(12))
  plant_spacing = 0.9 + 0.2 * rng.float()
  vineyard = Vineyard {
    ..drawn,
    row_spacing: 2.2,
    plant_spacing,
    end_margin: plant_spacing / 2.0,
    canopy_length: plant_spacing * (0.8 + 0.15 * rng.float()),
  }

  expect_places_excusing_shifts(vineyard, plant_spacing)
}

test "the seams between vines that mostly touch still correct the spacing" {
  vineyard = Vineyard { direction: 20.0, rows: 4, plants: 50, canopy_length: 1.2 }
  expect_places_excusing_shifts(vineyard.uneven(each(1, 2, 3)), each(1.18, 1.22))
}

test "gaps that large neighbors leave no longer than breaks still correct the spacing" {
  vineyard = Vineyard { direction: 20.0, rows: 3, plants: 60, canopy_length: 2.0 }
  expect_places_excusing_shifts(vineyard.uneven(each(1, 2, 3)).without_any(18), each(1.18, 1.22))
}

test "one clump of large vines, with nothing else alive, is still found" {
  vineyard = Vineyard { rows: 1, plants: 30, canopy_width: 1.6, side_margin: 1.5 }.hedge()
  expect_centered_places(vineyard.without_plants(1, 12).without_plants(19, 12))
}
