// Numbering the plants of a row: a spacing that's a little off, losses, and the ends of hedges.

import random
import ./support/calls { survey_of }
import ./support/truth { expect_surveyed_truly, expect_true_table, shifts_and_green_gaps }
import /src/geometry { Meters }
import /src/vineyard { Vineyard, any_vineyard }

// Six long hedges with two gaps each. The mask hides their ends.
fn long_hedges() -> Vineyard {
  Vineyard {
    rows: 6,
    plants: 120,
    canopy_length: 1.5,
    canopy_width: 0.8,
    side_margin: 1.25,
    pixel_size: 0.05,
    missing: [
      (1, 20),
      (1, 37),
      (2, 45),
      (2, 109),
      (3, 30),
      (3, 83),
      (4, 15),
      (4, 56),
      (5, 76),
      (5, 105),
      (6, 68),
      (6, 91),
    ],
  }
}

test "a few gaps correct a spacing that's a centimeter or two off along a long hedge" {
  expect_surveyed_truly(long_hedges(), :spaced(each(1.18, 1.19, 1.2, 1.21, 1.22)))
}

test "a long hedge that loses another vine keeps its numbers" {
  expect_surveyed_truly(long_hedges().without(each((3, 110), (2, 1))), :spaced(each(1.19, 1.21)))
}

test "a long hedge's spacing is corrected at an angle too" {
  expect_surveyed_truly(Vineyard { ..long_hedges(), direction: 35.0 }, :spaced(1.21))
}

test "a hedge with no gap takes its spacing from the other rows, and keeps it when it loses a vine" {
  vineyard = Vineyard { ..long_hedges(), missing: long_hedges().missing.filter(gap => gap.0 != 4) }
  expect_surveyed_truly(each(vineyard, vineyard.without((4, 60))), :spaced(1.21))
}

test "a long hedge of uneven vines is numbered truly in any direction" {
  direction = each(-40.0, 0.0, 17.0, 90.0, 118.0)
  seed = u16((direction + 90.0).to_int() else panic("it's small"))
  var rng = random.new(seed)
  places = List.filled_by(12 * 150, index => (index / 150 + 1, index % 150 + 1))
  vineyard = Vineyard {
    ..long_hedges(),
    direction,
    rows: 12,
    plants: 150,
    pixel_size: 0.08,
    size_variation: 0.1,
    trunk_scatter: 0.05,
    seed,
    missing: rng.sample(places, places.size / 50),
  }

  expect_surveyed_truly(vineyard, :spaced(1.212))
}

test "a long hedge with no gaps, or one, is numbered by the given spacing" {
  whole = Vineyard { ..long_hedges(), missing: [] }
  expect_surveyed_truly(each(whole, whole.without((3, 60))))
}

test "one uneven end of a hedge doesn't put a place before its first vine" {
  barely_seen = Vineyard { ..any_vineyard(6429, 7, 16), missing: [(2, 3), (7, 16)] }
  cut_short = Vineyard { ..any_vineyard(4214, 9, 16), canopy_width: 1.38 }.without_plants(11, 6)
  expect_surveyed_truly(each(barely_seen, cut_short), excusing: shifts_and_green_gaps)
}

test "a hedge with no gap lists no place past its last vine" {
  expect_surveyed_truly(
    Vineyard { canopy_length: 1.7, end_margin: 0.8 },
    excusing: shifts_and_green_gaps,
  )
}

// Surveys a vineyard, takes away up to three vines in a line, and surveys it again: afresh, and
// with the first layout. The loss is often at one end of its row.
fn expect_a_loss_to_renumber_nothing(before: Vineyard, given_spacing: Meters) {
  var rng = random.new(Int(before.seed) + 3), after = copy before
  (row, count) = (1 + rng.below(before.rows), 1 + rng.below(3))
  last_start = before.plants - count + 1
  start = [1, last_start, 1 + rng.below(last_start), 1 + rng.below(last_start)][rng.below(4)]
  for plant in start..start + count { after = after.without((row, plant)) }

  first_sketch = before.paint()
  first = survey_of(first_sketch, :spaced(given_spacing))
  expect_true_table(before, first_sketch, first, excusing: shifts_and_green_gaps)

  sketch = after.paint()
  expect_true_table(
    after,
    sketch,
    survey_of(sketch, :spaced(given_spacing)),
    excusing: shifts_and_green_gaps,
  )

  // With one layout, no place but the lost vines' and their neighbors' changes at all.
  again = survey_of(sketch, :known(first.layout))
  expect again.vines.map(vine => (vine.row, vine.plant, vine.center))
    == first.vines.map(vine => (vine.row, vine.plant, vine.center))
  for index, vine in again.vines {
    if vine.row != row or not start - 1 <= vine.plant <= start + count {
      expect vine.clean_pixels == first.vines[index].clean_pixels
      expect (vine.condition == :missing) == (first.vines[index].condition == :missing)
    }
  }
}

// A spacing that's off by up to a tenth of a vine over a row.
fn near_spacing(vineyard: Vineyard, error: u8) -> Meters {
  vineyard.plant_spacing * (1.0 + (0.2 * F64(error) / 255.0 - 0.1) / F64(vineyard.plants))
}

test "a loss renumbers nothing in long rows whose gaps correct the spacing" (seed: u16, error: u8) {
  var rng = random.new(seed)
  rows = 1 + rng.below(5)
  vineyard = any_vineyard(seed, rows, 40 + rng.below(240 / (rows + 1)))
  given = vineyard.plant_spacing * (0.98 + 0.04 * F64(error) / 255.0)
  expect_a_loss_to_renumber_nothing(vineyard.without_any(12 + rows + rng.below(6)), given)
}

test "a loss renumbers nothing in long rows with few gaps or none" (seed: u16, error: u8) {
  var rng = random.new(seed)
  rows = 1 + rng.below(5)
  vineyard = any_vineyard(seed, rows, 20 + rng.below(240 / (rows + 1))).without_any(rng.below(6))
  expect_a_loss_to_renumber_nothing(vineyard, near_spacing(vineyard, error))
}

test "a loss renumbers nothing in many short rows" (seed: u16, error: u8) {
  var rng = random.new(seed)
  vineyard = any_vineyard(seed, 6 + rng.below(7), 3 + rng.below(8)).without_any(rng.below(6))
  expect_a_loss_to_renumber_nothing(vineyard, near_spacing(vineyard, error))
}

test "a short row that loses every vine keeps its numbers" {
  vineyard = any_vineyard(748, 7, 3).without_rows([4])
  expect_surveyed_truly(vineyard, :spaced(2.12), excusing: shifts_and_green_gaps)
}
