// Finding the rows among cover crops and dead rows, given the row spacing. The drawn tests are the
// limits that README.md gives for that.

import random
import ./support/blocks { any_block, planted }
import ./support/calls { flight_of, survey_of }
import ./support/truth { expect_surveyed_truly, expect_true_table, shifts_and_green_gaps }
import /src/geometry { Meters }
import /src/vineyard { Vineyard, WeedStrip }
import /vines { Block, Outcome, Planting, Settings, survey }

fn with_rows(vineyard: Vineyard, row_spacing: Meters) -> Planting {
  :spaced_with_rows(vineyard.plant_spacing, row_spacing)
}

fn outcome_given(vineyard: Vineyard, row_spacing: Meters) -> Outcome {
  blocks = [Block { id: 1, planting: with_rows(vineyard, row_spacing) }]
  survey(flight_of(vineyard.paint()), blocks, Settings {})[0]
}

// A row spacing that's within 5%, and is often just that far off.
fn near_row_spacing(vineyard: Vineyard, edit rng: random.Rng) -> Meters {
  vineyard.row_spacing * (0.95 + 0.1 * [0.0, 1.0, rng.float()][rng.below(3)])
}

// Sows all the alleys or some, with those on the mask's edges, up to a quarter of a spacing wide.
fn with_any_strips(vineyard: Vineyard, edit rng: random.Rng) -> Vineyard {
  share = if rng.chance(0.5) { 1.0 } else { rng.float() }
  width = vineyard.row_spacing * min(0.05 + 0.3 * rng.float(), 0.25)
  strips = List.filled_by(vineyard.rows + 1, after_row => WeedStrip { after_row, width })
  Vineyard { ..vineyard, strips: strips.filter(_ => rng.chance(share)) }
}

test "given the row spacing, a cover crop in every alley isn't listed as rows" {
  hedges = planted(12, 40).hedge().without((3, 7)).without((8, 20))
  width = each(0.4, 0.6)
  sown = hedges.with_cover_crop(width)
  on_edges = [0, 12].map(after_row => WeedStrip { after_row, width })
  vineyard = each(sown, Vineyard { ..sown, strips: sown.strips + on_edges })
  sketch = vineyard.paint()
  found = survey_of(sketch, :spaced_with_rows(1.2, each(2.4, 2.5, 2.6)))
  expect_true_table(vineyard, sketch, found, excusing: shifts_and_green_gaps)
  expect found.vines.count(vine => vine.condition == :missing) == 2
}

test "given the row spacing, a cover crop isn't listed as rows where every vine is gone" {
  pulled = planted(4, 10).without_rows([1, 2, 3, 4]).with_cover_crop(each(0.4, 0.6))
  expect outcome_given(pulled, 2.5) is :no_rows
}

test "given the row spacing, young vines are found beside a cover crop that's far greener" {
  young = Vineyard { plant_spacing: 2.2, end_margin: 1.1, canopy_length: 0.45, canopy_width: 0.45 }
  vineyard = Vineyard { ..young, side_margin: 1.25, pixel_size: 0.05 }.with_cover_crop(0.6)
  expect_surveyed_truly(vineyard, with_rows(vineyard, 2.5), excusing: shifts_and_green_gaps)
}

test "a cover crop doesn't turn rows that are about one or two plant spacings apart" {
  (plant_spacing, row_spacing) = each((1.2, 2.4), (2.4, 2.4), (2.4, 2.5), (2.4, 2.0))
  vineyard = Vineyard {
    direction: each(10.0, 100.0),
    plant_spacing,
    row_spacing,
    end_margin: plant_spacing / 2.0,
    side_margin: row_spacing / 2.0,
  }

  sown = vineyard.with_cover_crop(row_spacing / 4.0)
  expect_surveyed_truly(sown, with_rows(sown, row_spacing), excusing: shifts_and_green_gaps)
}

test "given the row spacing, strips in any alleys change no number and no temperature" (seed: u16) {
  var rng = random.new(seed)
  drawn = any_block(seed, 2 + rng.below(6), 8 + rng.below(6)).without_any(rng.below(3))
  sown = with_any_strips(drawn, edit rng)
  given = near_row_spacing(drawn, edit rng)
  expect_surveyed_truly(sown, with_rows(sown, given), excusing: shifts_and_green_gaps)
}

test "given the row spacing, every other row may be dead, or one of two" {
  vineyard = each(planted(7, 20).without_rows([2, 4, 6]), planted(2, 20).without_rows([1]))
  expect_surveyed_truly(vineyard, with_rows(vineyard, 2.5), excusing: shifts_and_green_gaps)
}

test "given the row spacing, any half of the rows may be dead" (seed: u16) {
  var rng = random.new(seed)
  drawn = any_block(seed, 2 + rng.below(8), 8 + rng.below(6))
  dead = rng.sample(List.filled_by(drawn.rows, index => index + 1), drawn.rows / 2 - rng.below(2))
  given = if drawn.rows == 2 { drawn.row_spacing } else { near_row_spacing(drawn, edit rng) }
  vineyard = drawn.without_rows(dead)
  expect_surveyed_truly(vineyard, with_rows(vineyard, given), excusing: shifts_and_green_gaps)
}

test "given the row spacing, a mask through the outer rows keeps them, however narrow they are" {
  vineyard = Vineyard { ..planted(5, 10), canopy_width: 0.6, side_margin: each(0.1, 0.4) }
  expect_surveyed_truly(vineyard, with_rows(vineyard, 2.5), excusing: shifts_and_green_gaps)
}

test "two short rows that stand 4% too far apart still fit a spacing that's 5% too small" {
  vineyard = any_block(5022, 2, 11)
  expect_surveyed_truly(
    vineyard,
    with_rows(vineyard, 0.95 * vineyard.row_spacing),
    excusing: shifts_and_green_gaps,
  )
}

test "a row spacing that the rows plainly don't fit gives no rows" {
  expect outcome_given(each(planted(12, 20), planted(12, 20).hedge()), 3.0) is :no_rows
}

test "a wrong row spacing that most of the rows come near by chance gives no rows" {
  expect outcome_given(any_block(2754, 8, 8), 2.361224445800746) is :no_rows
}

test "a row spacing that's from 15% to a factor of three off gives no rows" (seed: u16) {
  var rng = random.new(seed)
  drawn = any_block(seed, 4 + rng.below(5), 8)
  factor = [1.15 + 1.85 * rng.float(), 1.5, 2.0, 3.0][rng.below(4)]
  given = if rng.chance(0.5) { drawn.row_spacing * factor } else { drawn.row_spacing / factor }
  expect outcome_given(drawn, given) is :no_rows
}
