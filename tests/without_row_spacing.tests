// Finding the rows among strips of weeds and dead vines, when no row spacing is given. The drawn
// tests are the limits that README.md gives for that.

import random
import ./support/blocks { planted }
import ./support/calls { survey_of }
import ./support/truth { expect_surveyed_truly, shifts_and_green_gaps }
import /src/layout { Plan }
import /src/vineyard { Vineyard, WeedStrip, any_vineyard, shows_its_spacing }

test "a strip of weeds in one alley of a small block adds no rows" {
  vineyard = Vineyard { rows: each(3, 5, 7), strips: [WeedStrip { after_row: 2, width: 0.3 }] }
  expect_surveyed_truly(vineyard)
}

test "weeds in two of three alleys aren't rows on each side of a dead one" {
  strips = [1, 3].map(after_row => WeedStrip { after_row, width: 0.3 })
  expect_surveyed_truly(Vineyard { rows: 4, strips })
}

test "a strip that's half as wide as the rows isn't a row, however the pixels round it" {
  strips = [WeedStrip { after_row: 2, width: 0.452 }, WeedStrip { after_row: 4, width: 0.16 }]
  expect_surveyed_truly(
    Vineyard { ..any_vineyard(301, 6, 16), missing: [(6, 16)], strips },
    excusing: shifts_and_green_gaps,
  )

  one = [WeedStrip { after_row: 2, width: 0.4408 }]
  small = Vineyard { ..any_vineyard(2730, 4, 14), missing: [(1, 8), (3, 14)], strips: one }
  expect_surveyed_truly(small, excusing: shifts_and_green_gaps)
}

test "weeds that touch a row don't pull its line toward them" {
  strips = [WeedStrip { after_row: 4, width: 0.67 }]
  expect_surveyed_truly(
    Vineyard { ..any_vineyard(310, 6, 18), missing: [(1, 1), (3, 4)], strips },
    excusing: shifts_and_green_gaps,
  )
}

test "narrow strips of weeds in up to every other alley change no number" (seed: u16) {
  var rng = random.new(seed)
  vineyard = any_vineyard(seed, 4 + rng.below(6), 10 + rng.below(10)).without_any(rng.below(6))
  var strips = List<WeedStrip>()
  for after_row in 1 + rng.below(2)..vineyard.rows by 2 {
    if strips.is_empty() or rng.chance(0.6) {
      strips.push(WeedStrip {
        after_row,
        width: vineyard.canopy_width * (0.15 + 0.35 * rng.float()),
      })
    }
  }

  expect_surveyed_truly(Vineyard { ..vineyard, strips }, excusing: shifts_and_green_gaps)
}

test "one strip of weeds as wide as a row changes no number among eight rows or more" (seed: u16) {
  var rng = random.new(seed)
  vineyard = any_vineyard(seed, 8 + rng.below(3), 10 + rng.below(10)).without_any(rng.below(6))

  // Any wider, and the weeds would be within the vines' reach.
  width = min(vineyard.canopy_width, vineyard.row_spacing / 3.0)
  strip = WeedStrip { after_row: 1 + rng.below(vineyard.rows - 1), width }
  expect_surveyed_truly(Vineyard { ..vineyard, strips: [strip] }, excusing: shifts_and_green_gaps)
}

test "dead rows that alternate with living ones keep their numbers" {
  expect_surveyed_truly(planted(9, 20).without_rows([2, 4, 6]))
}

test "a stunted row beside a dead one isn't taken for weeds" {
  vineyard = Vineyard { ..planted(4, 20), last_vigorous_row: 3, stunting: 0.6 }
  expect_surveyed_truly(vineyard.without_rows([2]))
}

test "any two dead rows among six or more change no number" (seed: u16) {
  var rng = random.new(seed)
  vineyard = any_vineyard(seed, 6 + rng.below(4), 10 + rng.below(10))
  expect_surveyed_truly(
    vineyard.without_rows(List.filled_by(2, _ => 1 + rng.below(vineyard.rows))),
    excusing: shifts_and_green_gaps,
  )
}

test "dead rows change no number if the others show their spacing, even if some are stunted" (
  seed: u16,
) {
  expect_true_rows_with_dead_and_stunted(seed)
}

test "dead rows change no number beside a stunted row whose vines nearly touch, like a strip" {
  expect_true_rows_with_dead_and_stunted(each(2211, 3922, 4528, 5302, 5663))
}

fn expect_true_rows_with_dead_and_stunted(seed: u16) {
  var rng = random.new(seed)
  drawn = any_vineyard(seed, 4 + rng.below(7), 10 + rng.below(5))
  var dead = List<Int>()
  while dead.is_empty() or not shows_its_spacing(drawn.rows, dead) {
    dead = List.filled_by(drawn.rows / 2, _ => 1 + rng.below(drawn.rows))
  }

  vineyard = Vineyard {
    ..drawn.without_rows(dead),
    last_vigorous_row: 1 + rng.below(drawn.rows),
    stunting: 0.6 + 0.2 * rng.float(),
  }

  plan = Plan(survey_of(vineyard.paint(), :spaced(drawn.plant_spacing)).layout)
  expect plan.layout.rows.size == vineyard.rows
  for row in 1..=vineyard.rows { expect plan.place_at(vineyard.center_of(row, 5))?.row == row }
}

test "a dead stretch across a block neither turns its rows nor hides them" {
  vineyard = Vineyard { direction: 20.0, rows: each(10, 4), plants: 20, row_spacing: 2.0 }
  expect_surveyed_truly(vineyard.hedge().without_plants(6, 10))
}

test "the two ends of a block whose middle is dead aren't joined a row apart" {
  vineyard = Vineyard { ..any_vineyard(4147, 4, 12), canopy_width: 1.6 }
  expect_surveyed_truly(vineyard.without_plants(4, 6), excusing: shifts_and_green_gaps)
}

test "a dead stretch across up to half of a block changes no number" (seed: u16) {
  var rng = random.new(seed)
  drawn = any_vineyard(seed, 4 + rng.below(8), 12 + rng.below(12))

  // The less soil there is between the rows, the more the dead stretch stands out.
  canopy_width = min(drawn.row_spacing * (0.35 + 0.15 * rng.float()), 1.6)
  count = drawn.plants / 2 - rng.below(4)
  first = 1 + rng.below(drawn.plants - count + 1)
  expect_surveyed_truly(
    Vineyard { ..drawn, canopy_width }.without_plants(first, count),
    excusing: shifts_and_green_gaps,
  )
}
