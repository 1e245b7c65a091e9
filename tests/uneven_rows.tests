// Rows that are broken, narrow, stunted or overgrown by a patch of weeds. The drawn tests are the
// limits that README.md gives for those.

import random
import ./support/blocks { any_block, planted }
import ./support/calls { survey_of }
import ./support/truth { Excuse, expect_surveyed_truly, expect_true_table, shifts_and_green_gaps }
import /src/geometry { Meters }
import /src/table { Scoring }
import /src/vineyard { Break, Narrowing, Patch, Vineyard, any_vineyard }
import /vines { Planting, Settings }

// Surveys a block with its rows at 0 degrees and at 20, given its row spacing and not.
fn expect_true_at_each_angle(block: Vineyard, excusing: [Excuse] = []) {
  vineyard = Vineyard { ..block, direction: each(0.0, 20.0) }
  sketch = vineyard.paint()
  for planting in [Planting.spaced(1.2), :spaced_with_rows(1.2, 2.5)] {
    expect_true_table(vineyard, sketch, survey_of(sketch, planting), excusing)
  }
}

// Draws a block that has lost a few vines, with its mask just where README.md says.
fn any_true_block(seed: u16, edit rng: random.Rng) -> Vineyard {
  drawn = any_block(seed, 2 + rng.below(4), 12 + rng.below(10)).without_any(rng.below(6))
  Vineyard { ..drawn, end_margin: drawn.plant_spacing / 2.0 }
}

// Gives this plant spacing, and half of the time the row spacing too.
fn any_planting(vineyard: Vineyard, given: Meters, edit rng: random.Rng) -> Planting {
  if rng.chance(0.5) { :spaced(given) } else { :spaced_with_rows(given, vineyard.row_spacing) }
}

// Row 4 has 20 cm of bare soil just before the trunk of plant 10.
fn broken_hedges() -> Vineyard {
  breaks = [Break { row: 4, start: 9.0 * 1.2 - 0.2, length: 0.2 }]
  Vineyard { ..planted(8, 20).hedge(), canopy_width: 0.9, breaks }
}

test "a short break in a hedge changes no number" { expect_true_at_each_angle(broken_hedges()) }

test "one break in a hedge doesn't hide a missing vine, and nor do three" {
  one = broken_hedges().without((4, 16))
  more = [2.0, 5.0].map(before => Break { row: 4, start: before * 1.2 + 0.3, length: 0.2 })
  expect_true_at_each_angle(each(one, Vineyard { ..one, breaks: one.breaks + more }))
}

test "a break at the mask's edge isn't where its hedge ends" {
  breaks = [Break { row: 2, start: each(-0.6, 11.1), length: 0.3 }]
  expect_true_at_each_angle(Vineyard { ..planted(3, 10).hedge(), breaks })
}

test "posts that break every hedge at every few vines aren't the seams between them" {
  (apart, offset) = (each(2.4, 3.6, 5.0), each(-0.1, 0.2))
  breaks = List.filled_by(4 * 7, index => {
    Break { row: index / 7 + 1, start: F64(index % 7) * apart + offset, length: 0.2 }
  })

  expect_true_at_each_angle(Vineyard { ..planted(4, 16).hedge(), breaks })
}

test "a few breaks that happen to fit a far spacing aren't taken for seams" {
  starts = [0.4, 3.16, 5.92, 7.3, 10.06, 14.2, 15.58, 19.72]
  breaks = starts.map(start => Break { row: 2, start, length: 0.2 })
  expect_true_at_each_angle(Vineyard { ..planted(3, 20).hedge(), breaks })
}

// Breaks a row in some places, out to its ends. They're often a whole quarter of a spacing long,
// and are at least that far apart.
fn with_any_breaks(vineyard: Vineyard, row: Int, count: Int, edit rng: random.Rng) -> Vineyard {
  spacing = vineyard.plant_spacing
  var breaks = List<Break>()
  while breaks.size < count {
    start = spacing * ((F64(vineyard.plants) + 0.25) * rng.float() - 0.75)
    if breaks.all(other => (other.start - start).abs() > spacing / 2.0) {
      breaks.push(Break { row, start, length: spacing * min(0.05 + 0.3 * rng.float(), 0.25) })
    }
  }

  Vineyard { ..vineyard, breaks: vineyard.breaks + breaks }
}

test "breaks of up to a quarter of a spacing, anywhere in any hedge, change nothing" (seed: u16) {
  var rng = random.new(seed)
  var vineyard = any_true_block(seed, edit rng).hedge()
  for row in 1..=vineyard.rows {
    vineyard = with_any_breaks(vineyard, row, rng.below(vineyard.plants / 4 + 1), edit rng)
  }

  planting = any_planting(vineyard, vineyard.plant_spacing, edit rng)
  expect_surveyed_truly(vineyard, planting, excusing: [:shift, :narrow_gap, :unscored_at_break])
}

test "short breaks in hedges don't stop the gaps from correcting the spacing" (seed: u16) {
  var rng = random.new(seed)
  drawn = any_block(seed, 2, 40 + rng.below(10)).hedge().without_any(16)
  var vineyard = Vineyard { ..drawn, end_margin: drawn.plant_spacing / 2.0 }
  for row in 1..=2 { vineyard = with_any_breaks(vineyard, row, 5, edit rng) }
  given = drawn.plant_spacing * (0.98 + 0.04 * rng.float())
  planting = any_planting(vineyard, given, edit rng)
  expect_surveyed_truly(vineyard, planting, excusing: [:shift, :narrow_gap, :unscored_at_break])
}

test "a hedge that's 45 cm wide for half its length keeps its places, and shows a gap there" {
  from = 9.0 * 1.2 + 0.15
  narrowings = [Narrowing { row: 4, from, to: from + 0.001, width: 0.45 }]
  vineyard = Vineyard { ..planted(8, 20).hedge(), canopy_width: 1.2, narrowings }
  expect_true_at_each_angle(each(vineyard, vineyard.without((4, 16))))
}

test "a narrow vine keeps its temperature in a hedge with no gap, if the mask is a little wide" {
  from = 8.5 * 1.2
  narrowings = [Narrowing { row: 2, from, to: from - 0.001, width: 0.4 }]
  hedges = Vineyard { ..planted(4, 20).hedge(), canopy_width: 1.2, end_margin: 0.74, narrowings }
  expect_true_at_each_angle(hedges.without((1, 6)).without((4, 13)))
}

test "any hedge may narrow to a third of its width, suddenly or gradually, down to 40 cm" (
  seed: u16,
) {
  var rng = random.new(seed)
  drawn = any_true_block(seed, edit rng).hedge()
  canopy_width = min(0.9 + 0.9 * rng.float(), 0.55 * drawn.row_spacing)
  length = F64(drawn.plants) * drawn.plant_spacing
  narrowings = List.filled_by(drawn.rows, index => {
    from = length * rng.float()
    stretch = [0.001, length * rng.float()][rng.below(2)] * [-1.0, 1.0][rng.below(2)]
    Narrowing { row: index + 1, from, to: from + stretch, width: max(canopy_width / 3.0, 0.4) }
  })

  vineyard = Vineyard { ..drawn, canopy_width, narrowings: narrowings.filter(_ => rng.chance(0.6)) }

  // The narrowest vines have only a few clean pixels.
  settings = Settings { scoring: Scoring { min_pixels: 1 } }
  planting = any_planting(vineyard, vineyard.plant_spacing, edit rng)
  excusing: List<Excuse> = [:shift, :narrow_gap]
  expect_surveyed_truly(vineyard, planting, excusing, settings)
}

test "vigorous and stunted rows in one block keep their numbers and temperatures" (seed: u16) {
  expect_true_with_stunted_rows(seed)
}

test "rows that barely close keep their numbers among hedges that grow far into their gaps" {
  expect_true_with_stunted_rows(each(170, 1456, 1535, 6357, 8112, 23_823))
}

fn expect_true_with_stunted_rows(seed: u16) {
  var rng = random.new(seed)
  drawn = any_vineyard(seed, 4 + rng.below(5), 15 + rng.below(10)).without_any(12)
  vineyard = Vineyard {
    ..drawn,
    canopy_length: drawn.plant_spacing * (1.2 + 0.2 * rng.float()),
    last_vigorous_row: 1 + rng.below(drawn.rows - 1),
    stunting: 0.6 + 0.3 * rng.float(),
  }

  // The smallest vines have only a few clean pixels.
  settings = Settings { scoring: Scoring { min_pixels: 1 } }
  expect_surveyed_truly(vineyard, excusing: shifts_and_green_gaps, settings: settings)
}

test "a patch of weeds on three small vines of twenty leaves the others as they were" {
  patch = Patch { along: 9.0 * 1.2, across: 3.0 * 2.5, length: 3.0, width: 3.0 }
  vineyard = Vineyard { ..planted(8, 20), canopy_length: 0.5, canopy_width: 0.5, patch }
  places = List.filled_by(160, index => (index / 20 + 1, index % 20 + 1))
  expect places.filter(((row, plant)) => vineyard.has_patch_at(row, plant))
    == [(4, 9), (4, 10), (4, 11)]
  weedy = each(vineyard, vineyard.without((4, 16)))
  expect_true_at_each_angle(weedy, excusing: [:temperature_in_patch])
}

test "a patch of weeds that's as wide as three rows, or fills a lone row's mask, changes no number" {
  (rows, across) = each((4, 2.5), (1, 0.0))
  patch = Patch { along: 9.0 * 1.2, across, length: 6.4, width: 6.4 }
  vineyard = Vineyard { ..planted(rows, 20), canopy_length: 0.5, canopy_width: 0.5, patch }
  expect_true_at_each_angle(vineyard, excusing: [:temperature_in_patch])
}

test "any patch of weeds on up to a quarter of a row's separate vines changes no number" (
  seed: u16,
) {
  var rng = random.new(seed)
  drawn = any_block(seed, 3 + rng.below(3), 12 + rng.below(13)).without_any(rng.below(4))
  (spacing, size) = (drawn.plant_spacing, 0.55 + 0.2 * rng.float())

  // It's often as long as it can be, and round, so that it covers other rows too.
  longest = F64(drawn.plants / 4) * spacing - 1.1 * size
  length = longest * min(0.3 + rng.float(), 1.0)
  patch = Patch {
    along: F64(drawn.plants - 1) * spacing * rng.float(),
    across: F64(rng.below(drawn.rows)) * drawn.row_spacing + length * (rng.float() - 0.5) / 3.0,
    length,
    width: length * min(0.5 + rng.float(), 1.0),
  }

  // The smallest vines have only a few clean pixels.
  settings = Settings { scoring: Scoring { min_pixels: 1 } }
  vineyard = Vineyard { ..drawn, canopy_length: size, canopy_width: size, patch }
  planting = any_planting(vineyard, spacing, edit rng)
  excusing: List<Excuse> = [:shift, :narrow_gap, :gap_in_patch, :temperature_in_patch]
  expect_surveyed_truly(vineyard, planting, excusing, settings)
}
