import random
import ./src/layout { Row }
import ./src/sketch { Sketch }
import ./src/table { Condition }
import ./src/vineyard { Break, Narrowing, Patch, Vineyard, any_vineyard, leaf_temperature }
import ./tests/support/blocks { any_block, planted }
import ./tests/support/calls { block, flight_of, survey_of }
import ./tests/support/truth {
  Excuse, expect_surveyed_truly, expect_true_table, shifts_and_green_gaps,
}

test "each vine gets its own leaf temperature, and each gap is listed" {
  missing: List<(Int, Int)> = [(1, 1), (2, 4), (2, 5), (5, 10)]
  vineyard = Vineyard { direction: each(0.0, 37.0, 90.0), missing }
  found = survey_of(each(vineyard, vineyard.hedge()).paint())
  expect found.vines.size == 50
  expect found.reference == Reference { cool: 28.0, hot: 33.0 }
  for vine in found.vines {
    degrees = leaf_temperature(vine.row, vine.plant)
    if missing.has((vine.row, vine.plant)) {
      expect vine.condition == :missing
    } else {
      expect vine.condition is :scored(stress, temperature)
        and temperature == degrees
        and F64(stress) == 20.0 * (degrees - 28.0)
    }
  }
}

test "heating every pixel that isn't wholly leaf changes nothing" {
  sketch = Vineyard { direction: 37.0 }.paint()
  var heated = copy sketch
  for index, red in sketch.red {
    // The painter gives a leaf a red of 0.04, give or take 0.005.
    if red > 0.045 { heated.thermal[index] = 99.0 }
  }

  expect survey_of(heated) == survey_of(sketch)
}

test "young vines are present, but too small to score" {
  found = survey_of(Vineyard { canopy_length: 0.35, canopy_width: 0.35 }.paint())
  expect found.vines.map(vine => vine.condition) == List.filled(50, Condition.too_few_pixels)
}

// Surveys two vines that are a degree apart, and a third whose pixels are all half soil.
fn three_vines(settings: Settings) -> Survey {
  row = Row { across: 2.5, first_plant: 4.0, plants: 3 }
  layout = Layout { direction: 0.0, plant_spacing: 8.0, reach: 2.5, rows: [row] }
  survey_of(Sketch(List.filled(5, ".111111..222222..++++++.")), :known(layout), settings)
}

test "the default settings are those that README.md gives" {
  expect Settings {} == Settings {
    thresholds: Thresholds { green_ndvi: 0.4, leaf_ndvi: 0.7, leaf_margin: 1 },
    scoring: Scoring { min_pixels: 10, min_spread: 200 },
    thermal_units: ThermalUnits { scale: 1.0, offset: 0.0 },
  }
}

test "the caller's thresholds decide what's green and what's wholly leaf" {
  (thresholds, clean_pixels, third) = each<(Thresholds, List<Int>, Condition)>(
    (Thresholds {}, [12, 12, 0], :too_few_pixels),
    (Thresholds { green_ndvi: 0.6 }, [12, 12, 0], :missing),
    (Thresholds { leaf_ndvi: 0.5 }, [12, 12, 12], :scored(stress: 100, leaf_temperature: 40.0)),
    (Thresholds { leaf_margin: 0 }, [30, 30, 0], :too_few_pixels),
  )

  found = three_vines(Settings { thresholds })
  expect found.vines.map(vine => Int(vine.clean_pixels)) == clean_pixels
  expect found.vines[2].condition == third
}

test "the caller's scoring decides which vines are scored, and on what scale" {
  (scoring, reference, second) = each<(Scoring, Reference?, Condition)>(
    (Scoring { min_pixels: 13 }, none, :too_few_pixels),
    (Scoring { min_pixels: 12 }, Reference { cool: 31.0, hot: 33.0 }, :scored(50, 32.0)),
    (Scoring { min_spread: 50 }, Reference { cool: 31.0, hot: 32.0 }, :scored(100, 32.0)),
    (Scoring { min_spread: 1000 }, Reference { cool: 31.0, hot: 41.0 }, :scored(10, 32.0)),
  )

  found = three_vines(Settings { scoring })
  expect found.reference == reference
  expect found.vines[1].condition == second
}

test "the caller's thresholds are used to find the rows too" {
  // The painter's leaves have an NDVI of under 0.9.
  settings = Settings { thresholds: Thresholds { green_ndvi: 0.9, leaf_ndvi: 0.9 } }
  expect survey(flight_of(Vineyard {}.paint()), [block(1)], settings) is [:no_rows]
}

test "a saved layout keeps every number, even when the block is bare or the pixels are finer" {
  vineyard = Vineyard { direction: 37.0 }
  before = survey_of(vineyard.paint())
  later = each(vineyard.without_rows([1, 2, 3, 4, 5]), Vineyard { ..vineyard, pixel_size: 0.098 })
  after = survey_of(later.paint(), :known(before.layout))
  expect after.vines.map(vine => (vine.row, vine.plant, vine.center))
    == before.vines.map(vine => (vine.row, vine.plant, vine.center))
  expect after.vines.count(vine => vine.condition == :missing) == later.missing.size
}

test "a hotter block beside it doesn't change a block's scores" {
  var sketch = Vineyard { rows: 6 }.paint()
  lower_half = sketch.red.size / 2
  for edit id in sketch.block_ids[lower_half..] { id *= 2 }
  before = survey(flight_of(sketch), [block(1), block(2)], Settings {})
  for edit degrees in sketch.thermal[lower_half..] { degrees += 8.0 }
  after = survey(flight_of(sketch), [block(1), block(2)], Settings {})

  expect after[0] == before[0]
  (:surveyed(mild), :surveyed(hot)) = (before[1], after[1]) else panic("block 2 has rows")
  expect mild.vines.size == 30
  expect mild.reference == Reference { cool: 28.0, hot: 33.0 }
  expect hot.reference == Reference { cool: 36.0, hot: 41.0 }
}

test "nothing past a block's leaf margin changes its rows, numbers or scores" (
  seed: u16,
  direction: u8,
  is_hedge: Bool,
) {
  vineyard = Vineyard { direction: F64(direction), plants: 8 }.uneven(seed).without_any(4)
  var sketch = (if is_hedge { vineyard.hedge() } else { vineyard }).paint()

  // The edge between blocks 1 and 2 cuts through vines.
  cut = Int(sketch.height) * 2 / 3 * sketch.width
  for edit id in sketch.block_ids[cut..] { id *= 2 }

  var rng = random.new(seed), other = copy sketch
  for index, id in sketch.block_ids {
    if id == 1 { continue }
    other.block_ids[index] = u16(2 + rng.below(2))
    other.thermal[index] = F32(60.0 * rng.float())
    if not is_beside_block_1(sketch, index) {
      other.red[index] = F32(0.2 * rng.float())
      other.near_infrared[index] = F32(0.6 * rng.float())
    }
  }

  outcomes = survey(flight_of(other), [block(3), block(1)], Settings {})
  expect outcomes[1] == :surveyed(survey_of(sketch))

  blocks = [Block { id: 1, planting: :spaced_with_rows(1.2, 2.5) }]
  expect survey(flight_of(other), blocks, Settings {})
    == survey(flight_of(sketch), blocks, Settings {})
}

fn is_beside_block_1(sketch: Sketch, index: Int) -> Bool {
  [index - sketch.width, index, index + sketch.width].any(at => {
    [at - 1, at, at + 1].any(near => sketch.block_ids.get(near) == 1)
  })
}

test "a block that's absent or bare doesn't stop the others" {
  sketch = Vineyard {}.paint()
  outcomes = survey(flight_of(sketch), [block(9), block(0), block(1)], Settings {})
  expect outcomes is [:not_in_flight, :no_rows, :surveyed(_)]
}

test "bad input is refused" {
  sketch = Sketch(["##", ".."])
  flight = Flight { ..flight_of(sketch), pixel_size: 0.1 }
  expect survey(Flight { ..flight, thermal: [] }, [], Settings {}) fails :wrong_size("thermal", 0)
  expect survey(
    Flight { ..flight, width: u32.max_value(), height: u32.max_value() },
    [],
    Settings {},
  ) fails :wrong_size("red", 4)
  expect survey(flight, [block(1), block(2), block(1)], Settings {}) fails :repeated_block(1)
  expect survey(flight_of(sketch), [block(1)], Settings {}) fails :too_coarse(1)

  saved = Block { id: 1, planting: :known(survey_of(Vineyard {}.paint()).layout) }
  expect survey(flight_of(sketch), [saved], Settings {}) fails :too_coarse(1)
}

test "a row spacing under two pixels is refused, as a plant spacing is" {
  flight = flight_of(Vineyard { pixel_size: 0.05 }.paint())
  planting = each<Planting>(:spaced_with_rows(1.2, 0.09), :spaced_with_rows(0.09, 2.5))
  expect survey(flight, [Block { id: 1, planting }], Settings {}) fails :too_coarse(1)
  expect survey(
    flight,
    [Block { id: 1, planting: :spaced_with_rows(1.2, 0.1) }],
    Settings {},
  ) succeeds
}

test "any image gives an outcome, and no pixel is counted twice" (
  width: u8,
  height: u8,
  seed: u16,
  spacing: u8,
  row_spacing: u8?,
  scale: u8,
) {
  var rng = random.new(seed)
  (period, lean, noise) = (rng.between(2, 12), rng.float(), rng.float() * rng.float())
  lines = List.filled_by(height % 48 + 1, y => {
    List
      .filled_by(width % 48 + 1, x => {
        stripe = ((F64(y) + lean * F64(x)) / F64(period)).floor_mod(1.0) < 0.5
        if rng.chance(noise) {
          ["#", ".", "+", "?", "X", "_"][rng.below(6)]
        } else if stripe {
          "#"
        } else {
          "."
        }
      })
      .join("")
  })

  pixel_size = [0.000001, 0.1, 1.0, 3000.0][scale % 4]
  sketch = Sketch { ..Sketch(lines.map(line => line[..])), pixel_size }
  plants = pixel_size * (2.0 + F64(spacing) / 8.0)
  planting: Planting = match row_spacing {
    some(rows) => :spaced_with_rows(plants, pixel_size * (2.0 + F64(rows) / 16.0))
    none => :spaced(plants)
  }

  settings = Settings { thresholds: Thresholds { leaf_margin: 0 } }
  outcomes = survey(flight_of(sketch), [Block { id: 1, planting }], settings)
  counted = if outcomes[0] is :surveyed(found) {
    found.vines.sum(vine => vine.clean_pixels)
  } else {
    0
  }

  expect counted <= lines.sum(line => line.count("#"))
}

test "vigorous and stunted rows in one block keep their numbers and temperatures" (seed: u16) {
  expect_true_with_stunted_rows(seed)
}

test "rows that barely close keep their numbers among hedges that grow far into their gaps" {
  expect_true_with_stunted_rows(each(170, 1456, 1535, 6357, 8112, 23_823))
}

fn expect_true_with_stunted_rows(seed: u16) {
  var rng = random.new(seed)
  drawn = any_vineyard(seed, 4 + rng.below(5), 15 + rng.below(10)).without_any(12)
  vineyard = Vineyard {
    ..drawn,
    canopy_length: drawn.plant_spacing * (1.2 + 0.2 * rng.float()),
    last_vigorous_row: 1 + rng.below(drawn.rows - 1),
    stunting: 0.6 + 0.3 * rng.float(),
  }

  // The smallest vines have only a few clean pixels.
  settings = Settings { scoring: Scoring { min_pixels: 1 } }
  expect_surveyed_truly(vineyard, excusing: shifts_and_green_gaps, settings: settings)
}

test "the default settings for a thermal grid differ only in that a score takes 3 pixels" {
  expect ThermalSettings {}.in_general() == Settings { scoring: Scoring { min_pixels: 3 } }
}

// Surveys a block with its rows at 0 degrees and at 20, given its row spacing and not.
fn expect_true_at_each_angle(block: Vineyard, excusing: [Excuse] = []) {
  vineyard = Vineyard { ..block, direction: each(0.0, 20.0) }
  sketch = vineyard.paint()
  for planting in [Planting.spaced(1.2), :spaced_with_rows(1.2, 2.5)] {
    expect_true_table(vineyard, sketch, survey_of(sketch, planting), excusing)
  }
}

// Row 4 has 20 cm of bare soil just before the trunk of plant 10.
fn broken_hedges() -> Vineyard {
  breaks = [Break { row: 4, start: 9.0 * 1.2 - 0.2, length: 0.2 }]
  Vineyard { ..planted(8, 20).hedge(), canopy_width: 0.9, breaks }
}

test "a short break in a hedge changes no number" { expect_true_at_each_angle(broken_hedges()) }

test "one break in a hedge doesn't hide a missing vine, and nor do three" {
  one = broken_hedges().without((4, 16))
  more = [2.0, 5.0].map(before => Break { row: 4, start: before * 1.2 + 0.3, length: 0.2 })
  expect_true_at_each_angle(each(one, Vineyard { ..one, breaks: one.breaks + more }))
}

// Draws a block that has lost a few vines, with its mask just where README.md says.
fn any_true_block(seed: u16, edit rng: random.Rng) -> Vineyard {
  drawn = any_block(seed, 2 + rng.below(4), 12 + rng.below(10)).without_any(rng.below(6))
  Vineyard { ..drawn, end_margin: drawn.plant_spacing / 2.0 }
}

// Gives this plant spacing, and half of the time the row spacing too.
fn any_planting(vineyard: Vineyard, given: Meters, edit rng: random.Rng) -> Planting {
  if rng.chance(0.5) { :spaced(given) } else { :spaced_with_rows(given, vineyard.row_spacing) }
}

// Breaks a row in some places, out to its ends. They're often a whole quarter of a spacing long,
// and are at least that far apart.
fn with_any_breaks(vineyard: Vineyard, row: Int, count: Int, edit rng: random.Rng) -> Vineyard {
  spacing = vineyard.plant_spacing
  var breaks = List<Break>()
  while breaks.size < count {
    start = spacing * ((F64(vineyard.plants) + 0.25) * rng.float() - 0.75)
    if breaks.all(other => (other.start - start).abs() > spacing / 2.0) {
      breaks.push(Break { row, start, length: spacing * min(0.05 + 0.3 * rng.float(), 0.25) })
    }
  }

  Vineyard { ..vineyard, breaks: vineyard.breaks + breaks }
}

test "breaks of up to a quarter of a spacing, anywhere in any hedge, change nothing" (seed: u16) {
  var rng = random.new(seed)
  var vineyard = any_true_block(seed, edit rng).hedge()
  for row in 1..=vineyard.rows {
    vineyard = with_any_breaks(vineyard, row, rng.below(vineyard.plants / 4 + 1), edit rng)
  }

  planting = any_planting(vineyard, vineyard.plant_spacing, edit rng)
  expect_surveyed_truly(vineyard, planting, excusing: [:shift, :narrow_gap, :unscored_at_break])
}

test "short breaks in hedges don't stop the gaps from correcting the spacing" (seed: u16) {
  var rng = random.new(seed)
  drawn = any_block(seed, 2, 40 + rng.below(10)).hedge().without_any(16)
  var vineyard = Vineyard { ..drawn, end_margin: drawn.plant_spacing / 2.0 }
  for row in 1..=2 { vineyard = with_any_breaks(vineyard, row, 5, edit rng) }
  given = drawn.plant_spacing * (0.98 + 0.04 * rng.float())
  planting = any_planting(vineyard, given, edit rng)
  expect_surveyed_truly(vineyard, planting, excusing: [:shift, :narrow_gap, :unscored_at_break])
}

test "a break at the mask's edge isn't where its hedge ends" {
  breaks = [Break { row: 2, start: each(-0.6, 11.1), length: 0.3 }]
  expect_true_at_each_angle(Vineyard { ..planted(3, 10).hedge(), breaks })
}

test "posts that break every hedge at every few vines aren't the seams between them" {
  (apart, offset) = (each(2.4, 3.6, 5.0), each(-0.1, 0.2))
  breaks = List.filled_by(4 * 7, index => {
    Break { row: index / 7 + 1, start: F64(index % 7) * apart + offset, length: 0.2 }
  })

  expect_true_at_each_angle(Vineyard { ..planted(4, 16).hedge(), breaks })
}

test "a hedge that's 45 cm wide for half its length keeps its places, and shows a gap there" {
  from = 9.0 * 1.2 + 0.15
  narrowings = [Narrowing { row: 4, from, to: from + 0.001, width: 0.45 }]
  vineyard = Vineyard { ..planted(8, 20).hedge(), canopy_width: 1.2, narrowings }
  expect_true_at_each_angle(each(vineyard, vineyard.without((4, 16))))
}

test "any hedge may narrow to a third of its width, suddenly or gradually, down to 40 cm" (
  seed: u16,
) {
  var rng = random.new(seed)
  drawn = any_true_block(seed, edit rng).hedge()
  canopy_width = min(0.9 + 0.9 * rng.float(), 0.55 * drawn.row_spacing)
  length = F64(drawn.plants) * drawn.plant_spacing
  narrowings = List.filled_by(drawn.rows, index => {
    from = length * rng.float()
    stretch = [0.001, length * rng.float()][rng.below(2)] * [-1.0, 1.0][rng.below(2)]
    Narrowing { row: index + 1, from, to: from + stretch, width: max(canopy_width / 3.0, 0.4) }
  })

  vineyard = Vineyard { ..drawn, canopy_width, narrowings: narrowings.filter(_ => rng.chance(0.6)) }

  // The narrowest vines have only a few clean pixels.
  settings = Settings { scoring: Scoring { min_pixels: 1 } }
  planting = any_planting(vineyard, vineyard.plant_spacing, edit rng)
  excusing: List<Excuse> = [:shift, :narrow_gap]
  expect_surveyed_truly(vineyard, planting, excusing, settings)
}

test "a patch of weeds on three small vines of twenty leaves the others as they were" {
  patch = Patch { along: 9.0 * 1.2, across: 3.0 * 2.5, length: 3.0, width: 3.0 }
  vineyard = Vineyard { ..planted(8, 20), canopy_length: 0.5, canopy_width: 0.5, patch }
  places = List.filled_by(160, index => (index / 20 + 1, index % 20 + 1))
  expect places.filter(((row, plant)) => vineyard.has_weeds_at(row, plant))
    == [(4, 9), (4, 10), (4, 11)]
  weedy = each(vineyard, vineyard.without((4, 16)))
  expect_true_at_each_angle(weedy, excusing: [:temperature_in_patch])
}

test "any patch of weeds on up to a quarter of a row's separate vines changes no number" (
  seed: u16,
) {
  var rng = random.new(seed)
  drawn = any_block(seed, 3 + rng.below(3), 12 + rng.below(13)).without_any(rng.below(4))
  (spacing, size) = (drawn.plant_spacing, 0.55 + 0.2 * rng.float())

  // It's often as long as it can be, and round, so that it covers other rows too.
  longest = F64(drawn.plants / 4) * spacing - 1.1 * size
  length = longest * min(0.3 + rng.float(), 1.0)
  patch = Patch {
    along: F64(drawn.plants - 1) * spacing * rng.float(),
    across: F64(rng.below(drawn.rows)) * drawn.row_spacing + length * (rng.float() - 0.5) / 3.0,
    length,
    width: length * min(0.5 + rng.float(), 1.0),
  }

  // The smallest vines have only a few clean pixels.
  settings = Settings { scoring: Scoring { min_pixels: 1 } }
  vineyard = Vineyard { ..drawn, canopy_length: size, canopy_width: size, patch }
  planting = any_planting(vineyard, spacing, edit rng)
  excusing: List<Excuse> = [:shift, :narrow_gap, :gap_in_patch, :temperature_in_patch]
  expect_surveyed_truly(vineyard, planting, excusing, settings)
}

test "a patch of weeds that's as wide as three rows, or fills a lone row's mask, changes no number" {
  (rows, across) = each((4, 2.5), (1, 0.0))
  patch = Patch { along: 9.0 * 1.2, across, length: 6.4, width: 6.4 }
  vineyard = Vineyard { ..planted(rows, 20), canopy_length: 0.5, canopy_width: 0.5, patch }
  expect_true_at_each_angle(vineyard, excusing: [:temperature_in_patch])
}

test "a narrow vine keeps its temperature in a hedge with no gap, if the mask is a little wide" {
  from = 8.5 * 1.2
  narrowings = [Narrowing { row: 2, from, to: from - 0.001, width: 0.4 }]
  hedges = Vineyard { ..planted(4, 20).hedge(), canopy_width: 1.2, end_margin: 0.74, narrowings }
  expect_true_at_each_angle(hedges.without((1, 6)).without((4, 13)))
}

test "a few breaks that happen to fit a far spacing aren't taken for seams" {
  starts = [0.4, 3.16, 5.92, 7.3, 10.06, 14.2, 15.58, 19.72]
  breaks = starts.map(start => Break { row: 2, start, length: 0.2 })
  expect_true_at_each_angle(Vineyard { ..planted(3, 20).hedge(), breaks })
}
