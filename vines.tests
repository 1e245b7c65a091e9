import random
import ./src/layout { Row }
import ./src/sketch { Sketch }
import ./src/table { Condition }
import ./src/vineyard { Vineyard, leaf_temperature }
import ./tests/support/calls { block, flight_of, survey_of }

test "each vine gets its own leaf temperature, and each gap is listed" {
  missing: List<(Int, Int)> = [(1, 1), (2, 4), (2, 5), (5, 10)]
  vineyard = Vineyard { direction: each(0.0, 37.0, 90.0), missing }
  found = survey_of(each(vineyard, vineyard.hedge()).paint())
  expect found.vines.size == 50
  expect found.reference == Reference { cool: 28.0, hot: 33.0 }
  for vine in found.vines {
    degrees = leaf_temperature(vine.row, vine.plant)
    if missing.has((vine.row, vine.plant)) {
      expect vine.condition == :missing
    } else {
      expect vine.condition is :scored(stress, temperature)
        and temperature == degrees
        and F64(stress) == 20.0 * (degrees - 28.0)
    }
  }
}

test "heating every pixel that isn't wholly leaf changes nothing" {
  sketch = Vineyard { direction: 37.0 }.paint()
  var heated = copy sketch
  for index, red in sketch.red {
    // The painter gives a leaf a red of 0.04, give or take 0.005.
    if red > 0.045 { heated.thermal[index] = 99.0 }
  }

  expect survey_of(heated) == survey_of(sketch)
}

test "young vines are present, but too small to score" {
  found = survey_of(Vineyard { canopy_length: 0.35, canopy_width: 0.35 }.paint())
  expect found.vines.map(vine => vine.condition) == List.filled(50, Condition.too_few_pixels)
}

// Surveys two vines that are a degree apart, and a third whose pixels are all half soil.
fn three_vines(settings: Settings) -> Survey {
  row = Row { across: 2.5, first_plant: 4.0, plants: 3 }
  layout = Layout { direction: 0.0, plant_spacing: 8.0, reach: 2.5, rows: [row] }
  survey_of(Sketch(List.filled(5, ".111111..222222..++++++.")), :known(layout), settings)
}

test "the default settings are those that README.md gives" {
  expect Settings {} == Settings {
    thresholds: Thresholds { green_ndvi: 0.4, leaf_ndvi: 0.7, leaf_margin: 1 },
    scoring: Scoring { min_pixels: 10, min_spread: 200 },
    thermal_units: ThermalUnits { scale: 1.0, offset: 0.0 },
  }
}

test "the default settings for a thermal grid differ only in that a score takes 3 pixels" {
  expect ThermalSettings {}.to_settings() == Settings { scoring: Scoring { min_pixels: 3 } }
}

test "the caller's thresholds decide what's green and what's wholly leaf" {
  (thresholds, clean_pixels, third) = each<(Thresholds, List<Int>, Condition)>(
    (Thresholds {}, [12, 12, 0], :too_few_pixels),
    (Thresholds { green_ndvi: 0.6 }, [12, 12, 0], :missing),
    (Thresholds { leaf_ndvi: 0.5 }, [12, 12, 12], :scored(stress: 100, leaf_temperature: 40.0)),
    (Thresholds { leaf_margin: 0 }, [30, 30, 0], :too_few_pixels),
  )

  found = three_vines(Settings { thresholds })
  expect found.vines.map(vine => Int(vine.clean_pixels)) == clean_pixels
  expect found.vines[2].condition == third
}

test "the caller's scoring decides which vines are scored, and on what scale" {
  (scoring, reference, second) = each<(Scoring, Reference?, Condition)>(
    (Scoring { min_pixels: 13 }, none, :too_few_pixels),
    (Scoring { min_pixels: 12 }, Reference { cool: 31.0, hot: 33.0 }, :scored(50, 32.0)),
    (Scoring { min_spread: 50 }, Reference { cool: 31.0, hot: 32.0 }, :scored(100, 32.0)),
    (Scoring { min_spread: 1000 }, Reference { cool: 31.0, hot: 41.0 }, :scored(10, 32.0)),
  )

  found = three_vines(Settings { scoring })
  expect found.reference == reference
  expect found.vines[1].condition == second
}

test "the caller's thresholds are used to find the rows too" {
  // The painter's leaves have an NDVI of under 0.9.
  settings = Settings { thresholds: Thresholds { green_ndvi: 0.9, leaf_ndvi: 0.9 } }
  expect survey(flight_of(Vineyard {}.paint()), [block(1)], settings) is [:no_rows]
}

test "a hotter block beside it doesn't change a block's scores" {
  var sketch = Vineyard { rows: 6 }.paint()
  lower_half = sketch.red.size / 2
  for edit id in sketch.block_ids[lower_half..] { id *= 2 }
  before = survey(flight_of(sketch), [block(1), block(2)], Settings {})
  for edit degrees in sketch.thermal[lower_half..] { degrees += 8.0 }
  after = survey(flight_of(sketch), [block(1), block(2)], Settings {})

  expect after[0] == before[0]
  (:surveyed(mild), :surveyed(hot)) = (before[1], after[1]) else panic("block 2 has rows")
  expect mild.vines.size == 30
  expect mild.reference == Reference { cool: 28.0, hot: 33.0 }
  expect hot.reference == Reference { cool: 36.0, hot: 41.0 }
}

test "nothing past a block's leaf margin changes its rows, numbers or scores" (
  seed: u16,
  direction: u8,
  is_hedge: Bool,
) {
  vineyard = Vineyard { direction: F64(direction), plants: 8 }.uneven(seed).without_any(4)
  var sketch = (if is_hedge { vineyard.hedge() } else { vineyard }).paint()

  // The edge between blocks 1 and 2 cuts through vines.
  cut = Int(sketch.height) * 2 / 3 * sketch.width
  for edit id in sketch.block_ids[cut..] { id *= 2 }

  var rng = random.new(seed), other = copy sketch
  for index, id in sketch.block_ids {
    if id == 1 { continue }
    other.block_ids[index] = u16(2 + rng.below(2))
    other.thermal[index] = F32(60.0 * rng.float())
    if not is_beside_block_1(sketch, index) {
      other.red[index] = F32(0.2 * rng.float())
      other.near_infrared[index] = F32(0.6 * rng.float())
    }
  }

  outcomes = survey(flight_of(other), [block(3), block(1)], Settings {})
  expect outcomes[1] == :surveyed(survey_of(sketch))

  blocks = [Block { id: 1, planting: :spaced_with_rows(1.2, 2.5) }]
  expect survey(flight_of(other), blocks, Settings {})
    == survey(flight_of(sketch), blocks, Settings {})
}

fn is_beside_block_1(sketch: Sketch, index: Int) -> Bool {
  [index - sketch.width, index, index + sketch.width].any(at => {
    [at - 1, at, at + 1].any(near => sketch.block_ids.get(near) == 1)
  })
}

test "a block that's absent or bare doesn't stop the others" {
  sketch = Vineyard {}.paint()
  outcomes = survey(flight_of(sketch), [block(9), block(0), block(1)], Settings {})
  expect outcomes is [:not_in_flight, :no_rows, :surveyed(_)]
}

test "bad input is refused" {
  sketch = Sketch(["##", ".."])
  flight = Flight { ..flight_of(sketch), pixel_size: 0.1 }
  expect survey(Flight { ..flight, thermal: [] }, [], Settings {}) fails :wrong_size("thermal", 0)
  expect survey(
    Flight { ..flight, width: u32.max_value(), height: u32.max_value() },
    [],
    Settings {},
  ) fails :wrong_size("red", 4)
  expect survey(flight, [block(1), block(2), block(1)], Settings {}) fails :repeated_block(1)
  expect survey(flight_of(sketch), [block(1)], Settings {}) fails :too_coarse(1)

  saved = Block { id: 1, planting: :known(survey_of(Vineyard {}.paint()).layout) }
  expect survey(flight_of(sketch), [saved], Settings {}) fails :too_coarse(1)
}

test "a row spacing under two pixels is refused, as a plant spacing is" {
  flight = flight_of(Vineyard { pixel_size: 0.05 }.paint())
  planting = each<Planting>(:spaced_with_rows(1.2, 0.09), :spaced_with_rows(0.09, 2.5))
  expect survey(flight, [Block { id: 1, planting }], Settings {}) fails :too_coarse(1)
  expect survey(
    flight,
    [Block { id: 1, planting: :spaced_with_rows(1.2, 0.1) }],
    Settings {},
  ) succeeds
}

test "any image gives an outcome, and no pixel is counted twice" (
  width: u8,
  height: u8,
  seed: u16,
  spacing: u8,
  row_spacing: u8?,
  scale: u8,
) {
  var rng = random.new(seed)
  (period, lean, noise) = (rng.between(2, 12), rng.float(), rng.float() * rng.float())
  lines = List.filled_by(height % 48 + 1, y => {
    List
      .filled_by(width % 48 + 1, x => {
        stripe = ((F64(y) + lean * F64(x)) / F64(period)).floor_mod(1.0) < 0.5
        if rng.chance(noise) {
          ["#", ".", "+", "?", "X", "_"][rng.below(6)]
        } else if stripe {
          "#"
        } else {
          "."
        }
      })
      .join("")
  })

  pixel_size = [0.000001, 0.1, 1.0, 3000.0][scale % 4]
  sketch = Sketch { ..Sketch(lines.map(line => line[..])), pixel_size }
  plants = pixel_size * (2.0 + F64(spacing) / 8.0)
  planting: Planting = match row_spacing {
    some(rows) => :spaced_with_rows(plants, pixel_size * (2.0 + F64(rows) / 16.0))
    none => :spaced(plants)
  }

  settings = Settings { thresholds: Thresholds { leaf_margin: 0 } }
  outcomes = survey(flight_of(sketch), [Block { id: 1, planting }], settings)
  counted = if outcomes[0] is :surveyed(found) {
    found.vines.sum(vine => vine.clean_pixels)
  } else {
    0
  }

  expect counted <= lines.sum(line => line.count("#"))
}
