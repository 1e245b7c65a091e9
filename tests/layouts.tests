// How a layout numbers a block's places, whether it's saved or found.

import ./support/calls { survey_of }
import ./support/hedge { findings, scored_at, warming_hedge }
import /src/layout { Layout, Place, Plan, Row }
import /src/vineyard { Vineyard }
import /vines { Survey }

test "a saved layout keeps every number, even when the block is bare or the pixels are finer" {
  vineyard = Vineyard { direction: 37.0 }
  before = survey_of(vineyard.paint())
  later = each(vineyard.without_rows([1, 2, 3, 4, 5]), Vineyard { ..vineyard, pixel_size: 0.098 })
  after = survey_of(later.paint(), :known(before.layout))
  expect after.vines.map(vine => (vine.row, vine.plant, vine.center))
    == before.vines.map(vine => (vine.row, vine.plant, vine.center))
  expect after.vines.count(vine => vine.condition == :missing) == later.missing.size
}

fn survey_with_rows(direction: F64, rows: List<Row>) -> Survey {
  survey_of(warming_hedge(), :known(Layout { direction, plant_spacing: 1.2, reach: 0.8, rows }))
}

test "a saved layout that runs from right to left numbers its plants that way" {
  found = survey_with_rows(180.0, [Row { across: -1.0, first_plant: -6.0, plants: 5 }])
  expect findings(found) == scored_at([34.0, 33.0, 32.0, 31.0, 30.0], [100, 75, 50, 25, 0])
  for index, vine in found.vines {
    expect vine.plant == index + 1 and vine.center.x.is_near(6.0 - 1.2 * F64(index), 1e-9)
  }
}

test "a saved layout's places outside the image aren't listed, but use up their numbers" {
  outside = Row { across: -1.5, first_plant: 1.2, plants: 5 }
  found = survey_with_rows(0.0, [outside, Row { across: 1.0, first_plant: -1.2, plants: 7 }])
  expect found.vines.map(vine => (vine.row, vine.plant)) == List.filled_by(6, it => (2, it + 2))
  expect findings(found)[0] == (154, :scored(stress: 0, leaf_temperature: 30.0))
  expect findings(found)[1..] == scored_at([30.0, 31.0, 32.0, 33.0, 34.0], [0, 25, 50, 75, 100])
}

test "a saved layout with no rows is surveyed, with no vines and no reference" {
  found = survey_with_rows(0.0, [])
  expect found.vines.is_empty() and found.reference is none
}

test "a found layout's numbering reverses between 126 and 129 degrees" {
  (direction, expected, first) = each((126.0, 126.0, (1, 1)), (129.0, -51.0, (5, 10)))
  vineyard = Vineyard { direction, side_margin: 1.25 }
  layout = survey_of(vineyard.paint()).layout
  expect layout.direction.is_near(expected, 0.3)
  expect Plan(layout).place_at(vineyard.center_of(first.0, first.1)) == Place { row: 1, plant: 1 }
}
