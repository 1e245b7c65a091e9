// Compares a layout with the vineyard that it was found in.

import ./layout { Layout, Place, Plan }
import ./vineyard { Vineyard }

// Expects one place for each vine and each gap, which has its number and holds its mark.
pub fn expect_true_numbers(vineyard: Vineyard, layout: Layout) {
  expect layout.rows.map(row => Int(row.plants)) == List.filled(vineyard.rows, vineyard.plants)

  plan = Plan(layout)
  for row in 1..=vineyard.rows {
    for plant in 1..=vineyard.plants {
      expect plan.place_at(vineyard.center_of(row, plant)) == Place { row, plant }
    }
  }
}
