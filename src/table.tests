import ./layout { Layout, Row }
import ./sketch { Sketch }

fn table_of(line: Str) -> Table {
  sketch = Sketch(List.filled(5, line))
  row = Row { across: 2.5, first_plant: 4.0, plants: sketch.width / 8 }
  layout = Layout { direction: 0.0, plant_spacing: 8.0, reach: 2.5, rows: [row] }
  fill_table(sketch.scene(), sketch.temperatures(), Plan(layout), Scoring {})
}

test "only the vines with enough clean pixels set the scale" {
  table = table_of(".111111..........555555...999....222222.")
  expect table.reference == Reference { cool: 31.0, hot: 35.0 }
  expect table.vines.map(vine => (vine.plant, vine.condition)) == [
    (1, :scored(stress: 0, leaf_temperature: 31.0)),
    (2, :missing),
    (3, :scored(stress: 100, leaf_temperature: 35.0)),
    (4, :too_few_pixels),
    (5, :scored(stress: 25, leaf_temperature: 32.0)),
  ]
}

test "a block without a scored vine has no reference temperatures" {
  table = table_of("...........##...")
  expect table.reference is none
  expect table.vines.map(vine => vine.condition) == [:missing, :too_few_pixels]
  expect table.vines.map(vine => vine.center.x) == [4.0, 12.0]
}

test "vines that tie get one score, and a lone vine isn't stressed" {
  table = table_of(each(".444444.", ".444444..444444..444444."))
  expect table.reference == Reference { cool: 34.0, hot: 36.0 }
  expect table.vines.all(vine => vine.condition == :scored(stress: 0, leaf_temperature: 34.0))
}
