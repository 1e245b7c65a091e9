// Vineyards that tests on several subjects start from.

import /src/geometry { Axes }
import /src/layout { Layout, Row }
import /src/vineyard { Vineyard, any_vineyard }

// Even vines at 20 degrees, in 5 cm pixels. The mask is half a spacing outside the trunks.
pub fn planted(rows: Int, plants: Int) -> Vineyard {
  Vineyard { direction: 20.0, rows, plants, canopy_width: 0.8, side_margin: 1.25, pixel_size: 0.05 }
}

// Draws a block whose mask is half a row spacing outside its outer rows.
pub fn any_block(seed: u16, rows: Int, plants: Int) -> Vineyard {
  drawn = any_vineyard(seed, rows, plants)
  Vineyard { ..drawn, side_margin: drawn.row_spacing / 2.0 }
}

// The layout that a vineyard was planted to, with every place moved this far back along its row.
pub fn shifted_layout(vineyard: Vineyard, shift: F64) -> Layout {
  axes = Axes(vineyard.direction)
  Layout {
    direction: vineyard.direction,
    plant_spacing: vineyard.plant_spacing,
    reach: vineyard.row_spacing / 3.0,
    rows: List.filled_by(vineyard.rows, index => {
      mark = vineyard.center_of(index + 1, 1)
      first_plant = axes.along(mark) - shift
      Row { across: axes.across(mark), first_plant, plants: u32(vineyard.plants) }
    }),
  }
}
