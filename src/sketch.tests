// Small images for tests, drawn with a character for each pixel. A pixel is a meter wide.

import ./scene { Scene, Thresholds }
import ./thermal { Thermal, ThermalGrid }
import ./view { View }

pub data Sketch {
  width: u32,
  height: u32,
  pixel_size: F64 = 1.0,
  red: List<F32>,
  near_infrared: List<F32>,
  thermal: List<F32>,
  block_ids: List<u16>,
}

// `#` is a leaf at 30 degrees, and a digit is a leaf that's warmer by that much. `+` is half soil,
// `.` is soil and `?` has no data. `X` is a leaf and `_` is soil, both outside block 1. `o` is a
// leaf where the thermal grid is padded with 0.
pub fn Sketch.new(lines: [Str]) -> Sketch {
  marks = lines.flat_map(line => copy line.bytes)
  Sketch {
    width: u32(lines[0].size),
    height: u32(lines.size),
    red: marks.map(mark => bands(mark).0),
    near_infrared: marks.map(mark => bands(mark).1),
    thermal: marks.map(mark => bands(mark).2),
    block_ids: marks.map(mark => if mark is 'X' | '_' { u16(2) } else { u16(1) }),
  }
}

fn bands(mark: u8) -> (F32, F32, F32) {
  match mark {
    '#' | 'X' => (0.04, 0.5, 30.0)
    '0'..='9' => (0.04, 0.5, 30.0 + F32(mark - '0'))
    'o' => (0.04, 0.5, 0.0)
    '+' => (0.12, 0.38, 40.0)
    '.' | '_' => (0.2, 0.26, 50.0)
    else => (F32.nan(), F32.nan(), F32.nan())
  }
}

pub fn Sketch.temperatures(self) -> Thermal {
  Thermal { grid: ThermalGrid.aligned(@width, @height, @pixel_size), values: @thermal }
}

pub fn Sketch.scene(self, thresholds: Thresholds = Thresholds {}) -> Scene {
  Scene {
    width: @width,
    height: @height,
    pixel_size: @pixel_size,
    red: @red,
    near_infrared: @near_infrared,
    block_ids: @block_ids,
    block: 1,
    thresholds,
  }
}

pub fn Sketch.view(self) -> View { View { scene: @scene() } }
