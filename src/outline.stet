// Where each block is in the image, so that the search for its rows needn't look anywhere else.

import ./geometry { Axes, round_nearest }
import ./scene { Pixel, Scene }

// A block's first and last pixels on each line of the image that has any, from the top down.
pub data Outline { ends: List<Pixel> } where not ends.is_empty()

pub data Range { low: F64, high: F64 }

pub fn Range.length(self) -> F64 { @high - @low }

pub fn Range.at(self, fraction: F64) -> F64 { @low + fraction * @length() }

// Cuts the range into equal parts that are each about `step` long.
pub fn Range.split(self, step: F64) -> List<Range> {
  parts = max(round_nearest(@length() / step), 1)
  List.filled_by(parts, index => {
    Range { low: @at(F64(index) / F64(parts)), high: @at(F64(index + 1) / F64(parts)) }
  })
}

// The smallest rectangle around a block that's in line with some axes.
pub data Extent { along: Range, across: Range }

// Finds the outlines of all the blocks in one pass.
pub fn outlines_of(block_ids: [u16], width: u32, height: u32) -> Map<u16, Outline> {
  require block_ids.size == Int(width) * height

  claim every id: u16 { result.has(id) == block_ids.has(id) }

  var ends = Map<u16, List<Pixel>>()
  for y in 0..Int(height) {
    invariant every id: u16 { ends.has(id) == block_ids[..y * width].has(id) }

    line = block_ids[y * width..(y + 1) * width]
    var x = 0
    while x < line.size {
      invariant every id: u16 { ends.has(id) == block_ids[..y * width + x].has(id) }

      id = line[x]
      first = Pixel { x, y }
      while x < line.size and line[x] == id {
        invariant every at in first.x..x { line[at] == id }

        x += 1
      }

      add_run(edit ends.get_or_insert(id, []), first, Pixel { x: x - 1, y })
    }
  }

  var outlines = Map<u16, Outline>()
  for id, pixels in ends { outlines[id] = Outline { ends: pixels } }
  outlines
}

fn add_run(edit ends: List<Pixel>, first: Pixel, last: Pixel) {
  if ends.last() is some(end) and end.y == last.y {
    ends[ends.size - 1] = last
  } else {
    ends.extend([first, last])
  }
}

pub fn Outline.extent(self, scene: Scene, axes: Axes) -> Extent {
  Extent {
    along: @range_of(scene, pixel => axes.along(scene.center(pixel))),
    across: @range_of(scene, pixel => axes.across(scene.center(pixel))),
  }
}

// Returns the direction that a long, narrow block lies in, to about a thousandth of a degree.
pub fn Outline.lengthwise(self, scene: Scene) -> F64 {
  var best = 0.0, step = 45.0
  while step > 0.001 {
    best = [best, best - step, best + step].min_by(it => @extent(scene, Axes(it)).across.length())
      else panic("three were tried")

    step /= 2.0
  }

  best
}

fn Outline.range_of(self, scene: Scene, distance: fn(Pixel) -> F64) -> Range {
  var low = F64.infinity(), high = -F64.infinity()
  for pixel in @ends {
    low = min(low, distance(pixel))
    high = max(high, distance(pixel))
  }

  Range { low: low - scene.pixel_size / 2.0, high: high + scene.pixel_size / 2.0 }
}
