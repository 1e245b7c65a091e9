// How green a block is at each step across its rows, or along one of them.

import ./geometry { Point, round_nearest }
import ./outline { Range }
import ./view { View }

// The share of each step that's green, or none where it wasn't seen. The steps divide the range.
pub data Profile { range: Range, shares: List<F64?> }

// A stretch of canopy. An edge is seen if it gives way to soil, and not to the mask's end or to a
// hole in the data.
pub data Run { range: Range, is_start_seen: Bool, is_end_seen: Bool }

pub fn Run.is_whole(self) -> Bool { @is_start_seen and @is_end_seen }

// Lists what lies between each run and the next.
pub fn bare_stretches(runs: [Run]) -> List<Range> {
  List.filled_by(max(runs.size - 1, 0), index => Range {
    low: runs[index].range.high,
    high: runs[index + 1].range.low,
  })
}

// A run must rise to `peak` of a typical canopy, and lasts until it falls to `edge`. With one
// level, noise would split its edges into slivers.
pub table Strength | peak: F64 | edge: F64 {
  full             | 0.6       | 0.4
  faint            | 0.25      | 0.12
  sparse           | 0.1       | 0.05
}

// Looks at the middle of each step of a line, and returns the share of what it saw that's green.
pub fn green_share(view: View, steps: [Range], min_seen: F64, point_at: fn(F64) -> Point) -> F64? {
  var seen = 0, green = 0
  for step in steps {
    cover = view.cover_outside_patch(point_at(step.at(0.5)))
    seen += Int(cover != :unseen)
    green += Int(cover == :green)
  }

  if seen == 0 or F64(seen) < min_seen * F64(steps.size) { none } else { F64(green) / F64(seen) }
}

// Finds the canopy, above a background of weeds that cover this share of the ground.
// A typical canopy is taken to be no higher than `max_height`.
pub fn Profile.runs(
  self,
  background: F64,
  strength: Strength = :full,
  max_height: F64 = 1.0,
) -> List<Run> {
  typical = @typical_height(background) else return []
  height = min(typical, max_height)

  var runs = List<Run>(), at = 0
  while at < @shares.size {
    start = at
    var peak = 0.0
    while @shares.get(at) is some(some(share)) and share - background > strength.edge * height {
      peak = max(peak, share - background)
      at += 1
    }

    if peak >= strength.peak * height { runs.push(@run(start, at)) }
    at += 1
  }

  runs
}

// Full runs can join at a fainter level, so list the strengths from the strongest. Each adds only
// the runs that hold none of those before it.
pub fn Profile.runs_of_each(self, background: F64, strengths: [Strength]) -> List<Run> {
  var found = List<Run>()
  for strength in strengths {
    fainter = @runs(background, strength).filter(run => {
      not found.any(other => run.range.low <= other.range.at(0.5) <= run.range.high)
    })

    found.append(fainter)
  }

  found.sorted_by(run => run.range.low)
}

// Returns the share that one step in so many is below, or none if nothing was seen.
pub fn Profile.low_share(self, one_in: Int) -> F64? {
  in_order = @shares.filter_map(it => it).sorted_by(it => it)
  in_order.get(in_order.size / one_in)
}

// Adds up how far a run is above the background, times its length.
pub fn Profile.area(self, run: Range, background: F64) -> F64 {
  (start, end) = @steps_in(run)
  @step() * @shares[start..end].filter_map(it => it).sum(share => share - background)
}

// Says whether all of a stretch was seen. It may be past the profile's ends.
pub fn Profile.is_seen(self, stretch: Range) -> Bool {
  (start, end) = @steps_in(stretch)
  start >= 0 and end <= @shares.size and @shares[start..end].all(it => it is not none)
}

fn Profile.step(self) -> F64 { @range.length() / F64(@shares.size) }

fn Profile.steps_in(self, stretch: Range) -> (Int, Int) {
  (
    round_nearest((stretch.low - @range.low) / @step()),
    round_nearest((stretch.high - @range.low) / @step()),
  )
}

// Returns how far above the background the profile is where the median leaf lies. Unlike the
// highest share, that isn't set by a few pixels in a corner.
fn Profile.typical_height(self, background: F64) -> F64? {
  heights = @shares.filter_map(it => it).map(it => it - background).filter(it => it > 0.0)
  var left = heights.sum() / 2.0
  for height in heights.sorted_by(it => it) {
    left -= height
    if left <= 0.0 { return height }
  }

  none
}

fn Profile.run(self, start: Int, end: Int) -> Run {
  steps = F64(@shares.size)
  Run {
    range: Range { low: @range.at(F64(start) / steps), high: @range.at(F64(end) / steps) },
    is_start_seen: @shares.get(start - 1) is some(some(_)),
    is_end_seen: @shares.get(end) is some(some(_)),
  }
}
