import ./outline { Range }

test "distances that are rounded to coarse pixels don't bias the spacing" {
  var runs = List<Run>(), low = 0.0
  for gap in [1.0, 1.5, 1.0, 1.25, 1.25, 1.0] {
    runs.push(Run {
      range: Range { low, high: low + 0.75 },
      is_start_seen: true,
      is_end_seen: true,
    })

    low += gap
  }

  expect measured_spacing([runs], 1.2, 0.25) == 1.2
  expect measured_spacing([runs], 1.2, 0.5) is none
}

// A hedge of 120 vines 1.2 m apart, whose ends are hidden. Each gap is given as a plant's number.
fn hedge(gaps: [F64]) -> List<Run> {
  List.filled_by(gaps.size + 1, index => {
    (before, after) = (gaps.get(index - 1), gaps.get(index))
    Run {
      range: Range {
        low: before.map(gap => 1.2 * gap + 0.45) else 0.6,
        high: after.map(gap => 1.2 * gap - 0.45) else 144.6,
      },
      is_start_seen: before is not none,
      is_end_seen: after is not none,
    }
  })
}

// Returns the spacing that's measured from hedges with these gaps, in millimeters.
fn millimeters(rows: [List<F64>], given: F64) -> F64? {
  measured_spacing(rows.map(hedge), given, 0.05).map(it => (1000.0 * it).round())
}

test "long distances that are each ambiguous settle the spacing together" {
  rows: List<List<F64>> = [[5.0, 108.0], [20.0, 91.0], [30.0, 113.0], [44.0, 103.0], [9.0, 56.0]]
  expect millimeters(rows, each(1.176, 1.19, 1.2, 1.21, 1.224)) == 1200.0
}

test "no gaps, or one pair of them, settle nothing" {
  rows: List<List<F64>> = each([[]], [[60.0], [20.0]], [[40.0, 57.0]], [[10.0, 110.0]])
  expect millimeters(rows, each(1.2, 1.21)) is none
}

test "gaps that can be counted in two ways settle nothing, however many rows have them" {
  expect millimeters(List.filled(each(3, 50), [10.0, 110.0]), each(1.2, 1.205)) is none
}

test "gaps that are close together don't replace a spacing that fits them" {
  rows: List<List<F64>> = [[5.0, 8.0], [20.0, 27.0], [30.0, 35.0], [44.0, 48.0], [9.0, 15.0]]
  expect millimeters(rows, 1.201) is none
}

test "a hole that isn't a vine's gap doesn't let a far spacing win" {
  // All these distances are whole multiples of 1.3 m.
  rows: List<List<F64>> = [[5.0, 44.0], [20.0, 85.0], [10.0, 114.0], [3.0, 29.0], [9.0, 15.5]]
  expect (millimeters(rows, 1.2) else 1200.0) == 1200.0
}

test "a gap at every fifth vine gives the spacing that's near the given one" {
  expect millimeters(List.filled(40, List.filled_by(23, it => F64(5 * it + 5))), 1.21) == 1200.0
}

test "many gaps correct a spacing that's far off" {
  gaps = List.filled_by(16, it => F64(7 * it + it * it % 5 + 2))
  expect millimeters([gaps, gaps], each(1.0, 1.1, 1.3, 1.5)) == 1200.0
}

test "a far spacing that fits a little better doesn't unsettle the near one" {
  // These distances are whole multiples of 1.3 m, and about whole multiples of 1.2 m.
  rows: List<List<F64>> = [[5.0, 44.0], [20.0, 85.0], [10.0, 114.0], [3.0, 29.0], [9.0, 23.0833]]
  expect millimeters(rows, each(1.19, 1.21)) == 1200.0
}
