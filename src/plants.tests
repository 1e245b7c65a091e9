test "distances that are rounded to coarse pixels don't bias the spacing" {
  var runs = List<Run>(), low = 0.0
  for gap in [1.0, 1.5, 1.0, 1.25, 1.25, 1.0] {
    runs.push(Run {
      range: Range { low, high: low + 0.75 },
      is_start_seen: true,
      is_end_seen: true,
    })

    low += gap
  }

  expect measured_spacing([runs], 1.2, 0.25) == 1.2
  expect measured_spacing([runs], 1.2, 0.5) is none
}
