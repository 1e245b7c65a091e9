import ./outline { Range }

fn run(low: F64, high: F64) -> Run {
  Run { range: Range { low, high }, is_start_seen: low > 0.0, is_end_seen: high < 30.0 }
}

test "one small vine between two gaps doesn't make a vigorous hedge a row of separate vines" {
  runs = [run(0.0, 7.27), run(8.73, 12.27), run(12.9, 14.1), run(15.73, 30.0)]
  expect row_overhang(runs, 1.0, block_overhang: 0.17).is_near(0.27, 0.01)
}
