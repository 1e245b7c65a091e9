test "the two medians differ only for an even number of values" {
  expect upper_median([9.0, 1.0, 4.0]) == 4.0 and lower_median([9.0, 1.0, 4.0]) == 4.0
  expect upper_median([9.0, 1.0, 4.0, 2.0]) == 4.0 and lower_median([9.0, 1.0, 4.0, 2.0]) == 2.0
  expect upper_median([]) is none and lower_median([]) is none
}

test "items that tie keep their order in a median" {
  expect upper_median_by([(1, 5.0), (2, 5.0), (3, 5.0), (4, 0.0)], it => it.1) == (2, 5.0)
}

expect gaps_between([1.0, 3.0, 3.5]) == [2.0, 0.5]
expect gaps_between([1.0]).is_empty() and gaps_between([]).is_empty()
