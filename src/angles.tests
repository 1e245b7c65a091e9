fn sum_of(distances: [F64], period: F64) -> AngleSum {
  sum_angles(distances, it => angle_of(it, period), _ => 1.0)
}

test "distances that are whole periods apart agree" {
  sum = sum_of([1.5, 5.5, -0.5], 2.0)
  expect sum.strength().is_near(3.0, 1e-9) and sum.remainder(2.0).is_near(-0.5, 1e-9)
}

test "distances that are half a period apart cancel, as far as their weights do" {
  expect sum_of([0.25, 1.25], 2.0).strength() < 1e-9

  sum = sum_angles([(0.25, 3.0), (1.25, 1.0)], it => angle_of(it.0, 2.0), it => it.1)
  expect sum.strength().is_near(2.0, 1e-9) and sum.remainder(2.0).is_near(0.25, 1e-9)
}
