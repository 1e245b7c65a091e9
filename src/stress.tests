fn scores(temperatures: [Hundredths]) -> List<Stress> {
  scale = scale_of(temperatures, 200) else panic("the test has temperatures")
  temperatures.map(temperature => scale.stress(temperature))
}

expect scale_of([], 200) is none
expect scores([3000]) == [0]
expect scores([3400, 3000, 3100, 3100]) == [100, 0, 25, 25]

test "an even block has no stressed vine" { expect scores([3000, 3010, 3020]) == [0, 5, 10] }

test "one odd vine at each end doesn't stretch the scale" {
  temperatures = List.filled_by(20, i => Hundredths(3000 + 20 * i))
  expect scale_of(temperatures + [6000, 1000], 200) == Scale { cool: 3000, hot: 3380 }
}

test "a warmer day gives the same scores" (first: u8, others: List<u8>, warming: u8) {
  rises = others + [first]
  expect scores(rises.map(rise => Hundredths(10 * Int(rise))))
    == scores(rises.map(rise => Hundredths(10 * Int(rise) + warming)))
}
