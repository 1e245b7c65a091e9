// A digit is a share in tenths, and `?` wasn't seen.
fn runs_in(marks: Str, background: F64 = 0.0) -> List<(Text, Bool, Bool)> {
  shares = marks.bytes.map(mark => mark.to_digit(10).map(digit => F64(digit) / 10.0))
  Profile { range: Range { low: 0.0, high: F64(marks.size) }, shares }.runs(background).map(run => {
    ("{run.range.low.round()}-{run.range.high.round()}", run.is_start_seen, run.is_end_seen)
  })
}

expect runs_in(each("", "000", "??")) == []
expect runs_in("990999?99") == [("0-2", false, true), ("3-6", true, false), ("7-9", false, false)]

test "a shallow dip doesn't split a run, and a low bump isn't one" {
  expect runs_in("0994990400") == [("1-6", true, true)]
}

test "runs are found above a background of weeds" {
  expect runs_in("4449944444994", 0.4) == [("3-5", true, true), ("10-12", true, true)]
}
