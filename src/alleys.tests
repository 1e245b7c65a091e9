import ./sketch { Sketch }
import ./vineyard { outline_of }

// Draws lines that run from left to right, with one character for each line of the image.
fn lines_in(marks: Str, given: F64) -> List<Int> {
  lines = marks.char_list().map(mark => "{mark}".repeat(8))
  sketch = Sketch(lines.map(line => line[..]))
  (scene, axes) = (sketch.scene(), Axes(0.0))
  found = fit_lines(sketch.view(), axes, outline_of(scene).extent(scene, axes), 4.0, given)
  (found?.across else []).map(line => round_nearest(line))
}

// Each of these is one row spacing, with its row in the middle.
const living = ".........##........."
const dead = "...................."
const sown = "##.......##.......##"

fn rows_of(count: Int) -> List<Int> { List.filled_by(count, index => 20 * index + 10) }

test "of up to ten rows, any half may be dead, with the spacing up to 5% off" {
  (rows, given) = (each(3..=10), each(19.0, 21.0))
  for pattern in 0..1 << rows {
    is_alive = List.filled_by(rows, index => (pattern >> index) % 2 == 1)
    if 2 * is_alive.count(it => it) < rows { continue }

    marks = is_alive.map(it => if it { living } else { dead }).join("")
    expect lines_in(marks, given) == rows_of(rows)
  }
}

test "an error in the spacing doesn't add up over hundreds of rows, or across many dead ones" {
  marks = each(sown.repeat(300), living.repeat(75) + dead.repeat(150) + living.repeat(75))
  expect lines_in(marks, each(19.0, 21.0)) == rows_of(300)
}

test "two living rows measure the spacing, even with most of the others dead" {
  expect lines_in(dead + living + dead.repeat(4) + living + dead, each(19.0, 21.0)) == rows_of(8)
}

test "with one row alive, the spacing is used as given" {
  expect lines_in(dead + living, 21.0) == [9, 30]
}

test "strips that are wider than the rows, or lie beside dead ones, are still strips" {
  middle = each(sown, "##................##")
  expect lines_in(sown + middle + sown, 20.0) == rows_of(3)
}

test "narrow strips aren't rows even if they're off the alleys' middles" {
  marks = each("..##....####........", "....##..####........").repeat(6)
  expect lines_in(marks, 20.0) == rows_of(6)
}

test "with bare alleys or one strip of weeds, the mask needn't say which lines are the rows" {
  weedy = each(living, "##.......##.........")
  marks = "....." + living.repeat(2) + weedy + living.repeat(2) + "....."
  expect lines_in(marks, 20.0) == rows_of(5).map(line => line + 5)
}

test "a cover crop gives no rows if the mask doesn't say which lines they are" {
  expect lines_in(sown.repeat(6)[5..115], 20.0) == []
}

test "a mask that points at weeds, or between lines too wide for a cover crop, gives no rows" {
  wide = "####.....##.....####"
  marks = each(wide.repeat(6), "#..................#".repeat(5) + "#........##........#")
  expect lines_in(marks, 20.0) == []
}

test "a spacing that's wider than the block gives no rows" {
  expect lines_in(each(living.repeat(1), living.repeat(6)), each(250.0, 1_000_000.0)) == []
}
