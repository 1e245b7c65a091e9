import ./sketch { Sketch }
import ./vineyard { Vineyard, outline_of, shows_its_spacing }

fn lines_in(sketch: Sketch, direction: F64) -> List<F64> {
  (scene, axes) = (sketch.scene(), Axes(direction))
  find_lines(sketch.view(), axes, outline_of(scene).extent(scene, axes), 1.2)?.across else []
}

fn expect_every_row(vineyard: Vineyard) {
  lines = lines_in(vineyard.paint(), vineyard.direction)
  expect lines.size == vineyard.rows
  for index, line in lines {
    expect line.is_near(Axes(vineyard.direction).across(vineyard.center_of(index + 1, 1)), 0.15)
  }
}

test "every row is found, whether its vines are young, grown or a hedge" {
  vineyard = Vineyard { direction: each(0.0, 45.0, 101.0), rows: each(1, 2, 5) }
  young = Vineyard { ..vineyard, canopy_length: 0.35, canopy_width: 0.35 }
  expect_every_row(each(young, vineyard, vineyard.hedge()))
}

test "dead rows keep their lines, at the sides too" {
  dead: List<Int> = each([1], [3], [6], [2, 4], [1, 2, 6], [3, 4])
  expect_every_row(Vineyard { direction: 20.0, rows: 6 }.without_rows(dead))
}

test "every other row may have lost half of its vines" {
  missing: List<(Int, Int)> = [(4, 6), (4, 1), (4, 5), (4, 7), (2, 1), (2, 2), (2, 8), (2, 5)]
  expect_every_row(Vineyard { rows: 4, plants: 8, missing })
}

test "a mask that's drawn through the outer rows keeps them" {
  expect_every_row(Vineyard { direction: each(0.0, 20.0), side_margin: 0.0 })
}

// Draws rows that run from left to right, with one character for each line of the image.
fn stripes(marks: Str) -> Sketch {
  lines = marks.char_list().map(mark => "{mark}".repeat(8))
  Sketch(lines.map(line => line[..]))
}

fn whole_meters(lines: [F64]) -> List<Int> { lines.map(line => round_nearest(line)) }

test "a strip of weeds in an alley isn't a row" {
  lines = lines_in(stripes(".##...#..##......##......##......##......##......##......##."), 0.0)
  expect whole_meters(lines) == [2, 10, 18, 26, 34, 42, 50, 58]
}

test "of up to twelve rows, any may be dead if the others show their spacing" {
  rows = each(2..=12)
  for pattern in 0..1 << rows {
    numbers = List.filled_by(rows, index => index + 1)
    dead = numbers.filter(row => (pattern >> (row - 1)) % 2 == 1)
    if not shows_its_spacing(rows, dead) { continue }

    marks = numbers.map(row => if dead.has(row) { "........" } else { "...##..." }).join("")
    expect whole_meters(lines_in(stripes(marks), 0.0)) == numbers.map(row => 8 * row - 4)
  }
}

test "a vine reaches a third of the way to the next row, or a lone row's own width" {
  (marks, reach) = each((".##.......##.......##.", 3.0), ("...##...", 2.0))
  sketch = stripes(marks)
  extent = outline_of(sketch.scene()).extent(sketch.scene(), Axes(0.0))
  expect find_lines(sketch.view(), Axes(0.0), extent, 1.2) is some(lines)
    and lines.reach.is_near(reach, 1e-9)
}

test "uneven rows are found where they are" {
  expect whole_meters(lines_in(stripes(".##......##.......##.....##."), 0.0)) == [2, 10, 19, 26]
}

expect lines_in(stripes(each("......", "######", "??????")), 0.0) == []
