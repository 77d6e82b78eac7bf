const four_by_three = Layout { columns: 4, rows: 3 }

test "a place is in the plot beneath it, or in none if it's off the lawn" {
  expect four_by_three.plot_at(vec2(1.9, 2.1)) == 9
  expect four_by_three.center_of(9) == vec2(1.5, 2.5)
  expect four_by_three.plot_at(each(vec2(-0.1, 1), vec2(4, 1), vec2(1, -0.1), vec2(1, 3))) is none
}

test "a circle covers the plots inside it, and stops at the lawn's edge" {
  expect four_by_three.plots_within(vec2(1.5, 1.5), 1) == [1, 4, 5, 6, 9]
  expect four_by_three.plots_within(vec2(3.5, 0.5), 1) == [2, 3, 7]
  expect four_by_three.plots_within(vec2(-9, 20), 1).is_empty()
}

test "a lawn has the shape of its window, and fewer plots on a phone" {
  expect Layout.fitting(vec2(1600, 1000)) == Layout { columns: 165, rows: 103 }
  expect Layout.fitting(vec2(400, 800)) == Layout { columns: 59, rows: 118 }
  expect Layout.fitting(vec2(5000, 1)) == Layout { columns: 400, rows: 24 }
}

test "the plots around one are the eight that touch it, and none across the lawn's edge" {
  expect four_by_three.plots_around(5, 1) == [0, 1, 2, 4, 5, 6, 8, 9, 10]
  expect four_by_three.plots_around(3, 1) == [2, 3, 6, 7]
  expect four_by_three.plots_around(0, 2) == [0, 1, 2, 4, 5, 6, 8, 9]
}

// These are in quarters of a plot, which a float holds exactly.
type Quarters = Int where -30 <= it <= 80
type Radius = Int where 0 <= it <= 60
type SmallSide = Int where 1 <= it <= 12

test "any circle covers just the plots whose centers are in it" (
  columns: SmallSide,
  rows: SmallSide,
  x: Quarters,
  y: Quarters,
  radius: Radius,
) {
  var inside = List<Int>()
  for row in 0..rows {
    for column in 0..columns {
      (across, down) = (4 * column + 2 - x, 4 * row + 2 - y)
      if across * across + down * down <= radius * radius { inside.push(row * columns + column) }
    }
  }

  found = Layout { columns, rows }.plots_within(vec2(F32(x), F32(y)) / 4, F32(radius) / 4)
  expect found.map(plot => Int(plot)) == inside
}

test "a line covers the plots beside it and beyond its ends, and one of no length is a circle" {
  expect four_by_three.plots_along(vec2(1.5, 0.5), vec2(2.5, 0.5), 1) == [0, 1, 2, 3, 5, 6]
  expect four_by_three.plots_along(vec2(-9.5, -9.5), vec2(20.5, 20.5), 0.5) == [0, 5, 10]
  expect four_by_three.plots_along(vec2(1.5, 1.5), vec2(1.5, 1.5), 1) == [1, 4, 5, 6, 9]
}
