const four_by_three = Layout { columns: 4, rows: 3 }

test "a place is in the plot beneath it, or in none if it's off the lawn" {
  expect four_by_three.plot_at(vec2(1.9, 2.1)) == 9
  expect four_by_three.center_of(9) == vec2(1.5, 2.5)
  expect four_by_three.plot_at(each(vec2(-0.1, 1), vec2(4, 1), vec2(1, -0.1), vec2(1, 3))) is none
}

test "a circle covers the plots inside it, and stops at the lawn's edge" {
  expect four_by_three.plots_within(vec2(1.5, 1.5), 1) == [1, 4, 5, 6, 9]
  expect four_by_three.plots_within(vec2(3.5, 0.5), 1) == [2, 3, 7]
  expect four_by_three.plots_within(vec2(-9, 20), 1).is_empty()
}

test "a lawn has the shape of its window, and fewer plots on a phone" {
  expect Layout.fitting(vec2(1600, 1000)) == Layout { columns: 165, rows: 103 }
  expect Layout.fitting(vec2(400, 800)) == Layout { columns: 59, rows: 118 }
  expect Layout.fitting(vec2(5000, 1)) == Layout { columns: 400, rows: 24 }
}
