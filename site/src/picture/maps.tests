test "digging a trench again doesn't bring its grass back" {
  var lawn = Lawn(Layout { columns: 5, rows: 5 }, 1)
  lawn.dig(vec2(2.5, 2.5))
  lawn.run(3)
  lawn.dig(vec2(2.5, 2.5))
  lawn.tick()
  expect ground_texel(lawn.soil.plots[12]).a >= 1
}
