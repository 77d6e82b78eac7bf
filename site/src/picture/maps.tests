import ../rules/soil { barren_ticks }

test "digging a trench again doesn't bring its grass back" {
  var lawn = Lawn(Layout { columns: 5, rows: 5 }, 1)
  lawn.dig(vec2(2.5, 2.5))
  lawn.run(3)
  lawn.dig(vec2(2.5, 2.5))
  lawn.tick()
  expect ground_texel(lawn.soil.plots[12]).a >= 1
}

test "ground never looks less bare for having longer to heal" {
  bareness =
    List.filled_by(barren_ticks + 1, left => ground_texel(Plot { litter: 200, barren_for: left }).a)
  expect bareness[0] == 0 and bareness[barren_ticks] >= 1
  for left in 1..=barren_ticks {
    expect saturate(bareness[left]) >= saturate(bareness[left - 1])
  }
}
