fn expect_every_ring(width: Int, height: Int) {
  lawn = grow(Layout.fitting(vec2(F32(width), F32(height))))
  expect lawn.soil.plots.any(plot => plot.has_dead_grass and plot.bleaching == 30)
  for species in Species.all {
    expect lawn.soil.plots.count(plot => plot.mushroom?.species == species) >= 10
    expect lawn.soil.plots.any(plot => plot.thread?.species == species)
  }
}

test "in common windows, the opening lawn has dead grass and ten mushrooms of each species" {
  set_time_limit(2m)
  (width, height) = each(
    (1536, 730),
    (1200, 640),
    (1280, 585),
    (1240, 760),
    (1480, 720),
    (1080, 920),
    (720, 440),
    (632, 458),
    (725, 1391),
    (2535, 1206),
    (1200, 750),
    (390, 780),
  )

  expect_every_ring(width, height)
}
