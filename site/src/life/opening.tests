fn expect_every_ring(width: Int, height: Int) {
  lawn = grow(Layout.fitting(vec2(F32(width), F32(height))))
  expect lawn.soil.plots.any(plot => plot.has_dead_grass and plot.bleaching == 30)
  for species in Species.all {
    expect lawn.soil.plots.count(plot => plot.mushroom?.species == species) >= 10
    expect lawn.soil.plots.any(plot => plot.thread?.species == species)
  }
}

test "in common windows, the opening lawn has dead grass and ten mushrooms of each species" {
  set_time_limit(2m)
  (width, height) = each(
    (1536, 730),
    (1200, 640),
    (1280, 585),
    (1240, 760),
    (1480, 720),
    (1080, 920),
    (720, 440),
    (632, 458),
    (725, 1391),
    (2535, 1206),
    (1200, 750),
    (390, 780),
  )

  expect_every_ring(width, height)
}

// A window's shorter side, and its longer one in hundredths of that. Beyond this size, a lawn
// depends on just its window's shape.
type ShortSide = Int where 320 <= it <= 1100
type Stretch = Int where 100 <= it <= 400

test "in any window up to four times as long as it's wide, the opening lawn has every ring" (
  short: ShortSide,
  stretch: Stretch,
  is_upright: Bool,
) {
  set_time_limit(2m)
  long = short * stretch / 100
  if is_upright { expect_every_ring(short, long) } else { expect_every_ring(long, short) }
}

test "a window that's a mere ribbon still opens on a lawn with mushrooms" {
  window = each(vec2(3000, 200), vec2(1, 5000))
  expect not grow(Layout.fitting(window)).mushrooms().is_empty()
}
