import shading { vec2 }

test "a drop wets the ground within two plots of it, once, and not before it lands" (seed: u16) {
  layout = Layout { columns: 9, rows: 9 }
  var soil = Soil(9, List.filled(81, Size(100))), rain = Rain(layout, seed)
  rain.sprinkle(vec2(4.5, 4.5), 0, 1, 0)
  lands = rain.drops[0].lands
  expect 3 <= lands <= 10

  for now in 1..=20 {
    rain.tick(edit soil, now)
    for at, plot in soil.plots {
      is_splashed = F32(now) >= lands and (at / 9 - 4).abs() + (at % 9 - 4).abs() <= 2
      expect plot.wet_for == if is_splashed { 40 } else { 0 }
    }
  }

  expect rain.drops.is_empty()
}
