import shading { vec2 }

// How many tips a spore has after five seconds, if each plot but its own has this much litter.
fn tips_grown_on(litter: Size) -> Size {
  layout = Layout { columns: 31, rows: 31 }
  var soil =
    Soil(31, List.filled_by(31 * 31, plot => if plot == 480 { Size(9000) } else { litter }))
  var hyphae = Hyphae(layout, 1)
  expect soil.sow(480, :waxcap) is none
  hyphae.germinate(vec2(15.5, 15.5), 0)
  for now in 0..50 { hyphae.tick(edit soil, now) }

  // Each strand was paid for, as was the spore's own first thread.
  expect soil.accounts().thread == (hyphae.strands.size + 1) * 5
  hyphae.tips.size
}

test "threads branch when they're fed, and stop where there's too little to eat" {
  expect tips_grown_on(160) > 2 * tips_grown_on(70) > 0
  expect tips_grown_on(69) == 0
}
