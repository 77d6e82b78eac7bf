// Mowing, tried on whole lawns with real rain.
import ../rules/soil { Accounts }
import ./layout { Layout }
import ./opening
import ./weather { Weather }

// These figures were recorded before there was a mower.
test "a lawn that's never mown grows as it always did, through showers and wild spores" {
  set_time_limit(2m)
  layout = Layout { columns: 80, rows: 60 }
  var lawn = opening.grow(layout), weather = Weather(layout, 1)
  for _ in 0..900 {
    lawn.tick()
    weather.tick(edit lawn)
  }

  expect lawn.soil.accounts()
    == Accounts { litter: 859_880, reserves: 275_125, thread: 66_902, mushrooms: 106_816 }
  expect lawn.hyphae.strands.size == 14_836 and lawn.soil.plots.sum(plot => plot.wet_for) == 194_910
  expect lawn.soil.plots.count(plot => plot.has_dead_grass) == 252
}
