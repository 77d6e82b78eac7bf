// The recorded ledgers of some lawns. A seed always grows the same lawn, so these figures show any
// change in how lawns grow, down to a crumb, even one that only draws random numbers in a new
// order.
//
// They were recorded from the program, and don't follow from the rules. If a change isn't meant to
// affect one of these lawns, its figures must stay. If it is, record them afresh, and say so.
import shading { vec2 }
import ../rules/soil { Accounts }
import ../rules/species { Species }
import ./helpers { ring_at, soak, sown, usual_layout }
import ./layout { Layout }
import ./opening
import ./weather { Weather }

test "the opening lawn of a laptop has its recorded ledger" {
  set_time_limit(2m)
  lawn = opening.grow(Layout.fitting(vec2(1536, 730)))
  expect lawn.mushrooms().size == 330
  expect lawn.soil.accounts()
    == Accounts { litter: 3_961_033, reserves: 166_956, thread: 127_893, mushrooms: 294_688 }
}

test "the opening lawn of a phone has its recorded ledger" {
  set_time_limit(2m)
  lawn = opening.grow(Layout.fitting(vec2(390, 780)))
  expect lawn.mushrooms().size == 219
  expect lawn.soil.accounts()
    == Accounts { litter: 1_515_489, reserves: 74_113, thread: 80_340, mushrooms: 195_920 }
}

test "an opening lawn that's left to showers and wild spores has its recorded ledger" {
  set_time_limit(2m)
  var lawn = opening.grow(usual_layout), weather = Weather(usual_layout, 1)
  for _ in 0..900 {
    lawn.tick()
    weather.tick(edit lawn)
  }

  expect lawn.soil.accounts()
    == Accounts { litter: 859_880, reserves: 275_125, thread: 66_902, mushrooms: 106_816 }
  expect lawn.hyphae.strands.size == 14_836 and lawn.soil.plots.sum(plot => plot.wet_for) == 194_910
  expect lawn.soil.plots.count(plot => plot.has_dead_grass) == 252
}

test "one soaked ring that seals no ground has its recorded ledger, whatever its species" {
  var lawn = ring_at(60, species: each(Species.waxcap, Species.blewit, Species.parasol))
  soak(edit lawn)
  lawn.run(5)
  expect lawn.soil.accounts()
    == Accounts { litter: 1_176_122, reserves: 32_299, thread: 29_054, mushrooms: 71_248 }
}

test "kin that fuse and grow old, with no barren ground, have their recorded ledger" {
  set_time_limit(2m)
  (species, figures) = each(
    (
      Species.blewit,
      Accounts { litter: 907_722, reserves: 259_608, thread: 59_621, mushrooms: 81_772 },
    ),
    (
      Species.champignon,
      Accounts { litter: 909_740, reserves: 245_404, thread: 60_527, mushrooms: 93_052 },
    ),
  )
  var lawn = sown([(vec2(26, 30), species), (vec2(54, 30), species), (vec2(40, 8), species)])
  for _ in 0..12 {
    lawn.run(12)
    soak(edit lawn)
    expect lawn.soil.plots.all(plot => plot.barren_for == 0)
  }

  expect lawn.soil.accounts() == figures
}

test "a crowd with no Champignon, which is rained on and dug, has its recorded ledgers" {
  var lawn = sown([
    (vec2(20, 20), :waxcap), (vec2(40, 30), :blewit), (vec2(58, 36), :blewit),
    (vec2(26, 44), :parasol),
  ])
  for k in 0..12 {
    lawn.run(8)
    for x in 0..80 { lawn.rain_on(vec2(F32(x), F32(k * 5))) }
    lawn.dig(vec2(F32(k * 6), 30))
    if k == 5 {
      expect lawn.soil.accounts()
        == Accounts { litter: 980_938, reserves: 190_272, thread: 68_393, mushrooms: 69_120 }
    }
  }

  // Unlike the earlier figures, these depend on the rows that thread bears beside dug ground.
  expect lawn.soil.accounts()
    == Accounts { litter: 823_328, reserves: 335_255, thread: 90_012, mushrooms: 60_128 }
  expect lawn.hyphae.strands.size == 18_989 and lawn.soil.plots.sum(plot => plot.wet_for) == 87_523
}
