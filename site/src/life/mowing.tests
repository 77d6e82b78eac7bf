// Mowing, tried on whole lawns with real rain.
import shading { direction, vec2 }
import ../rules/plot { Plot }
import ../rules/soil { Accounts }
import ../rules/species { Species }
import ./deeds { Deed, Deeds, Pause, perform }
import ./helpers { fork_at, middle, ring_at, soak }
import ./lawn { Lawn }
import ./layout { Layout }
import ./weather { Weather }

// A ring that was soaked when it was a minute old, this many seconds after its spore fell.
fn soaked_ring_at(seconds: Int, species: Species = :blewit) -> Lawn {
  var lawn = ring_at(60, species: species)
  soak(edit lawn)
  lawn.run(seconds - 60)
  lawn
}

fn mown_ring_at(seconds: Int) -> Lawn {
  var lawn = soaked_ring_at(seconds)
  expect lawn.mushrooms().size > if seconds == 80 { 100 } else { 50 }
  lawn.mow()
  lawn
}

fn expect_clear_for(edit lawn: Lawn, seconds: Int) {
  for _ in 0..seconds * 10 {
    lawn.tick()
    expect lawn.mushrooms().is_empty()
  }
}

test "mowing turns every mushroom into litter, and takes no thread and no reserves" {
  var lawn = soaked_ring_at(80)
  (before, accounts) = (copy lawn.soil, lawn.soil.accounts())
  expect lawn.mushrooms().size > 100
  lawn.mow()
  expect lawn.mushrooms().is_empty() and lawn.soil.colonies == before.colonies
  expect lawn.soil.plots.map(plot => plot.thread) == before.plots.map(plot => plot.thread)
  expect lawn.soil.accounts()
    == Accounts { ..accounts, litter: accounts.litter + accounts.mushrooms, mushrooms: 0 }
}

// At 65 seconds the ground is still soaked, and the mushrooms are whole.
test "a mown ring stays clear, however wet it was, and grows on as hollow as ever" {
  seconds = each(65, 80)
  var lawn = mown_ring_at(seconds)
  expect_clear_for(edit lawn, 110 - seconds)
  expect lawn.soil.plots.count(plot => plot.thread is not none) > 1400
  hollow = lawn.layout.plots_within(middle, 18)
  expect hollow.count(at => lawn.soil.plots[at].thread is not none) <= 10
}

test "a soaking brings the mushrooms back all around a mown ring" {
  var lawn = mown_ring_at(80)
  soak(edit lawn)
  lawn.run(5)
  mushrooms = lawn.mushrooms()
  expect mushrooms.size >= 50 and mushrooms.all(standing => (standing.at - middle).length() > 16)
  for k in 0..24 {
    expect mushrooms.any(standing => (standing.at - middle - direction(F32(k)) * 22).length() < 6)
  }
}

test "mushrooms come back only where the next rain lands, however wet the rest was" {
  (seconds, place) = each((65, vec2(58, 30)), (80, vec2(62, 30)))
  var lawn = mown_ring_at(seconds)
  lawn.rain_on(place, radius: 5, drops: 100)
  lawn.run(5)
  expect lawn.mushrooms().count(standing => (standing.at - place).length() <= 5) >= 3
  expect lawn.mushrooms().all(standing => standing.plot % 80 > 50)
}

test "drops that are in the air as the lawn is mown are the next rain" {
  var lawn = soaked_ring_at(80)
  soak(edit lawn)
  lawn.mow()
  lawn.run(5)
  expect lawn.mushrooms().size >= 50
}

fn marks_on(plot: Plot) -> (Int, Int, Bool, Int) {
  (plot.holes_for, plot.barren_for, plot.has_dead_grass, plot.bleaching)
}

test "mowing leaves holes, barren ground and dead grass as they were" {
  var lawn = soaked_ring_at(79, species: :champignon)
  fork_at(edit lawn, 60, 30)
  lawn.dig(vec2(20.5, 30.5))
  lawn.run(1)
  before = copy lawn.soil.plots
  expect before.any(plot => plot.holes_for > 0) and before.any(plot => plot.barren_for > 0)
  expect before.any(plot => plot.has_dead_grass) and not lawn.mushrooms().is_empty()
  lawn.mow()
  expect lawn.mushrooms().is_empty() and lawn.soil.plots.map(marks_on) == before.map(marks_on)
}

test "sealed ground that was still wet loses its grass once it's mown, as it soon would have" {
  var mown = soaked_ring_at(65, species: :champignon)
  var unmown = copy mown
  damp = List
    .filled_by(80 * 60, at => at)
    .filter(at => { mown.soil.is_sealed(at) and mown.soil.plots[at].wet_for > 0 })

  mown.mow()
  mown.tick()
  expect damp.size > 50 and damp.all(at => mown.soil.plots[at].has_dead_grass)
  unmown.run(16)
  expect damp.all(at => unmown.soil.plots[at].has_dead_grass or not unmown.soil.is_sealed(at))
}

test "whatever is done to a lawn, mushrooms stand only where rain has landed since it was mown" (
  seed: u16,
  has_weather: Bool,
  deeds: Deeds,
) {
  set_time_limit(2m)
  layout = Layout { columns: 30, rows: 30 }
  var lawn = Lawn(layout, seed), weather = Weather(layout, seed), rained_on = Set<Size>()
  _ = lawn.sow(vec2(10, 11), :champignon)
  _ = lawn.sow(vec2(21, 19), :blewit)
  lawn.run(12)

  // It begins by mowing a wet lawn.
  lawn.rain_on(vec2(15, 15), radius: 22, drops: 1500)
  lawn.run(3)
  for (deed, pause) in [(Deed.mow, Pause { seconds: 5 })] + deeds {
    perform(edit lawn, deed)

    // Watering isn't rain, so it serves here to make a wet lawn for the mower.
    if deed is :water(_) | :water_all { lawn.mow() }
    if deed is :water(_) | :water_all | :mow { rained_on = Set() }

    for _ in 0..pause.ticks() {
      lawn.tick()
      for drop in lawn.rain.drops {
        if not (F32(lawn.now - 1) < drop.lands <= F32(lawn.now)) { continue }
        for at in layout.plots_within(drop.at, 2) { _ = rained_on.add(at) }
      }

      expect lawn.mushrooms().all(standing => rained_on.has(standing.plot))
      if has_weather { weather.tick(edit lawn) }
    }
  }
}
