// A Champignon's sealed ground, its dead grass and the fork, tried on whole lawns with real rain.
import shading { vec2 }
import ../rules/plot { Plot }
import ../rules/soil { bleaching_ticks }
import ../rules/species { Species }
import ./deeds { Deed, Deeds, Pause, Spot, perform }
import ./helpers { circle, fork_at, middle, ring_at, soak }
import ./lawn { Lawn }
import ./layout { Layout }
import ./weather { Weather }

fn plot_at(lawn: Lawn, column: Size, row: Size) -> Plot {
  lawn.soil.plots[row * lawn.layout.columns + column]
}

fn is_sealed_at(lawn: Lawn, column: Size, row: Size) -> Bool {
  lawn.soil.is_sealed(row * lawn.layout.columns + column)
}

// These ask for the change of color to be complete.
fn is_dead(plot: Plot) -> Bool { plot.has_dead_grass and plot.bleaching == bleaching_ticks }

fn is_green(plot: Plot) -> Bool { not plot.has_dead_grass and plot.bleaching == 0 }

fn sealed_plots(lawn: Lawn) -> List<Int> {
  List.filled_by(lawn.layout.plot_count(), at => at).filter(at => lawn.soil.is_sealed(at))
}

test "a Champignon seals nothing at first, and then a band around its ring" {
  var lawn = ring_at(10)
  expect sealed_plots(lawn).is_empty()

  lawn.run(50)
  sealed = sealed_plots(lawn)
  expect sealed.size == 346 and lawn.soil.plots.count(plot => plot.thread is not none) == 744
  expect sealed.filter(at => at / 80 == 30).map(at => at % 80) == [24, 25, 26, 52, 53, 54, 55]
  expect is_dead(plot_at(lawn, 53, 30)) and plot_at(lawn, 53, 30).barren_for == 0
  expect is_green(plot_at(lawn, 57, 30)) and is_green(plot_at(lawn, 40, 30))
}

test "a soaking leaves the band dry, wets all the rest, and raises mushrooms on the outer side" {
  var lawn = ring_at(60)
  soak(edit lawn)
  lawn.run(1)
  expect [25, 54].all(column => plot_at(lawn, column, 30).wet_for == 0)
  expect [22, 40, 58].all(column => plot_at(lawn, column, 30).wet_for > 0)

  lawn.run(4)
  outer = lawn.mushrooms().filter(standing => (standing.at - middle).length() > 14)
  expect circle(middle, 17, 24)
    .all(place => outer.any(standing => (standing.at - place).length() < 5))
  expect [25, 54].all(column => is_dead(plot_at(lawn, column, 30)))
}

test "a trench unseals the plots beside it, and no others" {
  var lawn = ring_at(60)
  lawn.dig(vec2(51.5, 30.5))
  expect plot_at(lawn, 52, 30).thread is none
  expect not is_sealed_at(lawn, 53, 30) and is_sealed_at(lawn, 54, 30)
}

test "a Champignon that a trench has stopped still bears a row along its outer side" {
  var lawn = ring_at(0)
  for place in circle(middle, 13, 82) { lawn.dig(place) }
  lawn.run(36)
  expect sealed_plots(lawn).size > 100
  soak(edit lawn)
  lawn.run(5)
  row = lawn.mushrooms().filter(standing => (standing.at - middle).length() > 9)
  expect row.size >= 20
  expect circle(middle, 11, 24)
    .all(place => row.any(standing => (standing.at - place).length() < 4))
}

test "the fork makes holes within two plots, with or without thread, and changes nothing else" {
  var lawn = ring_at(56)
  soak(edit lawn)
  lawn.run(4)
  (before, column) = (copy lawn.soil, each(54, 57, 40, 0))
  fork_at(edit lawn, column, 30)
  expect lawn.soil.accounts() == before.accounts()
  for at, plot in lawn.soil.plots {
    is_in_reach = (at % 80 - column).abs() + (at / 80 - 30).abs() <= 2
    expect plot == Plot { ..before.plots[at], holes_for: if is_in_reach { 300 } else { 0 } }
  }
}

test "forking alone greens nothing, but the next rain greens the forked grass and no other" {
  var lawn = ring_at(60)
  fork_at(edit lawn, 54, 30)
  lawn.run(2)
  expect plot_at(lawn, 54, 30).wet_for == 0 and is_dead(plot_at(lawn, 54, 30))

  soak(edit lawn)
  lawn.run(6)
  expect plot_at(lawn, 54, 30).wet_for > 0 and is_green(plot_at(lawn, 54, 30))
  expect plot_at(lawn, 25, 30).wet_for == 0 and is_dead(plot_at(lawn, 25, 30))
}

test "forking a whole ring doesn't stop it, and it goes on to kill fresh grass farther out" {
  var forked = ring_at(60), unforked = ring_at(60)
  for row in 0..60 { forked.fork(vec2(0, F32(row)), vec2(80, F32(row))) }
  expect sealed_plots(forked).is_empty()
  forked.run(35)
  unforked.run(35)
  expect forked.soil.accounts() == unforked.soil.accounts()
  expect forked.hyphae.strands == unforked.hyphae.strands and is_dead(plot_at(forked, 61, 30))
}

test "holes ahead of a ring keep the ground open for 30 seconds from the latest forking" {
  var unforked = ring_at(60), once = ring_at(60)
  unforked.run(20)
  expect is_sealed_at(unforked, 60, 30)

  fork_at(edit once, 60, 30)
  once.run(20)
  var twice = copy once
  fork_at(edit twice, 60, 30)

  once.run(9)
  expect not is_sealed_at(once, 60, 30) and is_green(plot_at(once, 60, 30))
  once.run(2)
  expect is_sealed_at(once, 60, 30)

  twice.run(15)
  expect not is_sealed_at(twice, 60, 30) and plot_at(twice, 60, 30).holes_for == 150
}

test "no other species sheds any rain, or kills any grass" {
  var lawn = ring_at(60, species: each(Species.waxcap, Species.blewit, Species.parasol))
  soak(edit lawn)
  lawn.run(1)
  expect lawn.soil.plots.all(plot => plot.wet_for > 0)

  lawn.run(4)
  expect lawn.soil.plots.all(is_green)
}

// What the rules say of one plot, worked out from just its thread and its wetness.
data Model { forked_at: Int? = none, is_dead: Bool = false, changed_at: Int = 0 }

fn Model.is_sealed(self, lawn: Lawn, at: Size) -> Bool {
  thread = lawn.soil.plots[at].thread else return false
  if thread.species != :champignon or thread.age < 120 { return false }
  if @forked_at is some(tick) and lawn.now < tick + 300 { return false }
  around = lawn.layout.plots_within(lawn.layout.center_of(at), 1.5)
  around.count(near => lawn.soil.plots[near].thread is not none) == 9
}

fn model_deed(lawn: Lawn, edit models: List<Model>, deed: Deed) {
  layout = lawn.layout
  forked: List<Size> = match deed {
    :fork(spot) => layout.plots_within(spot.place_in(layout), 2)
    :fork_along(from, to) => layout.plots_along(from.place_in(layout), to.place_in(layout), 2)
    else => []
  }

  for at in forked { models[at].forked_at = lawn.now }

  // Watering revives grass at once, even if it's mown dry again before the next tick.
  for at, plot in lawn.soil.plots {
    edit model = models[at]
    if model.is_dead and plot.wet_for > 0 { (model.is_dead, model.changed_at) = (false, lawn.now) }
  }
}

fn expect_tick_as_modeled(edit lawn: Lawn, edit models: List<Model>) {
  var dry_and_sealed = List<Size>()
  for at, model in models {
    if model.is_sealed(lawn, at) and lawn.soil.plots[at].wet_for == 0 { dry_and_sealed.push(at) }
  }

  lawn.tick()
  expect dry_and_sealed.all(at => lawn.soil.plots[at].wet_for == 0)
  for at, plot in lawn.soil.plots {
    edit model = models[at]
    is_sealed = model.is_sealed(lawn, at)
    is_dead = plot.wet_for == 0 and plot.thread is not none and (model.is_dead or is_sealed)
    if is_dead != model.is_dead { (model.is_dead, model.changed_at) = (is_dead, lawn.now) }
    expect lawn.soil.is_sealed(at) == is_sealed and plot.has_dead_grass == is_dead
    if lawn.now >= model.changed_at + 50 {
      expect plot.bleaching == if is_dead { bleaching_ticks } else { 0 }
    }
  }
}

test "whatever is done to a lawn, its ground is sealed and its grass dies just as the rules say" (
  seed: u16,
  has_weather: Bool,
  deeds: Deeds,
) {
  set_time_limit(2m)
  layout = Layout { columns: 24, rows: 24 }
  var lawn = Lawn(layout, seed), weather = Weather(layout, seed)
  var models = List.filled(layout.plot_count(), Model {})
  _ = lawn.sow(vec2(10, 11), :champignon)
  lawn.run(11)

  // The last pauses outlast any holes.
  for (deed, pause) in deeds
      + List.filled(4, (Deed.rain(Spot { x: 24, y: 24 }), Pause { seconds: 8 })) {
    perform(edit lawn, deed)
    model_deed(lawn, edit models, deed)
    for _ in 0..pause.ticks() {
      expect_tick_as_modeled(edit lawn, edit models)
      if has_weather { weather.tick(edit lawn) }
    }
  }
}
