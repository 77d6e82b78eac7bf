// A Champignon's sealed ground, tried on whole lawns with real rain.
import math { tau }
import shading { Vec2, direction, vec2 }
import ../rules/plot { Plot }
import ../rules/soil { Accounts }
import ../rules/species { Species }
import ./lawn { Lawn }
import ./layout { Layout }

const spore = vec2(40, 30)

// A lawn of 80 by 60 plots, this many seconds after one spore fell in its middle.
pub fn ring_at(seconds: Int, species: Species = :champignon) -> Lawn {
  var lawn = Lawn(Layout { columns: 80, rows: 60 }, 1)
  expect lawn.sow(spore, species) is none
  lawn.run(seconds)
  lawn
}

// All the drops land within the next second.
pub fn soak(edit lawn: Lawn) { lawn.rain_on(spore, radius: 55, drops: 12_000) }

pub fn fork_at(edit lawn: Lawn, column: Size, row: Size) {
  center = lawn.layout.center_of(row * lawn.layout.columns + column)
  lawn.fork(center, center)
}

fn plot_at(lawn: Lawn, column: Size, row: Size) -> Plot {
  lawn.soil.plots[row * lawn.layout.columns + column]
}

fn is_sealed_at(lawn: Lawn, column: Size, row: Size) -> Bool {
  lawn.soil.is_sealed(row * lawn.layout.columns + column)
}

fn sealed_plots(lawn: Lawn) -> List<Int> {
  List.filled_by(lawn.layout.plot_count(), at => at).filter(at => lawn.soil.is_sealed(at))
}

fn circle(radius: F32, count: Size) -> List<Vec2> {
  List.filled_by(count, k => spore + direction(F32(k) / F32(count) * tau) * radius)
}

test "a Champignon seals nothing at first, and then a band around its ring" {
  var lawn = ring_at(10)
  expect sealed_plots(lawn).is_empty()

  lawn.run(50)
  sealed = sealed_plots(lawn)
  expect sealed.size == 346 and lawn.soil.plots.count(plot => plot.thread is not none) == 744
  expect sealed.filter(at => at / 80 == 30).map(at => at % 80) == [24, 25, 26, 52, 53, 54, 55]
}

test "a soaking leaves the band dry, wets all the rest, and raises mushrooms on the outer side" {
  var lawn = ring_at(60)
  soak(edit lawn)
  lawn.run(1)
  expect [25, 54].all(column => plot_at(lawn, column, 30).wet_for == 0)
  expect [22, 40, 58].all(column => plot_at(lawn, column, 30).wet_for > 0)

  lawn.run(4)
  outer = lawn.mushrooms().filter(standing => (standing.at - spore).length() > 14)
  expect circle(17, 24).all(place => outer.any(standing => (standing.at - place).length() < 5))
}

test "a trench unseals the plots beside it, and no others" {
  var lawn = ring_at(60)
  lawn.dig(vec2(51.5, 30.5))
  expect plot_at(lawn, 52, 30).thread is none
  expect not is_sealed_at(lawn, 53, 30) and is_sealed_at(lawn, 54, 30)
}

test "a Champignon that a trench has stopped still bears a row along its outer side" {
  var lawn = ring_at(0)
  for place in circle(13, 82) { lawn.dig(place) }
  lawn.run(36)
  expect sealed_plots(lawn).size > 100
  soak(edit lawn)
  lawn.run(5)
  row = lawn.mushrooms().filter(standing => (standing.at - spore).length() > 9)
  expect row.size >= 20
  expect circle(11, 24).all(place => row.any(standing => (standing.at - place).length() < 4))
}

test "the fork makes holes within two plots, with or without thread, and changes nothing else" {
  var lawn = ring_at(56)
  soak(edit lawn)
  lawn.run(4)
  (before, column) = (copy lawn.soil, each(54, 57, 40, 0))
  fork_at(edit lawn, column, 30)
  expect lawn.soil.accounts() == before.accounts()
  for at, plot in lawn.soil.plots {
    is_in_reach = (at % 80 - column).abs() + (at / 80 - 30).abs() <= 2
    expect plot == Plot { ..before.plots[at], holes_for: if is_in_reach { 300 } else { 0 } }
  }
}

test "holes ahead of a ring keep the ground open for 30 seconds from the latest forking" {
  var unforked = ring_at(60), once = ring_at(60)
  unforked.run(20)
  expect is_sealed_at(unforked, 60, 30)

  fork_at(edit once, 60, 30)
  once.run(20)
  var twice = copy once
  fork_at(edit twice, 60, 30)

  once.run(9)
  expect not is_sealed_at(once, 60, 30)
  once.run(2)
  expect is_sealed_at(once, 60, 30)

  twice.run(15)
  expect not is_sealed_at(twice, 60, 30) and plot_at(twice, 60, 30).holes_for == 150
}

// The figures in these two tests were recorded before any ground could be sealed.
test "no other species sheds any rain, and its ledger is what it always was" {
  var lawn = ring_at(60, species: each(Species.waxcap, Species.blewit, Species.parasol))
  soak(edit lawn)
  lawn.run(1)
  expect lawn.soil.plots.all(plot => plot.wet_for > 0)

  lawn.run(4)
  expect lawn.soil.accounts()
    == Accounts { litter: 1_176_122, reserves: 32_299, thread: 29_054, mushrooms: 71_248 }
}

test "a crowded lawn with no Champignon grows as it always did, through rain and digging" {
  var lawn = Lawn(Layout { columns: 80, rows: 60 }, 1)
  _ = lawn.sow(vec2(20, 20), :waxcap)
  _ = lawn.sow(vec2(40, 30), :blewit)
  _ = lawn.sow(vec2(58, 36), :blewit)
  _ = lawn.sow(vec2(26, 44), :parasol)
  for k in 0..12 {
    lawn.run(8)
    for x in 0..80 { lawn.rain_on(vec2(F32(x), F32(k * 5))) }
    lawn.dig(vec2(F32(k * 6), 30))
  }

  expect lawn.soil.accounts()
    == Accounts { litter: 822_781, reserves: 328_774, thread: 90_380, mushrooms: 66_788 }
  expect lawn.hyphae.strands.size == 19_015 and lawn.soil.plots.sum(plot => plot.wet_for) == 87_523
}
