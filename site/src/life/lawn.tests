import math { tau }
import shading { vec2 }
import ../rules/plot { Plot }
import ../rules/soil { soaked_ticks }

const middle = vec2(40, 30)

fn sown(spores: [(Vec2, Species)]) -> Lawn {
  var lawn = Lawn(Layout { columns: 80, rows: 60 }, 1)
  for (place, species) in spores { expect lawn.sow(place, species) is none }
  lawn
}

fn plots_near(lawn: Lawn, place: Vec2, radius: F32) -> List<Plot> {
  lawn.layout.plots_within(place, radius).map(plot => lawn.soil.plots[plot])
}

fn has_thread_near(lawn: Lawn, place: Vec2, radius: F32) -> Bool {
  plots_near(lawn, place, radius).any(plot => plot.thread is not none)
}

test "a spore grows into a ring, with exhausted ground inside it" {
  var lawn = sown([(middle, :champignon)])
  lawn.run(68)
  for k in 0..24 {
    expect has_thread_near(lawn, middle + direction(F32(k)) * 20, 3)
  }

  expect not has_thread_near(lawn, middle, 10) and not has_thread_near(lawn, vec2(4, 30), 6)
  expect lawn.sow(middle, :champignon) == :exhausted
}

test "an old ring breaks into arcs, and dies out before it has crossed a large lawn" {
  var lawn = Lawn(Layout { columns: 110, rows: 110 }, 1)
  expect lawn.sow(vec2(55, 55), :waxcap) is none
  lawn.run(195)
  around = List.filled_by(36, k => vec2(55, 55) + direction(F32(k)) * 36)
  living = around.count(place => has_thread_near(lawn, place, 4))
  expect 3 < living < 30

  lawn.run(55)
  expect lawn.soil.accounts().thread == 0
}

test "a trench breaks a ring, and the rest of the ring grows on" {
  var lawn = sown([(middle, :champignon)])
  lawn.run(20)
  for y in 18..=42 { lawn.dig(vec2(52, F32(y))) }
  lawn.run(48)
  expect not has_thread_near(lawn, vec2(59, 30), 4) and has_thread_near(lawn, vec2(21, 30), 4)
}

test "kin that meet become one colony, and leave no border" {
  var lawn = sown([(vec2(28, 30), :blewit), (vec2(52, 30), :blewit)])
  expect lawn.soil.colonies.size == 2
  lawn.run(29)
  expect lawn.soil.colonies.size == 1
  expect lawn.hyphae.fusions is [fusion]
    and fusion.pooled == fusion.brought.0 + fusion.brought.1
    and (fusion.at - middle).length() < 6
  expect lawn.soil.plots.all(plot => plot.barren_for == 0)
}

test "strangers that meet stay apart, and leave a barren border halfway between them" {
  var lawn = sown([(vec2(28, 30), :blewit), (vec2(52, 30), :waxcap)])
  lawn.run(55)
  expect lawn.soil.colonies.size == 2
  for y in 22..=38 {
    expect plots_near(lawn, vec2(40, F32(y)), 3).any(plot => plot.barren_for > 0)
  }

  for at, plot in lawn.soil.plots {
    expect plot.barren_for == 0 or (lawn.layout.center_of(at).x - 40).abs() < 4
  }
}

test "a colony that runs out of lawn dies, and all of its food becomes litter again" {
  var lawn = Lawn(Layout { columns: 16, rows: 16 }, 1)
  expect lawn.sow(vec2(8, 8), :parasol) is none
  lawn.run(600)
  expect lawn.soil.colonies.size == 0 and lawn.hyphae.strands.is_empty()
  expect lawn.soil.accounts().litter == lawn.soil.supply
}

test "a stroke of rain across a ring raises mushrooms only where it crosses, and they rot away" {
  var lawn = sown([(middle, :champignon)])
  lawn.run(52)
  expect lawn.mushrooms().is_empty()

  for x in 0..80 { lawn.rain_on(vec2(F32(x), 30)) }
  lawn.run(4)
  offsets = lawn.mushrooms().map(standing => standing.at - middle)
  expect offsets.count(offset => offset.x < 0) >= 5 and offsets.count(offset => offset.x > 0) >= 5
  expect offsets.all(offset => offset.y.abs() <= 8 and 12 < offset.length() < 21)

  lawn.run(46)
  expect lawn.mushrooms().is_empty() and lawn.rain.drops.is_empty()
}

test "a colony that has only just been sown can't afford a mushroom" {
  var lawn = sown([(middle, :champignon)])
  for _ in 0..10 { lawn.rain_on(middle) }
  lawn.run(3)
  expect plots_near(lawn, middle, 1).all(plot => plot.wet_for > 0 and plot.thread is not none)
  expect lawn.mushrooms().is_empty()

  lawn.run(12)
  expect lawn.mushrooms().size > 3
}

fn soak(edit lawn: Lawn, place: Vec2, radius: F32) {
  for plot in lawn.layout.plots_within(place, radius) { lawn.soil.water(plot, soaked_ticks) }
}

fn soak_all(edit lawn: Lawn) {
  for plot in 0..lawn.soil.plots.size { lawn.soil.water(plot, soaked_ticks) }
}

fn circle(center: Vec2, radius: F32, count: Size) -> List<Vec2> {
  List.filled_by(count, k => center + direction(F32(k) / F32(count) * tau) * radius)
}

fn mushrooms_of(lawn: Lawn, species: Species) -> List<Standing> {
  lawn.mushrooms().filter(standing => standing.species == species)
}

// The waxcap is colony 0, at (50, 40).
fn waxcap_among_blewits() -> Lawn {
  var lawn = Lawn(Layout { columns: 100, rows: 80 }, 1)
  expect lawn.sow(vec2(50, 40), :waxcap) is none
  for place in circle(vec2(50, 40), 20, 6) { expect lawn.sow(place, :blewit) is none }
  lawn.run(35)
  expect lawn.soil.reserves(0) > 30_000
  lawn
}

test "rain raises mushrooms on a colony that strangers have hemmed in" {
  var lawn = waxcap_among_blewits()
  soak(edit lawn, vec2(50, 40), 13)
  lawn.run(6)
  expect mushrooms_of(lawn, :waxcap).size >= 10
}

test "without rain, a rich colony that's hemmed in bears nothing" {
  var lawn = waxcap_among_blewits()
  lawn.run(6)
  expect lawn.mushrooms().is_empty()
}

test "a ring that a trench has stopped bears its mushrooms along the trench" {
  var lawn = sown([(middle, :waxcap)])
  for place in circle(middle, 13, 82) { lawn.dig(place) }
  lawn.run(44)
  soak(edit lawn, middle, 13)
  lawn.run(6)
  waxcaps = mushrooms_of(lawn, :waxcap)
  expect waxcaps.size >= 10
  expect waxcaps.count(standing => (standing.at - middle).length() > 6.5) * 2 > waxcaps.size
}

test "rain raises mushrooms all along the arcs of an old ring" {
  var lawn = Lawn(Layout { columns: 110, rows: 110 }, 1)
  expect lawn.sow(vec2(55, 55), :waxcap) is none
  lawn.run(210)
  soak_all(edit lawn)
  lawn.run(6)
  waxcaps = mushrooms_of(lawn, :waxcap)
  expect lawn.soil.accounts().thread > 0
  for at, plot in lawn.soil.plots {
    if plot.thread is none { continue }
    expect waxcaps.any(standing => (standing.at - lawn.layout.center_of(at)).length() <= 8)
  }
}

test "in a full field, rain raises mushrooms on every colony that's sizable and rich" {
  var lawn = Lawn(Layout.fitting(vec2(1200, 750)), 1), rng = random.new(1)
  for k in 0..60 {
    _ = lawn.sow(lawn.layout.random_place(edit rng), Species.all[k % 4])
  }

  lawn.run(60)
  soak_all(edit lawn)
  lawn.run(6)

  var rich = 0, bearing = 0
  for id, colony in lawn.soil.colonies {
    own = lawn.soil.plots.filter(plot => plot.thread?.colony == id)
    if own.size < 30 or colony.reserves < 12_000 { continue }
    rich += 1
    if own.any(plot => plot.mushroom is not none) { bearing += 1 }
  }

  expect bearing == rich and rich > 0
}

test "a growing ring that's soaked bears a ring of mushrooms, and not a disc" {
  var lawn = sown([(middle, :champignon)])
  lawn.run(52)
  soak_all(edit lawn)
  lawn.run(4)
  expect lawn.mushrooms().size >= 40
  expect lawn.mushrooms().all(standing => (standing.at - middle).length() > 12)
}
