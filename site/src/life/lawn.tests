import math { tau }
import shading { vec2 }
import ../rules/plot { Plot }
import ../rules/soil { mushroom_cost, soaked_ticks }
import ./deeds { Deed, Deeds, Pause, Spot, perform }
import ./helpers { circle, middle, ring_at, sown }
import ./weather { Weather }

fn plots_near(lawn: Lawn, place: Vec2, radius: F32) -> List<Plot> {
  lawn.layout.plots_within(place, radius).map(plot => lawn.soil.plots[plot])
}

fn has_thread_near(lawn: Lawn, place: Vec2, radius: F32) -> Bool {
  plots_near(lawn, place, radius).any(plot => plot.thread is not none)
}

// These two water the soil directly, so a test knows just which plots get wet, and when. They're
// here, and not in helpers.tests, because only the lawn's own tests may change its soil.
pub fn water_within(edit lawn: Lawn, place: Vec2, radius: F32) {
  for plot in lawn.layout.plots_within(place, radius) { lawn.soil.water(plot, soaked_ticks) }
}

pub fn water_all(edit lawn: Lawn) {
  for plot in 0..lawn.soil.plots.size { lawn.soil.water(plot, soaked_ticks) }
}

test "a spore grows into a ring, with exhausted ground inside it" {
  var lawn = ring_at(68)
  for k in 0..24 {
    expect has_thread_near(lawn, middle + direction(F32(k)) * 20, 3)
  }

  expect not has_thread_near(lawn, middle, 10) and not has_thread_near(lawn, vec2(4, 30), 6)
  expect lawn.sow(middle, :champignon) == :exhausted
}

test "an old ring breaks into arcs, and dies out before it has crossed a large lawn" {
  var lawn = Lawn(Layout { columns: 110, rows: 110 }, 1)
  expect lawn.sow(vec2(55, 55), :waxcap) is none
  lawn.run(195)
  around = List.filled_by(36, k => vec2(55, 55) + direction(F32(k)) * 36)
  living = around.count(place => has_thread_near(lawn, place, 4))
  expect 3 < living < 30

  lawn.run(55)
  expect lawn.soil.accounts().thread == 0
}

test "a trench breaks a ring, and the rest of the ring grows on" {
  var lawn = ring_at(20)
  for y in 18..=42 { lawn.dig(vec2(52, F32(y))) }
  lawn.run(48)
  expect not has_thread_near(lawn, vec2(59, 30), 4) and has_thread_near(lawn, vec2(21, 30), 4)
}

test "kin that meet become one colony, and leave no border" {
  var lawn = sown([(vec2(28, 30), :blewit), (vec2(52, 30), :blewit)])
  expect lawn.soil.colonies.size == 2
  lawn.run(29)
  expect lawn.soil.colonies.size == 1
  expect lawn.hyphae.fusions is [fusion]
    and fusion.pooled == fusion.brought.0 + fusion.brought.1
    and (fusion.at - middle).length() < 6
  expect lawn.soil.plots.all(plot => plot.barren_for == 0)
}

test "strangers that meet stay apart, and leave a barren border halfway between them" {
  var lawn = sown([(vec2(28, 30), :blewit), (vec2(52, 30), :waxcap)])
  lawn.run(55)
  expect lawn.soil.colonies.size == 2
  for y in 22..=38 {
    expect plots_near(lawn, vec2(40, F32(y)), 3).any(plot => plot.barren_for > 0)
  }

  for at, plot in lawn.soil.plots {
    expect plot.barren_for == 0 or (lawn.layout.center_of(at).x - 40).abs() < 4
  }
}

// Two rings that only just reach each other, after two minutes, as their tips are giving out.
fn old_rings(seed: Int, apart: F32, other: Species) -> Lawn {
  var lawn = Lawn(Layout { columns: 150, rows: 60 }, seed)
  expect lawn.sow(vec2(75 - apart / 2, 30), :waxcap) is none
  expect lawn.sow(vec2(75 + apart / 2, 30), other) is none
  lawn
}

test "kin fuse even if their rings stop growing just as they touch" {
  set_time_limit(2m)
  var lawn = old_rings(31, 67, :waxcap)
  lawn.run(120)
  expect lawn.soil.colonies.size == 2
  while lawn.hyphae.fusions.is_empty() and lawn.now < 135 * ticks_per_second { lawn.tick() }
  expect lawn.soil.colonies.size == 1
  expect lawn.hyphae.fusions is [fusion] and (fusion.at.x - 75).abs() < 10
}

test "strangers leave a border even if their rings stop growing just as they meet" {
  set_time_limit(2m)
  var lawn = old_rings(55, 71, :blewit)
  lawn.run(160)
  between = List.filled_by(lawn.layout.plot_count(), at => at).filter(at => {
    around = plots_near(lawn, lawn.layout.center_of(at), 1.5)
    Set.of(around.filter_map(plot => plot.thread?.species)).size == 2
  })

  expect between.size >= 5
  expect between.count(at => lawn.soil.plots[at].barren_for > 0) == between.size
}

test "a colony that runs out of lawn dies, and all of its food becomes litter again" {
  var lawn = Lawn(Layout { columns: 16, rows: 16 }, 1)
  expect lawn.sow(vec2(8, 8), :parasol) is none
  lawn.run(600)
  expect lawn.soil.colonies.size == 0 and lawn.hyphae.strands.is_empty()
  expect lawn.soil.accounts().litter == lawn.soil.supply
}

test "a stroke of rain across a ring raises mushrooms only where it crosses, and they rot away" {
  var lawn = ring_at(52)
  expect lawn.mushrooms().is_empty()

  for x in 0..80 { lawn.rain_on(vec2(F32(x), 30)) }
  lawn.run(4)
  offsets = lawn.mushrooms().map(standing => standing.at - middle)
  expect offsets.count(offset => offset.x < 0) >= 5 and offsets.count(offset => offset.x > 0) >= 5
  expect offsets.all(offset => offset.y.abs() <= 8 and 12 < offset.length() < 21)

  lawn.run(46)
  expect lawn.mushrooms().is_empty() and lawn.rain.drops.is_empty()
}

test "a colony that has only just been sown can't afford a mushroom" {
  var lawn = sown([(middle, :champignon)])
  for _ in 0..10 { lawn.rain_on(middle) }
  lawn.run(3)
  expect plots_near(lawn, middle, 1).all(plot => plot.wet_for > 0 and plot.thread is not none)
  expect lawn.mushrooms().is_empty()

  lawn.run(12)
  expect lawn.mushrooms().size > 3
}

fn mushrooms_of(lawn: Lawn, species: Species) -> List<Standing> {
  lawn.mushrooms().filter(standing => standing.species == species)
}

// The waxcap is colony 0, at (50, 40).
fn waxcap_among_blewits() -> Lawn {
  var lawn = Lawn(Layout { columns: 100, rows: 80 }, 1)
  expect lawn.sow(vec2(50, 40), :waxcap) is none
  for place in circle(vec2(50, 40), 20, 6) { expect lawn.sow(place, :blewit) is none }
  lawn.run(35)
  expect lawn.soil.reserves(0) > 30_000
  lawn
}

test "rain raises mushrooms on a colony that strangers have hemmed in" {
  var lawn = waxcap_among_blewits()
  water_within(edit lawn, vec2(50, 40), 13)
  lawn.run(6)
  expect mushrooms_of(lawn, :waxcap).size >= 10
}

test "without rain, a rich colony that's hemmed in bears nothing" {
  var lawn = waxcap_among_blewits()
  lawn.run(6)
  expect lawn.mushrooms().is_empty()
}

test "a ring that a trench has stopped bears its mushrooms along the trench" {
  var lawn = sown([(middle, :waxcap)])
  for place in circle(middle, 13, 82) { lawn.dig(place) }
  lawn.run(44)
  water_within(edit lawn, middle, 13)
  lawn.run(6)
  waxcaps = mushrooms_of(lawn, :waxcap)
  expect waxcaps.size >= 10
  expect waxcaps.count(standing => (standing.at - middle).length() > 6.5) * 2 > waxcaps.size
}

test "rain raises mushrooms all along the arcs of an old ring" {
  var lawn = Lawn(Layout { columns: 110, rows: 110 }, 1)
  expect lawn.sow(vec2(55, 55), :waxcap) is none
  lawn.run(210)
  water_all(edit lawn)
  lawn.run(6)
  waxcaps = mushrooms_of(lawn, :waxcap)
  expect lawn.soil.accounts().thread > 0
  for at, plot in lawn.soil.plots {
    if plot.thread is none { continue }
    expect waxcaps.any(standing => (standing.at - lawn.layout.center_of(at)).length() <= 8)
  }
}

test "in a full field, rain raises mushrooms on every colony that's sizable and rich" {
  var lawn = Lawn(Layout.fitting(vec2(1200, 750)), 1), rng = random.new(1)
  for k in 0..60 {
    _ = lawn.sow(lawn.layout.random_place(edit rng), Species.all[k % 4])
  }

  lawn.run(60)
  water_all(edit lawn)
  lawn.run(6)

  var rich = 0, bearing = 0
  for id, colony in lawn.soil.colonies {
    own = lawn.soil.plots.filter(plot => plot.thread?.colony == id)
    if own.size < 30 or colony.reserves < 12_000 { continue }
    rich += 1
    if own.any(plot => plot.mushroom is not none) { bearing += 1 }
  }

  expect bearing == rich and rich > 0
}

test "a growing ring that's soaked bears a ring of mushrooms, and not a disc" {
  var lawn = ring_at(52)
  water_all(edit lawn)
  lawn.run(4)
  expect lawn.mushrooms().size >= 40
  expect lawn.mushrooms().all(standing => (standing.at - middle).length() > 12)
}

// Whether some wet thread has this mushroom within seven and a half plots, and no other.
fn is_only_answer(lawn: Lawn, standing: Standing) -> Bool {
  lawn.layout.plots_around(standing.plot, 7).any(at => {
    around = lawn.layout.plots_around(at, 7).map(near => lawn.soil.plots[near])
    is_wet_and_can_pay(lawn, lawn.soil.plots[at])
      and around.count(plot => plot.mushroom is not none) == 1
  })
}

test "at any age, a growing ring's mushrooms rise in a band behind its edge" {
  species = each(Species.blewit, Species.champignon)
  var lawn = ring_at(each(20, 30, 40, 60, 80), species: species)
  was_young = lawn.soil.plots.map(plot => plot.thread is some(thread) and thread.age <= 110)
  water_all(edit lawn)
  lawn.run(5)
  expect lawn.mushrooms().size >= 20
  strays = lawn.mushrooms().filter(standing => {
    beyond = standing.at + (standing.at - middle).normalize_or_zero() * 5
    plots_near(lawn, beyond, 0.75).all(plot => plot.thread is not none)
  })

  // A late side branch can leave a plot of young thread inside the ring. And a Champignon's band
  // stays dry, so rain on a scrap in its hollow has to be answered on the inner side.
  expect strays.size <= 1
  expect strays.all(standing => {
    was_young[standing.plot] or (species == :champignon and is_only_answer(lawn, standing))
  })
}

test "rain on just a ring's inner side raises one mushroom, and replaces it if it's dug up" {
  var lawn = ring_at(52)
  water_within(edit lawn, middle + vec2(11, 0), 3)
  lawn.run(4)
  expect lawn.mushrooms().size == 1

  lawn.dig(lawn.mushrooms()[0].at)
  expect lawn.mushrooms().is_empty()
  lawn.tick()
  expect lawn.mushrooms().size == 1
}

test "on a growing ring, rain's first mushrooms rise on thread that's 3 to 11 seconds old" {
  var lawn = ring_at(52), ages = List<Int>()
  water_all(edit lawn)

  // After three seconds, the gaps begin to be filled on thread of any age.
  for _ in 1..3 * ticks_per_second {
    lawn.tick()
    for at, plot in lawn.soil.plots {
      age = plot.thread?.age else continue
      is_new = plot.mushroom_food() == 1200
      if is_new
          and (age <= 110 or not fruiting.is_outermost(lawn.layout, lawn.soil, lawn.hyphae, at)) {
        ages.push(age)
      }
    }
  }

  expect ages.all(age => 30 <= age <= 110)
  expect ages.any(age => age < 40) and ages.any(age => age > 100)
}

test "a mushroom stands for 30 seconds, outlasts its thread, and rots into litter all over" {
  var lawn = Lawn(Layout { columns: 10, rows: 10 }, 1)
  lawn.soil = Soil(10, List.filled_by(100, plot => if plot == 55 { Size(2410) } else { 0 }))
  _ = lawn.soil.sow(55, :waxcap)
  lawn.soil.water(55, 1)
  expect lawn.soil.fruit(55)

  // The thread starves, and the colony is left with nothing to drop as litter.
  while lawn.soil.plots[55].thread is not none { lawn.soil.digest(55) }
  lawn.soil.spend(0, 9999, 0)
  for _ in 1..30 * ticks_per_second { lawn.tick() }
  expect lawn.mushrooms().size == 1

  lawn.tick()
  expect lawn.mushrooms().is_empty() and lawn.soil.plots.count(plot => plot.litter > 0) > 80
}

test "what's dug up becomes litter on the spot, and the ground heals in 80 seconds" {
  var lawn = sown([(middle, :waxcap)])
  water_all(edit lawn)
  lawn.run(15)
  standing = lawn.mushrooms()[0]
  before = copy lawn.soil.plots[standing.plot]
  lawn.dig(standing.at)
  expect lawn.soil.plots[standing.plot].litter
    == before.litter + before.thread_food() + standing.food

  for _ in 1..80 * ticks_per_second { lawn.tick() }
  expect lawn.soil.plots[standing.plot].barren_for > 0
  lawn.tick()
  expect lawn.soil.plots[standing.plot].barren_for == 0
}

test "upkeep takes two fifths of a colony's reserves in ten seconds, and they become litter" {
  var lawn = ring_at(30, species: :waxcap)

  // With no thread, it has nothing coming in and nothing else to pay for.
  for plot in 0..lawn.soil.plots.size {
    if lawn.soil.plots[plot].thread is not none { lawn.dig(lawn.layout.center_of(plot)) }
  }

  before = lawn.soil.accounts()
  lawn.run(10)
  after = lawn.soil.accounts()
  expect before.reserves * 60 <= after.reserves * 100 <= before.reserves * 61
  expect after.litter - before.litter == before.reserves - after.reserves > 0
}

test "upkeep is rounded fairly, so even the poorest colonies pay one part in 200 in the long run" {
  // Each of 100 colonies has 95 crumbs, and owes less than half of one. So 200 such lawns
  // together owe all that one has.
  var paid = 0
  for seed in 0..200 {
    var lawn = Lawn(Layout { columns: 10, rows: 10 }, seed)
    lawn.soil = Soil(10, List.filled(100, Size(200)))
    for plot in 0..100 { _ = lawn.soil.sow(plot, :waxcap) }
    lawn.pay_upkeep()
    paid += 100 * 95 - lawn.soil.accounts().reserves
  }

  expect (paid - 100 * 95).abs() < 500
}

fn is_wet_and_can_pay(lawn: Lawn, plot: Plot) -> Bool {
  plot.wet_for > 0
    and plot.thread is some(thread)
    and lawn.soil.reserves(thread.colony) >= mushroom_cost
}

// Whether the thread in a plot has no mushroom of its species within eight plots, though its colony
// has wet thread close by with room for one.
fn is_let_down(lawn: Lawn, mushrooms: [Standing], at: Size) -> Bool {
  (place, thread) = (lawn.layout.center_of(at), lawn.soil.plots[at].thread)
  if mushrooms.any(one => one.species == thread?.species and (one.at - place).length() <= 8) {
    return false
  }

  lawn.layout.plots_within(place, 7.5).any(near => {
    lawn.soil.plots[near].thread?.colony == thread?.colony
      and lawn.soil.plots[near].wet_for > 0
      and plots_near(lawn, lawn.layout.center_of(near), 1.5).all(plot => plot.mushroom is none)
  })
}

test "thread that's been wet and able to pay for four seconds always has a mushroom close by" (
  seed: u16,
  has_weather: Bool,
  deeds: Deeds,
) {
  set_time_limit(2m)
  layout = Layout { columns: 36, rows: 36 }
  var lawn = Lawn(layout, seed), weather = Weather(layout, seed)
  _ = lawn.sow(vec2(12, 14), :waxcap)
  _ = lawn.sow(vec2(26, 22), :blewit)

  // It ends with rain that outlasts a crop of mushrooms.
  var waited = List.filled(layout.plot_count(), 0)
  for (deed, pause) in deeds + List.filled(3, (Deed.water_all, Pause { seconds: 12 })) {
    perform(edit lawn, deed)
    for _ in 0..pause.ticks() {
      lawn.tick()
      if has_weather { weather.tick(edit lawn) }
      mushrooms = lawn.mushrooms()
      for at, plot in lawn.soil.plots {
        waited[at] = if is_wet_and_can_pay(lawn, plot) { waited[at] + 1 } else { 0 }
        if waited[at] >= 4 * ticks_per_second { expect not is_let_down(lawn, mushrooms, at) }
      }
    }

    // The promise is never kept by crowding.
    for standing in lawn.mushrooms() {
      around = plots_near(lawn, layout.center_of(standing.plot), 1.5)
      expect around.count(plot => plot.mushroom is not none) == 1
    }
  }
}

type TrenchRadius = Int where 8 <= it <= 18

test "a ring that has stopped bears a row all along its outer side" (
  seed: u16,
  radius: TrenchRadius,
) {
  set_time_limit(2m)
  spore = vec2(20, 20)
  var lawn = Lawn(Layout { columns: 40, rows: 40 }, seed)
  _ = lawn.sow(spore, :waxcap)
  while lawn.soil.plots.any(plot => plot.thread is some(thread) and thread.age < 120) {
    for place in circle(spore, F32(radius), 120) { lawn.dig(place) }
    lawn.run(1)
  }

  water_all(edit lawn)
  lawn.run(6)

  // A ring on thin litter may spend all that it has before its row is complete.
  if lawn.soil.reserves(0) < 2 * mushroom_cost { return }
  for at, plot in lawn.soil.plots {
    place = lawn.layout.center_of(at)
    if plot.thread is not none and (place - spore).length() > F32(radius) - 2.5 {
      expect plots_near(lawn, place, 4).any(near => near.mushroom is not none)
    }
  }
}

// How two spores lie: the middle between them, the angle in degrees, and how many plots apart.
type Nudge = Int where -3 <= it <= 3
type Degrees = Int where 0 <= it < 360
type Gap = Int where 6 <= it <= 22
data Placing { x: Nudge, y: Nudge, angle: Degrees, gap: Gap }

fn Placing.middle(self) -> Vec2 { vec2(F32(@x), F32(@y)) + 18 }

fn Placing.along(self) -> Vec2 { direction(F32(@angle) / 360 * tau) }

fn Placing.spores(self) -> (Vec2, Vec2) {
  half = @along() * (F32(@gap) / 2)
  (@middle() - half, @middle() + half)
}

// How far a place is from the middle: along the line between the spores, and then across it.
fn Placing.offset_of(self, place: Vec2) -> Vec2 {
  offset = place - @middle()
  vec2(offset.dot(@along()), offset.dot(@along().perpendicular()))
}

// Its litter has no thin patch for a ring to break on, so the two rings are sure to meet.
fn even_lawn(seed: Int, placing: Placing, first: Species, second: Species) -> Lawn {
  var lawn = Lawn(Layout { columns: 36, rows: 36 }, seed)
  lawn.soil = Soil(36, List.filled(36 * 36, Size(250)))
  (a, b) = placing.spores()
  expect lawn.sow(a, first) is none and lawn.sow(b, second) is none
  lawn
}

test "kin fuse once, between their spores, wherever those fell" (
  seed: u16,
  placing: Placing,
  species: Species,
) {
  set_time_limit(2m)
  var lawn = even_lawn(seed, placing, species, species)
  while lawn.hyphae.fusions.is_empty() and lawn.now < 30 * ticks_per_second { lawn.tick() }

  expect lawn.hyphae.fusions is [fusion]
    and fusion.species == species
    and placing.offset_of(fusion.at).x.abs() < F32(placing.gap) / 2

  lawn.run(15)
  expect lawn.soil.colonies.size == 1 and lawn.soil.plots.all(plot => plot.barren_for == 0)
}

test "arcs that a trench has stopped each bear a row along it, whatever lies across it" (
  seed: u16,
  drawn: Placing,
  species: Species,
  has_stranger: Bool,
  has_healed: Bool,
) {
  set_time_limit(2m)
  placing = Placing { ..drawn, gap: 22 }
  var lawn = Lawn(Layout { columns: 36, rows: 36 }, seed)
  lawn.soil = Soil(36, List.filled(36 * 36, Size(250)))

  // The trench begins between the spores, so kin fuse around its end.
  for k in -1..26 {
    lawn.dig(placing.middle() + placing.along().perpendicular() * F32(k))
  }

  // With this head start, it stops the rings and then heals just before the rain.
  if has_healed { lawn.run(47) }
  (a, b) = placing.spores()
  other = if has_stranger { stranger_to(species, 0) } else { species }
  expect lawn.sow(a, species) is none and lawn.sow(b, other) is none
  lawn.run(34)
  water_all(edit lawn)
  lawn.run(6)
  expect lawn.soil.colonies.size == if has_stranger { 2 } else { 1 }

  // A late tip may have crept onto the healed trench, and young thread hasn't stopped.
  var stopped = List<Vec2>()
  for at, plot in lawn.soil.plots {
    offset = placing.offset_of(lawn.layout.center_of(at))
    is_old = plot.thread is some(thread) and thread.age > 110
    if is_old and offset.x.abs() <= 2.5 and 2 < offset.y < 7 { stopped.push(offset) }
  }

  expect not stopped.is_empty()
  mushrooms = lawn.mushrooms().map(standing => placing.offset_of(standing.at))
  for offset in stopped {
    expect mushrooms.any(one => one.x * offset.x > 0 and (one - offset).length() <= 4)
  }
}

fn stranger_to(species: Species, choice: u8) -> Species {
  Species.all.filter(other => other != species)[choice % 3]
}

test "strangers leave a long border between their spores, wherever those fell" (
  seed: u16,
  placing: Placing,
  species: Species,
  choice: u8,
) {
  set_time_limit(2m)
  expect_long_border(seed, placing, species, stranger_to(species, choice))
}

test "a ring with a notch in it meets a stranger late on that side, and still leaves a border" {
  expect_long_border(22, Placing { x: 0, y: 2, angle: 25, gap: 19 }, :champignon, :waxcap)
}

fn expect_long_border(seed: Int, placing: Placing, first: Species, second: Species) {
  var lawn = even_lawn(seed, placing, first, second)
  for _ in 0..60 {
    lawn.run(1)
    expect lawn.soil.colonies.size == 2 and lawn.hyphae.fusions.is_empty()
  }

  var border = List<Vec2>()
  for at, plot in lawn.soil.plots {
    if plot.barren_for > 0 { border.push(placing.offset_of(lawn.layout.center_of(at))) }
  }

  // It passes between the spores, and runs on to either side.
  expect border.any(offset => offset.x.abs() < F32(placing.gap) / 2 and offset.y.abs() < 5)
  expect border.any(offset => offset.y < -5) and border.any(offset => offset.y > 5)
  expect border.size >= 12
}

type Sowings = List<(Spot, Species, Pause)> where it.size <= 8

test "in a crowd, ground goes barren only where it touches the threads of two species" (
  seed: u16,
  sowings: Sowings,
) {
  set_time_limit(2m)
  var lawn = Lawn(Layout { columns: 36, rows: 36 }, seed)
  _ = lawn.sow(vec2(12, 14), :waxcap)
  for (spot, species, pause) in sowings
      + [(Spot { x: 22, y: 20 }, Species.blewit, Pause { seconds: 12 })] {
    _ = lawn.sow(spot.place_in(lawn.layout), species)
    for _ in 0..pause.ticks() {
      before = copy lawn.soil.plots
      lawn.tick()
      for at, plot in lawn.soil.plots {
        if plot.barren_for == 0 or plot.barren_for < before[at].barren_for { continue }

        // The thread beside it may have grown or died back during this tick.
        around = lawn.layout.plots_within(lawn.layout.center_of(at), 1.5)
        threads = around.filter_map(near => lawn.soil.plots[near].thread)
          + around.filter_map(near => before[near].thread)
        expect before[at].thread is none and Set.of(threads.map(thread => thread.species)).size >= 2
      }
    }
  }
}
