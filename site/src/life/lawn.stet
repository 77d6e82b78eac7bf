// A lawn and all that lives in it, moved on a tick at a time. Nothing here needs a GPU.
//
// The claims on the fork and on upkeep have a bare number where the code has a constant. The number
// is what README.md promises, so keep the two apart. A claim that named the constant would still be
// proved after a slip had changed it.
import random { Rng }
import shading { Vec2, direction, noise, smoothstep }
import ../rules/plot { ColonyId, Mushroom }
import ../rules/soil {
  Obstacle, Soil, is_clear, is_parched, is_same_ground, only_holed, only_mown, only_spent,
  stayed_clear,
}
import ../rules/species { Species }
import ./fruiting { Gaps, has_wet_thread, is_answered, is_spaced }
import ./hyphae { Hyphae }
import ./layout { Layout, is_laid_out }
import ./meetings { are_kin_joined, are_strangers_parted }
import ./rain { Rain }

pub const ticks_per_second = 10

// What has died is cleared away this often. In between, the list of strands only grows.
pub const ticks_per_sweep = 20
const news_ticks = 6 * ticks_per_second

// At each tick a colony spends one part in this many of its reserves, in helpings of a few crumbs.
const upkeep_divisor = 200
const helping = 4
const deep_litter = 300

const spade_radius: F32 = 1.5
const fork_reach: F32 = 2

// A mushroom, with where it stands and the food that's left in it.
pub data Standing { plot: Size, at: Vec2, species: Species, food: Int }

// A spore that has come down lately, whether or not it took hold.
pub data Landing { at: Vec2, species: Species, tick: Int }

// `mown_at` is the tick when it was last mown.
pub type Lawn {
  pub readonly layout: Layout,
  pub readonly soil: Soil,
  pub readonly hyphae: Hyphae,
  pub readonly rain: Rain,
  pub readonly landings: List<Landing> = [],
  pub readonly now: Int = 0,
  pub readonly mown_at: Int? = none,
  gaps: Gaps,
  rng: Rng,
}
  claim is_laid_out(@layout, @soil) and @gaps.layout == @layout
  // A mushroom always has room: no other stands in the eight plots around it.
  claim is_spaced(@soil)
  // No method gets around the soil's accounts by laying new soil.
  claim every method { is_same_ground(old @soil, @soil) }
  // Nothing that's done between ticks makes wet thread start its wait again.
  claim every method except [tick, run] { @gaps.waited == old @gaps.waited }
  // Nor does it wet mown ground, or raise a mushroom there.
  claim every method except [tick, run] { stayed_clear(old @soil, @soil) }

pub fn Lawn.new(layout: Layout, seed: Int) -> Lawn {
  var rng = random.new(seed)
  shift = layout.random_place(edit rng) * 20
  litter =
    List.filled_by(layout.plot_count(), plot => buried_litter(layout.center_of(plot) + shift))
  hyphae = Hyphae(layout, rng.below(1_000_000))
  rain = Rain(layout, rng.below(1_000_000))
  Lawn { layout, soil: Soil(layout.columns, litter), hyphae, rain, gaps: Gaps(layout), rng }
}

// Litter lies in broad drifts, with a few thin patches that rings break on.
fn buried_litter(place: Vec2) -> Size {
  drift = 215 + noise(place * 0.04) * 90 + noise(place * 0.5) * 30
  thinness = smoothstep(0.76, 0.88, noise(place * 0.07 + 40) * 0.8 + noise(place * 0.3) * 0.2)
  (drift * (1 - thinness * 0.88)).to_int_clamped(0, 400)
}

// Drops a spore, and returns what stopped it, if anything did.
pub fn Lawn.sow(edit self, place: Vec2, species: Species) -> Obstacle? {
  plot = @layout.plot_at(place) else panic("a spore falls on the lawn")
  @landings.push(Landing { at: place, species, tick: @now })
  obstacle = @soil.sow(plot, species)
  if obstacle is none { @hyphae.germinate(place, @now) }
  obstacle
}

// Lets a few drops of rain fall around a place.
pub fn Lawn.rain_on(edit self, place: Vec2, radius: F32 = 6, drops: Int = 7) {
  @rain.sprinkle(place, radius, drops, @now)
}

// Turns over the ground around a place, which leaves it barren for a while.
pub fn Lawn.dig(edit self, place: Vec2) {
  for plot in @layout.plots_within(place, spade_radius) { @soil.lay_waste(plot) }
}

// Makes holes in the ground along a line, which let the rain in for a while. The claim's 2 and 300
// check `fork_reach` and the soil's `hole_ticks`.
pub fn Lawn.fork(edit self, from: Vec2, to: Vec2) {
  claim only_holed(old @soil, @soil) and identical(self, Lawn { ..old self, soil: @soil })
  claim every at, plot in old @soil.plots {
    @soil.plots[at].holes_for
      == if @layout.plots_along(from, to, 2).has(at) { 300 } else { plot.holes_for }
  }

  for plot in @layout.plots_along(from, to, fork_reach) { @soil.fork(plot) }
}

// Cuts every mushroom. The clippings are scattered, since a heap of them would feed the thread
// below it and fill in the ring. The ground is left dry, or wet thread would soon fruit again.
pub fn Lawn.mow(edit self) {
  claim every plot in @soil.plots { is_clear(plot) }

  // The fungus takes no harm. Its thread, its reserves and its growing tips are just as they were.
  claim only_mown(old @soil, @soil)
  claim identical(self, Lawn { ..old self, soil: @soil, rng: @rng, mown_at: old @now })

  for plot in 0..@soil.plots.size {
    invariant only_mown(old @soil, @soil)

    while @soil.plots[plot].mushroom is not none {
      invariant only_mown(old @soil, @soil)

      @soil.rot(plot, @plot_for_litter())
    }

    @soil.dry(plot)
  }

  @mown_at = @now
}

// These are in order from the top of the lawn to the bottom.
pub fn Lawn.mushrooms(self) -> List<Standing> {
  var found = List<Standing>()
  for plot, ground in @soil.plots {
    Mushroom { species, food } = ground.mushroom else continue

    // Each stands a little off center, so that they don't line up in rows.
    at = @layout.center_of(plot) + direction(shading.random(plot) * 100) * 0.42
    found.push(Standing { plot, at, species, food })
  }

  found
}

pub fn Lawn.tick(edit self) {
  // Every tick that thread ends in wet ground is counted, and after four seconds of that, rain has
  // been answered.
  claim every plot in 0..@soil.plots.size {
    @gaps.waited[plot] == if has_wet_thread(@soil, plot) { (old @gaps.waited)[plot] + 1 } else { 0 }
  }

  claim every plot in 0..@soil.plots.size {
    if @gaps.waited[plot] >= 4 * ticks_per_second { is_answered(@layout, @soil, plot) }
  }

  // Once a second, kin that have touched for a while have fused, and strangers have a barren
  // border.
  claim @now == old @now + 1
  claim if @now % ticks_per_second == 0 { are_kin_joined(@soil) }
  claim if @now % ticks_per_second == 0 { are_strangers_parted(@soil) }

  // No grass is left alive on ground that's both sealed and dry.
  claim is_parched(@soil)

  // Mown ground stays clear until rain lands on it.
  claim every at, plot in old @soil.plots {
    if is_clear(plot) { is_clear(@soil.plots[at]) or (old @rain).lands_on(at, @now) }
  }

  // The tips always get their turn, and upkeep is paid once.
  claim Hyphae.tick called
  claim Lawn.pay_upkeep.calls.size == 1

  @now += 1
  @hyphae.tick(edit @soil, @now)
  @rain.tick(edit @soil, @now)
  spec rained_on = @soil
  prove every at, plot in old @soil.plots {
    if is_clear(plot) {
      is_clear(rained_on.plots[at]) or (old @rain).lands_on(at, @now)
    }
  }

  for plot in 0..@soil.plots.size { @tend(plot) }

  if @now % ticks_per_second == 0 {
    meetings.join_kin(@layout, edit @soil, edit @hyphae, @now)
    meetings.part_strangers(edit @soil)
  }

  @gaps.tick(edit @soil)

  // What follows only spends reserves and kills grass, which can't leave any thread unanswered.
  spec answered = @soil
  @pay_upkeep()
  if @now % ticks_per_sweep == 0 { @sweep() }
  @soil.parch()
  prove stayed_clear(rained_on, @soil)
  prove only_spent(answered, @soil)
  prove every plot in 0..@soil.plots.size {
    if is_answered(@layout, answered, plot) { is_answered(@layout, @soil, plot) }
  }
}

pub fn Lawn.run(edit self, seconds: Int) {
  for _ in 0..seconds * ticks_per_second { @tick() }
}

fn Lawn.tend(edit self, plot: Size) {
  @soil.digest(plot)
  @soil.rest(plot)
  if @soil.plots[plot].mushroom is not none {
    @soil.rot(plot, @plot_for_litter())
  } else {
    fruiting.fruit_by_chance(@layout, edit @soil, @hyphae, plot, edit @rng)
  }
}

// Upkeep comes back as litter all over the lawn, which is how exhausted ground slowly recovers.
fn Lawn.pay_upkeep(edit self) {
  claim only_spent(old @soil, @soil)
  claim every id, _ in old @soil.colonies { has_paid_upkeep(old @soil, @soil, id) }

  // All of it becomes litter.
  claim litter_and_reserves(@soil) == litter_and_reserves(old @soil)

  ids = @soil.colonies.keys()
  for k, id in ids {
    invariant only_spent(old @soil, @soil)
    invariant litter_and_reserves(@soil) == litter_and_reserves(old @soil)
    invariant every done in ids[..k] { has_paid_upkeep(old @soil, @soil, done) }
    invariant every other in ids[k..] { @soil.reserves(other) == (old @soil).reserves(other) }

    // Rounding at random makes even the smallest colony pay its share in the end.
    whole = upkeep_divisor * helping
    helpings = (@soil.reserves(id) + @rng.below(whole)) / whole
    spec unpaid = @soil
    for paid in 0..helpings {
      invariant litter_and_reserves(@soil) == litter_and_reserves(old @soil)
      invariant @soil.reserves(id) == max(unpaid.reserves(id) - paid * helping, 0)
      invariant every other: ColonyId {
        other == id or @soil.reserves(other) == unpaid.reserves(other)
      }

      @soil.spend(id, helping, @plot_for_litter())
    }
  }
}

// The colony has spent one part in 200 of its reserves, give or take four crumbs. These numbers
// check `upkeep_divisor` and `helping`.
spec fn has_paid_upkeep(before: Soil, after: Soil, id: ColonyId) -> Bool {
  spent = before.reserves(id) - after.reserves(id)
  200 * (spent - 4) < before.reserves(id) < 200 * (spent + 4)
}

spec fn litter_and_reserves(soil: Soil) -> Int {
  soil.plots.sum(plot => plot.litter) + soil.colonies.values().sum(colony => colony.reserves)
}

// Litter falls anywhere, but seldom where it's already deep, or it would heap up in quiet corners.
fn Lawn.plot_for_litter(edit self) -> Size {
  for _ in 0..2 {
    plot = @rng.below(@soil.plots.size)
    if @soil.plots[plot].litter < deep_litter { return plot }
  }

  @rng.below(@soil.plots.size)
}

fn Lawn.sweep(edit self) {
  claim only_spent(old @soil, @soil)

  @hyphae.sweep(@soil, @now - news_ticks)
  @landings.retain(landing => landing.tick >= @now - news_ticks)
  for id in @soil.colonies.keys() { @soil.forget_if_dead(id) }
}
