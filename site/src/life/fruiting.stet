// Where mushrooms rise. The soil allows one only on wet thread whose colony can pay, and this file
// chooses among those plots. A mushroom always needs room, and rises in one of two ways:
//
// - By chance, in a band behind a growing edge, or in a row along the outer side of an arc that has
//   stopped. That's `fruit_by_chance`, and it's what makes a ring of them.
// - To fill a gap that chance has left, as where rain falls only on a ring's inner side. That's
//   `Gaps`, which sees that rain on living thread is always answered.
import random { Rng }
import ../rules/plot { ColonyId, are_touching }
import ../rules/soil { Soil, mushroom_cost, only_spent, stayed_clear }
import ./hyphae { Hyphae }
import ./layout { Layout, is_laid_out }

// The band is where thread is this many ticks old. The chance is for each plot, at each tick.
const first_fruiting_age = 30
const last_fruiting_age = 110
const fruiting_chance = 0.06

// A ring's mat is about this many plots across, from its growing edge to where it dies back.
const mat_width = 8

// A gap is filled once its thread has lain wet for this many ticks, so that the outer side gets to
// fruit first.
const patience = 30

// Thread is in a gap if it has no mushroom within this many plots and a half. A mushroom stands a
// little off its plot's center, so that keeps it within eight.
const reach = 7

pub fn fruit_by_chance(layout: Layout, edit soil: Soil, hyphae: Hyphae, plot: Size, edit rng: Rng) {
  age = soil.plots[plot].thread?.age else return
  is_chosen = if age <= last_fruiting_age {
    age >= first_fruiting_age and rng.chance(fruiting_chance)
  } else {
    // Chance is tried before looking for the outer side, which is slow.
    soil.plots[plot].wet_for > 0
      and rng.chance(fruiting_chance)
      and is_outermost(layout, soil, hyphae, plot)
  }

  if is_chosen and has_room(layout, soil, plot) { _ = soil.fruit(plot) }
}

// Whether a plot has thread, and its arc has none farther out. This looks across a whole mat,
// because the inner side dies back in tatters, whose gaps would otherwise pass for the outside.
pub fn is_outermost(layout: Layout, soil: Soil, hyphae: Hyphae, plot: Size) -> Bool {
  thread = soil.plots[plot].thread else return false
  for steps in 1..=mat_width {
    beyond = layout.plot_at(layout.center_of(plot) + hyphae.outward[plot] * F32(steps)) else break
    if soil.plots[beyond].thread?.colony == thread.colony { return false }

    // What's across a trench is another arc. One that has healed since has still stopped this one.
    if soil.plots[beyond].was_barren_within(thread.age) { break }
  }

  true
}

// No mushroom stands in the plot, or in the eight around it.
pub fn has_room(layout: Layout, soil: Soil, plot: Size) -> Bool {
  claim if is_laid_out(layout, soil) { result == not is_crowded(soil, plot) }

  layout.plots_touching(plot).all(near => soil.plots[near].mushroom is none)
}

// For each plot, `waited` is how many ticks its thread has lain wet, and `last_found` is where it
// last had a mushroom within reach, which saves searching at every tick.
pub type Gaps {
  pub readonly layout: Layout,
  pub readonly waited: List<Size>,
  last_found: List<Size?>,
}
  claim @waited.size == @layout.plot_count()
  claim every plot in 0..@last_found.size {
    if @last_found[plot] is some(near) { is_in_reach(@layout, plot, near) }
  }

pub fn Gaps.new(layout: Layout) -> Gaps {
  count = layout.plot_count()
  Gaps { layout, waited: List.filled(count, Size(0)), last_found: List.filled(count, none) }
}

pub fn Gaps.tick(edit self, edit soil: Soil) {
  proved require is_laid_out(@layout, soil)
  claim only_spent(old soil, soil) and stayed_clear(old soil, soil)
  claim if is_spaced(old soil) { is_spaced(soil) }

  // Every tick that thread spends in wet ground is counted.
  claim every plot in 0..soil.plots.size {
    @waited[plot] == if has_wet_thread(soil, plot) { (old @waited)[plot] + 1 } else { 0 }
  }

  // After four seconds of that, rain has been answered. That's promised whatever `patience` may be.
  claim every plot in 0..soil.plots.size {
    if @waited[plot] >= 40 { is_answered(@layout, soil, plot) }
  }

  for plot in 0..soil.plots.size {
    // Filling a later gap never reopens an earlier one.
    invariant every done in 0..plot {
      if @waited[done] >= 40 { is_answered(@layout, soil, done) }
    }

    if soil.plots[plot].wet_for > 0 and soil.plots[plot].thread?.colony is some(colony) {
      @waited[plot] += 1
      if @waited[plot] >= patience { @fill(edit soil, plot, colony) }
    } else {
      @waited[plot] = 0
    }
  }
}

fn Gaps.fill(edit self, edit soil: Soil, plot: Size, colony: ColonyId) {
  proved require is_laid_out(@layout, soil) and soil.plots.get(plot)?.thread?.colony == colony
  claim if is_spaced(old soil) { is_spaced(soil) }
  claim is_answered(@layout, soil, plot)
  claim every other in 0..soil.plots.size {
    if is_answered(@layout, old soil, other) { is_answered(@layout, soil, other) }
  }

  if @last_found[plot] is some(near) and bears(soil, colony, near) { return }
  if soil.reserves(colony) < mushroom_cost { return }

  around = @layout.plots_around(plot, reach)
  @last_found[plot] = around.first_where(near => bears(soil, colony, near))
  if @last_found[plot] is not none { return }

  // The youngest thread is the farthest out, so choosing it keeps a ring hollow.
  sites = around.filter(near => could_bear(@layout, soil, colony, near))
  if sites.min_by(near => soil.plots[near].thread?.age else 0) is some(site) {
    prove around.has(site) and could_bear(@layout, soil, colony, site)
    prove soil.plots[site].thread?.species == soil.plots[plot].thread?.species
    _ = soil.fruit(site)
    prove every other in 0..soil.plots.size {
      if is_answered(@layout, old soil, other) { is_answered(@layout, soil, other) }
    } by {
      stays_answered(@layout, old soil, soil, other)
    }
  }
}

// A mushroom can outlast its thread, so the one above a colony's thread may be a stranger's.
fn bears(soil: Soil, colony: ColonyId, plot: Size) -> Bool {
  soil.plots[plot].thread is some(thread)
    and thread.colony == colony
    and soil.plots[plot].mushroom?.species == thread.species
}

fn could_bear(layout: Layout, soil: Soil, colony: ColonyId, plot: Size) -> Bool {
  soil.plots[plot].wet_for > 0
    and soil.plots[plot].mushroom is none
    and soil.plots[plot].thread?.colony == colony
    and has_room(layout, soil, plot)
}

// The thread's colony can't afford a mushroom, or has one within reach, or has no room for one
// there.
pub spec fn is_answered(layout: Layout, soil: Soil, plot: Size) -> Bool {
  thread = soil.plots.get(plot)?.thread else return true
  soil.reserves(thread.colony) < mushroom_cost
    or (any near, ground in soil.plots {
      is_in_reach(layout, plot, near)
        and ground.thread?.colony == thread.colony
        and ground.mushroom?.species == thread.species
    })
    or (every near, ground in soil.plots {
      if is_in_reach(layout, plot, near) and ground.thread?.colony == thread.colony {
        ground.wet_for == 0 or ground.mushroom is not none or is_crowded(soil, near)
      }
    })
}

// Seven and a half plots is what's promised, whatever the code's `reach` may be.
spec fn is_in_reach(layout: Layout, plot: Int, near: Int) -> Bool {
  layout.are_within(plot, near, 7)
}

// No two mushrooms stand in plots that touch.
pub spec fn is_spaced(soil: Soil) -> Bool {
  every a, first in soil.plots {
    every b, second in soil.plots {
      if a != b and are_touching(a, b, soil.columns) {
        first.mushroom is none or second.mushroom is none
      }
    }
  }
}

// There's a mushroom in a plot, or in one of the eight around it.
spec fn is_crowded(soil: Soil, plot: Int) -> Bool {
  any near, ground in soil.plots {
    are_touching(plot, near, soil.columns) and ground.mushroom is not none
  }
}

proof fn stays_answered(layout: Layout, before: Soil, after: Soil, plot: Size) {
  require only_spent(before, after)
  claim if is_answered(layout, before, plot) { is_answered(layout, after, plot) }
}

pub spec fn has_wet_thread(soil: Soil, plot: Size) -> Bool {
  soil.plots[plot].wet_for > 0 and soil.plots[plot].thread is not none
}
