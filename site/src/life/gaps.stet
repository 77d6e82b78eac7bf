// Most mushrooms rise by chance, along a ring's outer side. That leaves gaps, as where rain falls
// only on its inner side. They're filled here, so that rain on living thread is always answered.
import ../rules/plot { ColonyId }
import ../rules/soil { Soil, mushroom_cost, only_fruited }
import ./layout { Layout }

const mushroom_spacing: F32 = 1.5

// Thread waits this many ticks in wet ground, so that the outer side gets to fruit first.
const patience = 30

// A mushroom stands a little off its plot's center, so this keeps it within eight plots.
const reach: F32 = 7.5

// For each plot, `waited` is how many ticks its thread has lain wet, and `last_found` is where it
// last had a mushroom within reach, which saves searching at every tick.
pub type Gaps { layout: Layout, waited: List<Int>, last_found: List<Size?> }
  claim every plot in 0..@last_found.size {
    if @last_found[plot] is some(near) { within_reach(@layout, plot).has(near) }
  }

pub fn Gaps.new(layout: Layout) -> Gaps {
  count = layout.plot_count()
  Gaps { layout, waited: List.filled(count, 0), last_found: List.filled(count, none) }
}

pub fn Gaps.tick(edit self, edit soil: Soil) {
  // Every tick that thread spends in wet ground is counted.
  claim every plot in 0..soil.plots.size {
    @waited[plot] == if has_wet_thread(soil, plot) { (old @waited)[plot] + 1 } else { 0 }
  }

  // After four seconds of that, rain has been answered.
  claim every plot in 0..soil.plots.size {
    if @waited[plot] >= 40 { is_answered(@layout, soil, plot) }
  }

  for plot in 0..soil.plots.size {
    invariant every done in 0..plot {
      if @waited[done] >= 40 { is_answered(@layout, soil, done) }
    }

    if soil.plots[plot].wet_for > 0 and soil.plots[plot].thread?.colony is some(colony) {
      @waited[plot] += 1
      if @waited[plot] >= patience { @fill(edit soil, plot, colony) }
    } else {
      @waited[plot] = 0
    }
  }
}

fn Gaps.fill(edit self, edit soil: Soil, plot: Size, colony: ColonyId) {
  proved require soil.plots.get(plot)?.thread?.colony == colony
  claim is_answered(@layout, soil, plot)
  claim every other in 0..soil.plots.size {
    if is_answered(@layout, old soil, other) { is_answered(@layout, soil, other) }
  }

  if @last_found[plot] is some(near) and bears(soil, colony, near) { return }
  if soil.reserves(colony) < mushroom_cost { return }

  around = within_reach(@layout, plot)
  @last_found[plot] = around.first_where(near => bears(soil, colony, near))
  if @last_found[plot] is not none { return }

  // The youngest thread is the farthest out, so choosing it keeps a ring hollow.
  sites = around.filter(near => could_bear(@layout, soil, colony, near))
  if sites.min_by(near => soil.plots[near].thread?.age else 0) is some(site) {
    prove around.has(site) and could_bear(@layout, soil, colony, site)
    prove soil.plots[site].thread?.species == soil.plots[plot].thread?.species
    _ = soil.fruit(site)
    prove every other in 0..soil.plots.size {
      if is_answered(@layout, old soil, other) { is_answered(@layout, soil, other) }
    } by {
      stays_answered(@layout, old soil, soil, other)
    }
  }
}

fn within_reach(layout: Layout, plot: Size) -> List<Size> {
  layout.plots_within(layout.center_of(plot), reach)
}

// A mushroom can outlast its thread, so the one above a colony's thread may be a stranger's.
fn bears(soil: Soil, colony: ColonyId, plot: Size) -> Bool {
  soil.plots[plot].thread is some(thread)
    and thread.colony == colony
    and soil.plots[plot].mushroom?.species == thread.species
}

fn could_bear(layout: Layout, soil: Soil, colony: ColonyId, plot: Size) -> Bool {
  soil.plots[plot].wet_for > 0
    and soil.plots[plot].mushroom is none
    and soil.plots[plot].thread?.colony == colony
    and has_room(layout, soil, plot)
}

pub fn has_room(layout: Layout, soil: Soil, plot: Size) -> Bool {
  claim result == not is_crowded(layout, soil, plot)

  around = layout.plots_within(layout.center_of(plot), mushroom_spacing)
  around.all(near => soil.plots[near].mushroom is none)
}

// The thread's colony can't afford a mushroom, or has one within reach, or has no room for one
// there.
spec fn is_answered(layout: Layout, soil: Soil, plot: Size) -> Bool {
  thread = soil.plots.get(plot)?.thread else return true
  soil.reserves(thread.colony) < mushroom_cost
    or (any near in within_reach(layout, plot) {
      soil.plots.get(near) is some(ground)
        and ground.thread?.colony == thread.colony
        and ground.mushroom?.species == thread.species
    })
    or (every near in within_reach(layout, plot) {
      if soil.plots.get(near) is some(ground) and ground.thread?.colony == thread.colony {
        ground.wet_for == 0 or ground.mushroom is not none or is_crowded(layout, soil, near)
      }
    })
}

spec fn is_crowded(layout: Layout, soil: Soil, plot: Size) -> Bool {
  any near in layout.plots_within(layout.center_of(plot), mushroom_spacing) {
    soil.plots.get(near)?.mushroom is not none
  }
}

proof fn stays_answered(layout: Layout, before: Soil, after: Soil, plot: Size) {
  require only_fruited(before, after)
  claim if is_answered(layout, before, plot) { is_answered(layout, after, plot) }
}

spec fn has_wet_thread(soil: Soil, plot: Size) -> Bool {
  soil.plots[plot].wet_for > 0 and soil.plots[plot].thread is not none
}
