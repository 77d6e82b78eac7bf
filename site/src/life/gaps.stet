// Most mushrooms rise by chance, along a ring's outer side. That leaves gaps, as where rain falls
// only on its inner side. They're filled here, so that rain on living thread is always answered.
import ../rules/plot { ColonyId }
import ../rules/soil { Soil, mushroom_cost }
import ./layout { Layout }

const mushroom_spacing: F32 = 1.5

// Thread waits this many ticks in wet ground, so that the outer side gets to fruit first.
const patience = 30

// A mushroom stands a little off its plot's center, so this keeps it within eight plots.
const reach: F32 = 7.5

// For each plot, `waited` is how many ticks its thread has lain wet, and `last_found` is where it
// last had a mushroom within reach, which saves searching at every tick.
pub type Gaps { layout: Layout, waited: List<Int>, last_found: List<Size?> }

pub fn Gaps.new(layout: Layout) -> Gaps {
  count = layout.plot_count()
  Gaps { layout, waited: List.filled(count, 0), last_found: List.filled(count, none) }
}

pub fn Gaps.tick(edit self, edit soil: Soil) {
  for plot in 0..soil.plots.size {
    if soil.plots[plot].wet_for > 0 and soil.plots[plot].thread?.colony is some(colony) {
      @waited[plot] += 1
      if @waited[plot] >= patience { @fill(edit soil, plot, colony) }
    } else {
      @waited[plot] = 0
    }
  }
}

fn Gaps.fill(edit self, edit soil: Soil, plot: Size, colony: ColonyId) {
  if @last_found[plot] is some(near) and bears(soil, colony, near) { return }
  if soil.reserves(colony) < mushroom_cost { return }

  around = @layout.plots_within(@layout.center_of(plot), reach)
  @last_found[plot] = around.first_where(near => bears(soil, colony, near))
  if @last_found[plot] is not none { return }

  // The youngest thread is the farthest out, so choosing it keeps a ring hollow.
  sites = around.filter(near => could_bear(@layout, soil, colony, near))
  if sites.min_by(near => soil.plots[near].thread?.age else 0) is some(site) { _ = soil.fruit(site) }
}

// A mushroom can outlast its thread, so the one above a colony's thread may be a stranger's.
fn bears(soil: Soil, colony: ColonyId, plot: Size) -> Bool {
  soil.plots[plot].thread is some(thread)
    and thread.colony == colony
    and soil.plots[plot].mushroom?.species == thread.species
}

fn could_bear(layout: Layout, soil: Soil, colony: ColonyId, plot: Size) -> Bool {
  soil.plots[plot].wet_for > 0 and soil.plots[plot].thread?.colony == colony and has_room(layout, soil, plot)
}

pub fn has_room(layout: Layout, soil: Soil, plot: Size) -> Bool {
  around = layout.plots_within(layout.center_of(plot), mushroom_spacing)
  around.all(near => soil.plots[near].mushroom is none)
}
