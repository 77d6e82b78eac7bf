// A tip meets only what's straight ahead of it, and an old ring has few tips left. The meetings
// that tips have missed are settled here.
import ../rules/plot { are_touching, has_stranger_near }
import ../rules/soil { Soil, is_same_ground, raised_nothing, stayed_clear }
import ../rules/species { Species }
import ./hyphae { Hyphae }
import ./layout { Layout, is_laid_out }

// Threads in plots that touch may still be drawn a plot apart. So they're left for this many ticks,
// in which a tip will usually be seen to cross over.
const patience = 50

pub fn join_kin(layout: Layout, edit soil: Soil, edit hyphae: Hyphae, now: Int) {
  proved require is_laid_out(layout, soil)
  claim are_kin_joined(soil) and stayed_clear(old soil, soil)
  claim is_same_ground(old soil, soil) and raised_nothing(old soil, soil)

  for plot in 0..soil.plots.size {
    invariant every done in 0..plot { is_joined_all_around(soil, done) }

    if soil.plots[plot].thread is none { continue }
    around = layout.plots_touching(plot)
    for k, near in around {
      invariant every done in 0..plot { is_joined_all_around(soil, done) }
      invariant every seen in around[..k] { are_joined(soil, plot, seen) }

      join(layout, edit soil, edit hyphae, plot, near, now)
    }

    prove every near in around { are_joined(soil, plot, near) }
    prove is_joined_all_around(soil, plot)
  }
}

fn join(layout: Layout, edit soil: Soil, edit hyphae: Hyphae, plot: Size, near: Size, now: Int) {
  // No colony is taken in from afar.
  proved require plot < soil.plots.size and near < soil.plots.size
  proved require are_touching(plot, near, soil.columns)
  claim every id, _ in old soil.colonies {
    soil.colonies.has(id) or (old soil).plots[near].thread?.colony == id
  }

  // These two are joined, and nothing that was joined is parted.
  claim are_joined(soil, plot, near)
  claim every a in 0..soil.plots.size {
    every b in 0..soil.plots.size {
      if are_joined(old soil, a, b) { are_joined(soil, a, b) }
    }
  }

  claim is_same_ground(old soil, soil) and raised_nothing(old soil, soil)
  claim stayed_clear(old soil, soil)

  own = soil.plots[plot].thread else return
  met = soil.plots[near].thread else return
  if met.colony != own.colony and min(own.age, met.age) >= patience {
    hyphae.fuse(edit soil, own.colony, met.colony, layout.center_of(plot), now)
  }
}

pub fn part_strangers(edit soil: Soil) {
  claim are_strangers_parted(soil) and stayed_clear(old soil, soil)
  claim is_same_ground(old soil, soil) and raised_nothing(old soil, soil)

  // It kills no thread, and touches no other ground.
  claim only_bordered(old soil, soil)

  for at in 0..soil.plots.size {
    invariant only_bordered(old soil, soil)

    // No thread has changed, so the same ground lies between strangers as at the start.
    proof same_borders(old soil, soil, at)
    if soil.plots[at].barren_for == 0 and is_closed_to_all(soil, at) {
      // Strangers never touch, so there's no thread here to kill.
      prove soil.plots[at].thread is none
      soil.lay_waste(at)
    }
  }
}

// Whichever species might grow here would touch a stranger.
fn is_closed_to_all(soil: Soil, at: Size) -> Bool {
  claim result == lies_between_strangers(soil, at)

  Species.all.all(species => has_stranger_near(soil.plots, soil.columns, at, species))
}

// Threads that have touched for five seconds are of one colony.
pub spec fn are_kin_joined(soil: Soil) -> Bool {
  every plot in 0..soil.plots.size { is_joined_all_around(soil, plot) }
}

spec fn is_joined_all_around(soil: Soil, plot: Int) -> Bool {
  every near in 0..soil.plots.size {
    if are_touching(plot, near, soil.columns) { are_joined(soil, plot, near) }
  }
}

// If both plots have had thread for five seconds, it's of one colony. This says 50, and not
// `patience`, so that it checks that constant.
spec fn are_joined(soil: Soil, a: Int, b: Int) -> Bool {
  first = soil.plots.get(a)?.thread else return true
  second = soil.plots.get(b)?.thread else return true
  first.age < 50 or second.age < 50 or first.colony == second.colony
}

// All the ground between strangers is barren.
pub spec fn are_strangers_parted(soil: Soil) -> Bool {
  every plot in 0..soil.plots.size {
    if lies_between_strangers(soil, plot) { soil.plots[plot].barren_for > 0 }
  }
}

// The plot touches the threads of two species.
spec fn lies_between_strangers(soil: Soil, plot: Int) -> Bool {
  any a, first in soil.plots {
    any b, second in soil.plots {
      are_touching(plot, a, soil.columns)
        and are_touching(plot, b, soil.columns)
        and first.thread is some(thread)
        and second.has_stranger_to(thread.species)
    }
  }
}

spec fn only_bordered(before: Soil, after: Soil) -> Bool {
  is_same_ground(before, after)
    and (every at, plot in before.plots {
      identical(after.plots[at].thread, plot.thread)
        and (lies_between_strangers(before, at) or identical(after.plots[at], plot))
    })
}

proof fn same_borders(before: Soil, after: Soil, plot: Int) {
  require only_bordered(before, after)
  claim lies_between_strangers(after, plot) == lies_between_strangers(before, plot)
}
