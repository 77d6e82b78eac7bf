// The terms that the soil's claims are written in. None of this ever runs.
part of soil

// ---- Food ----

// It has the same rows and columns, and the same supply of food.
pub spec fn is_same_ground(before: Soil, after: Soil) -> Bool {
  after.columns == before.columns
    and after.plots.size == before.plots.size
    and after.supply == before.supply
}

// ---- Kin and strangers ----

// If one colony has gained while another has lost, the two have fused.
spec fn gained_only_by_fusing(before: Soil, after: Soil) -> Bool {
  every taker: ColonyId {
    every giver: ColonyId {
      if taker != giver and has_more(after, before, taker) and has_more(before, after, giver) {
        have_fused(before, after, taker, giver)
      }
    }
  }
}

// A colony has more reserves in one soil than in another, or more thread in some plot.
spec fn has_more(soil: Soil, other: Soil, id: ColonyId) -> Bool {
  soil.reserves(id) > other.reserves(id)
    or (any at in 0..soil.plots.size { thread_of(soil, id, at) > thread_of(other, id, at) })
}

spec fn thread_of(soil: Soil, id: ColonyId, at: Int) -> Int {
  if soil.plots.get(at)?.thread is some(thread) and thread.colony == id { thread.food } else { 0 }
}

// Two colonies of one species have become one, and their reserves have added exactly.
spec fn have_fused(before: Soil, after: Soil, keeper: ColonyId, other: ColonyId) -> Bool {
  before.colonies.get(keeper) is some(a)
    and before.colonies.get(other) is some(b)
    and a.species == b.species
    and not after.colonies.has(other)
    and after.reserves(keeper) == a.reserves + b.reserves
}

// Any thread that has lived on is of the same species as before.
spec fn thread_kept_its_species(before: Soil, after: Soil) -> Bool {
  every at in 0..after.plots.size {
    if before.plots[at].thread is some(earlier) and after.plots[at].thread is some(thread) {
      thread.species == earlier.species
    }
  }
}

// Any thread that has lived on is of the same colony as before.
spec fn thread_kept_its_colony(before: Soil, after: Soil) -> Bool {
  every at in 0..after.plots.size {
    if before.plots[at].thread is some(earlier) and after.plots[at].thread is some(thread) {
      thread.colony == earlier.colony
    }
  }
}

// No two species have thread in plots that touch.
spec fn are_strangers_apart(plots: [Plot], columns: Columns) -> Bool {
  every a in 0..plots.size {
    every b in 0..plots.size {
      if are_touching(a, b, columns) and plots[a].thread is some(thread) {
        plots[b].thread is none or plots[b].thread?.species == thread.species
      }
    }
  }
}

// The plot is empty, isn't barren, has enough litter, and touches no stranger's thread.
spec fn is_open_to(soil: Soil, at: Int, species: Species) -> Bool {
  soil.plots.get(at) is some(plot)
    and plot.thread is none
    and plot.barren_for == 0
    and plot.litter >= least_litter
    and (every near, other in soil.plots {
      not (are_touching(at, near, soil.columns) and other.has_stranger_to(species))
    })
}

// ---- Mushrooms ----

// A plot has a mushroom that isn't just its earlier one, or what's left of that.
spec fn has_risen(before: Soil, after: Soil, at: Int) -> Bool {
  mushroom = after.plots.get(at)?.mushroom else return false
  earlier = before.plots.get(at)?.mushroom else return true
  mushroom.species != earlier.species or mushroom.food > earlier.food
}

// The ground was wet, there was living thread in it, and that thread's colony paid the whole price.
// No other colony paid anything, and the payment bought no other mushroom.
spec fn rose_fairly(before: Soil, after: Soil, at: Int) -> Bool {
  before.plots.get(at) is some(plot)
    and plot.wet_for > 0
    and plot.mushroom is none
    and plot.thread is some(thread)
    and after.plots.get(at)?.mushroom == Mushroom { species: thread.species, food: mushroom_cost }
    and after.reserves(thread.colony) == before.reserves(thread.colony) - mushroom_cost
    and (every id: ColonyId {
      id == thread.colony or after.reserves(id) == before.reserves(id)
    })
    and (every other in 0..after.plots.size { other == at or not has_risen(before, after, other) })
}

// No plot has a mushroom that had none.
pub spec fn raised_nothing(before: Soil, after: Soil) -> Bool {
  every at, plot in after.plots {
    plot.mushroom is none or before.plots.get(at)?.mushroom is not none
  }
}

// ---- Water and dead grass ----

// No plot that was sealed has got any wetter.
pub spec fn kept_sealed_ground_dry(before: Soil, after: Soil) -> Bool {
  every at in 0..before.plots.size {
    after.plots[at].wet_for <= before.plots[at].wet_for
      or not sheds_rain(before.plots, before.columns, at)
  }
}

// The plot is dry and has no mushroom, which is how mowing leaves it.
pub spec fn is_clear(plot: Plot) -> Bool { plot.mushroom is none and plot.wet_for == 0 }

pub spec fn stayed_clear(before: Soil, after: Soil) -> Bool {
  every at, plot in before.plots {
    if is_clear(plot) { is_clear(after.plots[at]) }
  }
}

// All the ground that's both sealed and dry has dead grass.
pub spec fn is_parched(soil: Soil) -> Bool {
  every at, plot in soil.plots {
    if sheds_rain(soil.plots, soil.columns, at) and plot.wet_for == 0 { plot.has_dead_grass }
  }
}

// Grass has died only on sealed ground, and has revived only where it's wet or has lost its thread.
spec fn grass_changed_fairly(before: Soil, after: Soil) -> Bool {
  every at, plot in after.plots {
    if before.plots[at].has_dead_grass {
      plot.has_dead_grass or plot.wet_for > 0 or plot.thread is none
    } else {
      not plot.has_dead_grass or sheds_rain(before.plots, after.columns, at)
    }
  }
}

// ---- What a change leaves alone ----

// Colonies may have paid for mushrooms or upkeep, but no thread, wetness, barren ground or older
// mushroom has changed.
pub spec fn only_spent(before: Soil, after: Soil) -> Bool {
  is_same_ground(before, after)
    and (every id: ColonyId { after.reserves(id) <= before.reserves(id) })
    and (every at in 0..before.plots.size {
      identical(after.plots[at].thread, before.plots[at].thread)
        and after.plots[at].wet_for == before.plots[at].wet_for
        and after.plots[at].barren_for == before.plots[at].barren_for
        and (before.plots[at].mushroom is none
          or identical(after.plots[at].mushroom, before.plots[at].mushroom))
    })
}

// Nothing at all has changed, apart from holes.
pub spec fn only_holed(before: Soil, after: Soil) -> Bool {
  is_same_ground(before, after)
    and identical(after.colonies, before.colonies)
    and (every at, plot in before.plots {
      identical(after.plots[at], Plot { ..plot, holes_for: after.plots[at].holes_for })
    })
}

// Mushrooms and wetness may have changed, and litter may have fallen. Nothing else has changed.
pub spec fn only_mown(before: Soil, after: Soil) -> Bool {
  is_same_ground(before, after)
    and identical(after.colonies, before.colonies)
    and (every at, plot in after.plots {
      plot.litter >= before.plots[at].litter and identical(plot, Plot {
        ..before.plots[at],
        litter: plot.litter,
        mushroom: plot.mushroom,
        wet_for: plot.wet_for,
      })
    })
}
