// The soil holds all of the lawn's food. Other modules can change it only through these methods, so
// the claims here hold whatever they do.
import ./plot { ColonyId, Plot, Thread }
import ./species { Species }

// What a colony pays for one strand of thread, and the most thread that fits in a plot.
pub const strand_cost = 5
pub const most_thread = 45

// Thread can't take hold in a plot that has less litter than this.
pub const least_litter = 70

pub data Colony { species: Species, reserves: Size }

// Where the food is.
pub data Accounts { litter: Int, reserves: Int, thread: Int }

// The plots come in rows from the top, `columns` to a row.
pub type Soil {
  pub readonly columns: Size,
  pub readonly supply: Int,
  pub readonly plots: List<Plot>,
  pub readonly colonies: Map<ColonyId, Colony> = Map(),
  next_id: ColonyId = 0,
}
  // Every crumb that the lawn began with is accounted for.
  claim every method { @supply == old @supply and @plots.size == old @plots.size }
  claim @supply
    == @plots.sum(plot => plot.litter)
      + @colonies.values().sum(colony => colony.reserves)
      + @plots.sum(plot => plot.thread_food())
  // All thread belongs to a living colony of its own species.
  claim every plot in @plots {
    if plot.thread is some(thread) { @colonies.get(thread.colony)?.species == thread.species }
  }
  claim every id, _ in @colonies { id < @next_id }

pub fn Soil.new(columns: Size, litter: [Size]) -> Soil {
  claim result.supply == litter.sum()

  plots = litter.map(amount => Plot { litter: amount })
  Soil { columns, supply: plots.sum(plot => plot.litter), plots }
}

pub fn Soil.accounts(self) -> Accounts {
  claim result.litter + result.reserves + result.thread == @supply

  Accounts {
    litter: @plots.sum(plot => plot.litter),
    reserves: @colonies.values().sum(colony => colony.reserves),
    thread: @plots.sum(plot => plot.thread_food()),
  }
}

// A colony that has died has no reserves.
pub fn Soil.reserves(self, id: ColonyId) -> Size { @colonies.get(id)?.reserves else 0 }

// Why thread can't grow in a plot.
pub type Obstacle = occupied | exhausted | too_poor

// Founds a colony. A spore brings no food, so it begins with half of the litter where it lands.
pub fn Soil.sow(edit self, at: Size, species: Species) -> Obstacle? {
  require at < @plots.size
  claim if result is none {
    @plots[at].thread?.species == species
  } else {
    identical(self, old self)
  }

  if @plots[at].thread is not none { return :occupied }
  if @plots[at].litter < least_litter { return :exhausted }

  meal = @plots[at].litter / 2
  @plots[at].litter -= meal
  @plots[at].thread = Thread { colony: @next_id, species, food: strand_cost }
  @colonies[@next_id] = Colony { species, reserves: meal - strand_cost }
  @next_id += 1
  none
}

// Has a colony pay for one more strand of thread in a plot.
pub fn Soil.grow(edit self, id: ColonyId, at: Size) -> Obstacle? {
  require at < @plots.size
  claim if result is none {
    @plots[at].thread?.colony == id and @reserves(id) == old @reserves(id) - strand_cost
  } else {
    identical(self, old self)
  }

  edit colony = @colonies.get(id) else return :too_poor
  if colony.reserves < strand_cost { return :too_poor }
  if edit @plots[at].thread is some(thread) {
    if thread.colony != id or thread.food + strand_cost > most_thread { return :occupied }
    thread.food += strand_cost
  } else {
    if @plots[at].litter < least_litter { return :exhausted }
    @plots[at].thread = Thread { colony: id, species: colony.species, food: strand_cost }
  }

  colony.reserves -= strand_cost
  none
}

// The thread in a plot passes one crumb of litter to its colony. Once the litter is gone it gives
// up a crumb of itself instead, until it has died back. That's what hollows a colony into a ring.
pub fn Soil.digest(edit self, at: Size) {
  require at < @plots.size
  claim if old @plots[at].thread is some(thread) {
    @reserves(thread.colony) == (old self).reserves(thread.colony) + 1
  }

  edit plot = @plots[at]
  edit thread = plot.thread else return
  edit colony = @colonies.get(thread.colony) else panic("all thread has a colony")
  colony.reserves += 1
  thread.age += 1
  if plot.litter > 0 {
    plot.litter -= 1
  } else if thread.food > 1 {
    thread.food -= 1
  } else {
    plot.thread = none
  }
}

// What a colony spends on staying alive feeds the grass, which drops it as litter on some plot.
pub fn Soil.spend(edit self, id: ColonyId, amount: Size, onto: Size) {
  require onto < @plots.size
  claim @reserves(id) == max(old @reserves(id) - amount, 0)

  edit colony = @colonies.get(id) else return
  spent = min(amount, colony.reserves)
  colony.reserves -= spent
  @plots[onto].litter += spent
}

// Forgets a colony, if it has neither reserves nor thread left.
pub fn Soil.forget_if_dead(edit self, id: ColonyId) {
  if @reserves(id) > 0 or @plots.any(plot => plot.thread?.colony == id) { return }
  _ = @colonies.swap_remove(id)
}
