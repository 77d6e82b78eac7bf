// The soil holds all of the lawn's food. Other modules can change it only through these methods, so
// the claims here hold whatever they do.
import ./plot {
  ColonyId, Columns, Mushroom, Plot, Thread, are_touching, has_stranger_near, is_sealed, sheds_rain,
}
import ./species { Species }

// What a colony pays for one strand of thread, and the most thread that fits in a plot.
pub const strand_cost = 5
pub const most_thread = 45

// What a colony pays for a mushroom, and how much of one rots away at a time.
pub const mushroom_cost = 1200
pub const rot_rate = 4

// Thread can't take hold in a plot that has less litter than this.
pub const least_litter = 70

// How many ticks soaked ground takes to dry, barren ground to heal, and a fork's holes to close.
pub const soaked_ticks = 160
pub const barren_ticks = 800
pub const hole_ticks = 300

// Grass takes this many ticks to bleach once it has died, and as many to green again.
pub const bleaching_ticks = 30

pub data Colony { species: Species, reserves: Size }

// Where the food is.
pub data Accounts { litter: Int, reserves: Int, thread: Int, mushrooms: Int }

// The plots come in rows from the top, `columns` to a row.
pub type Soil {
  pub readonly columns: Columns,
  pub readonly supply: Int,
  pub readonly plots: List<Plot>,
  pub readonly colonies: Map<ColonyId, Colony> = Map(),
  next_id: ColonyId = 0,
}
  // Every crumb that the lawn began with is accounted for.
  claim every method { is_same_ground(old self, self) }
  claim @supply
    == @plots.sum(plot => plot.litter)
      + @colonies.values().sum(colony => colony.reserves)
      + @plots.sum(plot => plot.thread_food())
      + @plots.sum(plot => plot.mushroom_food())
  // All thread belongs to a living colony of its own species.
  claim every plot in @plots {
    if plot.thread is some(thread) { @colonies.get(thread.colony)?.species == thread.species }
  }
  // Strangers never touch, and barren ground has no thread.
  claim every a in 0..@plots.size {
    every b in 0..@plots.size {
      if are_touching(a, b, @columns) and @plots[a].thread is some(thread) {
        @plots[b].thread is none or @plots[b].thread?.species == thread.species
      }
    }
  }
  claim every plot in @plots { plot.barren_for == 0 or plot.thread is none }
  // Whichever method is called, living thread never passes to a stranger.
  claim every method {
    every at in 0..@plots.size {
      if (old @plots)[at].thread is some(before) and @plots[at].thread is some(after) {
        after.species == before.species
      }
    }
  }
  // Whichever method is called, a colony keeps its species, and gains at another's expense only
  // when the two are kin and have fused.
  claim every method {
    every id, colony in old @colonies {
      @colonies.get(id) is none or @colonies.get(id)?.species == colony.species
    }
  }
  claim every method {
    every taker: ColonyId {
      every giver: ColonyId {
        if taker != giver and has_more(self, old self, taker) and has_more(old self, self, giver) {
          have_fused(old self, self, taker, giver)
        }
      }
    }
  }
  // Whichever method is called, any mushroom that rises has risen fairly.
  claim every method {
    every at in 0..@plots.size {
      if has_risen(old self, self, at) { rose_fairly(old self, self, at) }
    }
  }
  claim every method except [fruit] { raised_nothing(old self, self) }
  // Ground gets wetter only when it's watered.
  claim every method except [water] {
    every at in 0..@plots.size { @plots[at].wet_for <= (old @plots)[at].wet_for }
  }
  // Ground that's dry and has no mushroom stays so until it's watered.
  claim every method except [water] { stayed_clear(old self, self) }
  // Whichever method is called, sealed ground gets no wetter.
  claim every method { kept_sealed_ground_dry(old self, self) }
  // Ground goes barren only when it's laid waste.
  claim every method except [lay_waste] {
    every at in 0..@plots.size { @plots[at].barren_for <= (old @plots)[at].barren_for }
  }
  // Only the fork opens holes, and only time closes them.
  claim every method except [fork, rest] {
    every at in 0..@plots.size { @plots[at].holes_for == (old @plots)[at].holes_for }
  }
  // Dead grass is always dry, and has a Champignon's thread below it.
  claim every plot in @plots {
    if plot.has_dead_grass { plot.wet_for == 0 and plot.thread?.species == :champignon }
  }
  // Whichever method is called, grass dies only on sealed ground, and stays dead until its plot is
  // wet or has lost its thread.
  claim every method {
    every at in 0..@plots.size {
      if (old @plots)[at].has_dead_grass {
        @plots[at].has_dead_grass or @plots[at].wet_for > 0 or @plots[at].thread is none
      } else {
        not @plots[at].has_dead_grass or sheds_rain(old @plots, @columns, at)
      }
    }
  }
  // Grass bleaches or greens only as time passes, and never takes more than three seconds to green.
  claim every method except [rest] {
    every at in 0..@plots.size { @plots[at].bleaching == (old @plots)[at].bleaching }
  }
  claim every plot in @plots { plot.bleaching <= 30 }
  // Thread spreads only by being sown or grown, and changes its colony only in a fusion.
  claim every method except [sow, grow] {
    every at in 0..@plots.size { @plots[at].thread_food() <= (old @plots)[at].thread_food() }
  }
  claim every method except [fuse] {
    every at in 0..@plots.size {
      if (old @plots)[at].thread is some(before) and @plots[at].thread is some(after) {
        after.colony == before.colony
      }
    }
  }
  claim every id, _ in @colonies { id < @next_id }

// It has the same rows and columns, and the same supply of food.
pub spec fn is_same_ground(before: Soil, after: Soil) -> Bool {
  after.columns == before.columns
    and after.plots.size == before.plots.size
    and after.supply == before.supply
}

// A colony has more reserves in one soil than in another, or more thread in some plot.
spec fn has_more(soil: Soil, other: Soil, id: ColonyId) -> Bool {
  soil.reserves(id) > other.reserves(id)
    or (any at in 0..soil.plots.size { thread_of(soil, id, at) > thread_of(other, id, at) })
}

spec fn thread_of(soil: Soil, id: ColonyId, at: Int) -> Int {
  if soil.plots.get(at)?.thread is some(thread) and thread.colony == id { thread.food } else { 0 }
}

// Two colonies of one species have become one, and their reserves have added exactly.
spec fn have_fused(before: Soil, after: Soil, keeper: ColonyId, other: ColonyId) -> Bool {
  before.colonies.get(keeper) is some(a)
    and before.colonies.get(other) is some(b)
    and a.species == b.species
    and not after.colonies.has(other)
    and after.reserves(keeper) == a.reserves + b.reserves
}

// No plot that was sealed has got any wetter.
pub spec fn kept_sealed_ground_dry(before: Soil, after: Soil) -> Bool {
  every at in 0..before.plots.size {
    after.plots[at].wet_for <= before.plots[at].wet_for
      or not sheds_rain(before.plots, before.columns, at)
  }
}

// All the ground that's both sealed and dry has dead grass.
pub spec fn is_parched(soil: Soil) -> Bool {
  every at, plot in soil.plots {
    if sheds_rain(soil.plots, soil.columns, at) and plot.wet_for == 0 { plot.has_dead_grass }
  }
}

// The plot is dry and has no mushroom, which is how mowing leaves it.
pub spec fn is_clear(plot: Plot) -> Bool { plot.mushroom is none and plot.wet_for == 0 }

pub spec fn stayed_clear(before: Soil, after: Soil) -> Bool {
  every at, plot in before.plots {
    if is_clear(plot) { is_clear(after.plots[at]) }
  }
}

// No plot has a mushroom that had none.
pub spec fn raised_nothing(before: Soil, after: Soil) -> Bool {
  every at, plot in after.plots {
    plot.mushroom is none or before.plots.get(at)?.mushroom is not none
  }
}

// A plot has a mushroom that isn't just its earlier one, or what's left of that.
spec fn has_risen(before: Soil, after: Soil, at: Int) -> Bool {
  mushroom = after.plots.get(at)?.mushroom else return false
  earlier = before.plots.get(at)?.mushroom else return true
  mushroom.species != earlier.species or mushroom.food > earlier.food
}

// The ground was wet, there was living thread in it, and that thread's colony paid the whole price.
// No other colony paid anything, and the payment bought no other mushroom.
spec fn rose_fairly(before: Soil, after: Soil, at: Int) -> Bool {
  before.plots.get(at) is some(plot)
    and plot.wet_for > 0
    and plot.mushroom is none
    and plot.thread is some(thread)
    and after.plots.get(at)?.mushroom == Mushroom { species: thread.species, food: mushroom_cost }
    and after.reserves(thread.colony) == before.reserves(thread.colony) - mushroom_cost
    and (every id: ColonyId {
      id == thread.colony or after.reserves(id) == before.reserves(id)
    })
    and (every other in 0..after.plots.size { other == at or not has_risen(before, after, other) })
}

// Colonies may have paid for mushrooms or upkeep, but no thread, wetness, barren ground or older
// mushroom has changed.
pub spec fn only_spent(before: Soil, after: Soil) -> Bool {
  is_same_ground(before, after)
    and (every id: ColonyId { after.reserves(id) <= before.reserves(id) })
    and (every at in 0..before.plots.size {
      identical(after.plots[at].thread, before.plots[at].thread)
        and after.plots[at].wet_for == before.plots[at].wet_for
        and after.plots[at].barren_for == before.plots[at].barren_for
        and (before.plots[at].mushroom is none
          or identical(after.plots[at].mushroom, before.plots[at].mushroom))
    })
}

// Nothing at all has changed, apart from holes.
pub spec fn only_holed(before: Soil, after: Soil) -> Bool {
  is_same_ground(before, after)
    and identical(after.colonies, before.colonies)
    and (every at, plot in before.plots {
      identical(after.plots[at], Plot { ..plot, holes_for: after.plots[at].holes_for })
    })
}

// Mushrooms and wetness may have changed, and litter may have fallen. Nothing else has changed.
pub spec fn only_mown(before: Soil, after: Soil) -> Bool {
  is_same_ground(before, after)
    and identical(after.colonies, before.colonies)
    and (every at, plot in after.plots {
      plot.litter >= before.plots[at].litter and identical(plot, Plot {
        ..before.plots[at],
        litter: plot.litter,
        mushroom: plot.mushroom,
        wet_for: plot.wet_for,
      })
    })
}

pub fn Soil.new(columns: Columns, litter: [Size]) -> Soil {
  claim result.supply == litter.sum()

  plots = litter.map(amount => Plot { litter: amount })
  Soil { columns, supply: plots.sum(plot => plot.litter), plots }
}

pub fn Soil.accounts(self) -> Accounts {
  claim result.litter + result.reserves + result.thread + result.mushrooms == @supply

  Accounts {
    litter: @plots.sum(plot => plot.litter),
    reserves: @colonies.values().sum(colony => colony.reserves),
    thread: @plots.sum(plot => plot.thread_food()),
    mushrooms: @plots.sum(plot => plot.mushroom_food()),
  }
}

// A colony that has died has no reserves.
pub fn Soil.reserves(self, id: ColonyId) -> Size { @colonies.get(id)?.reserves else 0 }

pub fn Soil.is_sealed(self, at: Size) -> Bool { is_sealed(@plots, @columns, at) }

// Why thread can't grow in a plot.
pub type Obstacle = occupied | stranger | barren | exhausted | too_poor

// What would stop new thread of this species from taking hold in a plot.
fn Soil.obstacle(self, at: Size, species: Species) -> Obstacle? {
  require at < @plots.size

  if @plots[at].thread is not none { return :occupied }
  if has_stranger_near(@plots, @columns, at, species) { return :stranger }
  if @plots[at].barren_for > 0 { return :barren }
  if @plots[at].litter < least_litter { return :exhausted }
  none
}

// The plot is empty, isn't barren, has enough litter, and touches no stranger's thread.
spec fn is_open_to(soil: Soil, at: Int, species: Species) -> Bool {
  soil.plots.get(at) is some(plot)
    and plot.thread is none
    and plot.barren_for == 0
    and plot.litter >= least_litter
    and (every near, other in soil.plots {
      not (are_touching(at, near, soil.columns) and other.has_stranger_to(species))
    })
}

// Founds a colony. A spore brings no food, so it begins with half of the litter where it lands.
pub fn Soil.sow(edit self, at: Size, species: Species) -> Obstacle? {
  require at < @plots.size
  claim (result is none) == is_open_to(old self, at, species)
  claim if result is none {
    @plots[at].thread?.species == species
  } else {
    identical(self, old self)
  }

  if @obstacle(at, species) is some(obstacle) { return obstacle }

  meal = @plots[at].litter / 2
  @plots[at].litter -= meal
  @plots[at].thread = Thread { colony: @next_id, species, food: strand_cost }
  @colonies[@next_id] = Colony { species, reserves: meal - strand_cost }
  @next_id += 1
  none
}

// Has a colony pay for one more strand of thread in a plot.
pub fn Soil.grow(edit self, id: ColonyId, at: Size) -> Obstacle? {
  require at < @plots.size
  claim if (old @colonies).get(id) is some(colony) and (old @plots)[at].thread is none {
    (result is none)
      == (colony.reserves >= strand_cost and is_open_to(old self, at, colony.species))
  }

  claim if result is none {
    @plots[at].thread?.colony == id and @reserves(id) == old @reserves(id) - strand_cost
  } else {
    identical(self, old self)
  }

  Colony { species, reserves } = @colonies.get(id) else return :too_poor
  if reserves < strand_cost { return :too_poor }
  if edit @plots[at].thread is some(thread) {
    if thread.colony != id or thread.food + strand_cost > most_thread { return :occupied }
    thread.food += strand_cost
  } else {
    if @obstacle(at, species) is some(obstacle) { return obstacle }
    @plots[at].thread = Thread { colony: id, species, food: strand_cost }
  }

  @colonies[id] = Colony { species, reserves: reserves - strand_cost }
  none
}

// Joins `other` to `keeper`, and returns whether they fused.
pub fn Soil.fuse(edit self, keeper: ColonyId, other: ColonyId) -> Bool {
  spec are_kin = (old @colonies).get(keeper) is some(a)
    and (old @colonies).get(other) is some(b)
    and a.species == b.species

  // Two colonies fuse just when they're kin.
  claim result == (keeper != other and are_kin)
  claim if not result { identical(self, old self) }

  // Their reserves add exactly, and no other colony is touched.
  claim if result {
    @reserves(keeper) == old @reserves(keeper) + old @reserves(other) and not @colonies.has(other)
  }

  claim every id: ColonyId {
    id == keeper or id == other or @colonies.get(id) == (old @colonies).get(id)
  }

  // The thread of both is now the keeper's.
  claim if result {
    @plots == (old @plots).map(plot => plot.handed_over(other, keeper))
  }

  joining = @colonies.get(other) else return false
  if keeper == other or @colonies.get(keeper)?.species != joining.species { return false }

  pooled = Colony { species: joining.species, reserves: @reserves(keeper) + joining.reserves }
  @colonies[keeper] = pooled
  _ = @colonies.swap_remove(other)
  @plots = @plots.map(plot => plot.handed_over(other, keeper))
  true
}

// Makes a plot barren, as feuding strangers or a spade do. Whatever lives there becomes litter.
pub fn Soil.lay_waste(edit self, at: Size) {
  require at < @plots.size
  claim @plots[at].barren_for == barren_ticks

  edit plot = @plots[at]
  plot.litter += plot.thread_food() + plot.mushroom_food()
  (plot.thread, plot.mushroom, plot.has_dead_grass) = (none, none, false)
  plot.barren_for = barren_ticks
}

// Makes holes in a plot, which stay open for 30 seconds from now.
pub fn Soil.fork(edit self, at: Size) {
  require at < @plots.size
  claim only_holed(old self, self)
  claim every other in 0..@plots.size {
    @plots[other].holes_for == if other == at { 300 } else { (old @plots)[other].holes_for }
  }

  @plots[at].holes_for = hole_ticks
}

// Lets a plot dry, heal and close its holes for one tick, while its grass bleaches or greens.
pub fn Soil.rest(edit self, at: Size) {
  require at < @plots.size
  claim @plots[at].wet_for == max((old @plots)[at].wet_for - 1, 0)
  claim @plots[at].barren_for == max((old @plots)[at].barren_for - 1, 0)
  claim @plots[at].holes_for == max((old @plots)[at].holes_for - 1, 0)
  claim @plots[at].bleaching
    == if @plots[at].has_dead_grass {
      min((old @plots)[at].bleaching + 1, 30)
    } else {
      max((old @plots)[at].bleaching - 1, 0)
    }

  edit plot = @plots[at]
  if plot.wet_for > 0 { plot.wet_for -= 1 }
  if plot.barren_for > 0 {
    (plot.barren_for, plot.healed_for) = (plot.barren_for - 1, 0)
  } else if plot.healed_for is some(since) {
    plot.healed_for = since + 1
  }

  if plot.holes_for > 0 { plot.holes_for -= 1 }
  if plot.has_dead_grass {
    plot.bleaching = min(plot.bleaching + 1, bleaching_ticks)
  } else if plot.bleaching > 0 {
    plot.bleaching -= 1
  }
}

// Kills the grass wherever the ground is both sealed and dry.
pub fn Soil.parch(edit self) {
  claim is_parched(self)

  // It moves no food, and changes nothing else.
  claim identical(@colonies, old @colonies)
  claim every at, plot in old @plots {
    identical(@plots[at], Plot { ..plot, has_dead_grass: @plots[at].has_dead_grass })
  }

  for at in 0..@plots.size {
    // Most sealed ground is dead already, and needn't look at the plots around it again.
    if @plots[at].has_dead_grass or @plots[at].wet_for > 0 { continue }
    if @is_sealed(at) { @plots[at].has_dead_grass = true }
  }
}

// Keeps a plot wet for this many ticks longer, or until it's soaked, unless it's sealed.
pub fn Soil.water(edit self, at: Size, ticks: Size) {
  require at < @plots.size
  claim if sheds_rain(old @plots, @columns, at) {
    identical(self, old self)
  } else {
    @plots[at].wet_for == min((old @plots)[at].wet_for + ticks, soaked_ticks)
  }

  if @is_sealed(at) { return }
  edit plot = @plots[at]
  plot.wet_for = min(plot.wet_for + ticks, soaked_ticks)
  if plot.wet_for > 0 { plot.has_dead_grass = false }
}

// Dries a plot at once, so that nothing fruits there until it's watered again.
pub fn Soil.dry(edit self, at: Size) {
  require at < @plots.size

  @plots[at].wet_for = 0
}

// Raises a mushroom in a plot, and returns whether it could.
pub fn Soil.fruit(edit self, at: Size) -> Bool {
  require at < @plots.size
  spec ground = old @plots[at]
  spec can_pay = ground.thread is some(below) and (old self).reserves(below.colony) >= mushroom_cost

  claim result == (ground.wet_for > 0 and ground.mushroom is none and can_pay)
  claim if result { @plots[at].mushroom_food() == mushroom_cost } else { identical(self, old self) }
  claim only_spent(old self, self)

  // No colony ever pays for another's mushroom.
  claim every id: ColonyId {
    ground.thread?.colony == id or @reserves(id) == (old self).reserves(id)
  }

  Thread { colony, species, .. } = @plots[at].thread else return false
  reserves = @reserves(colony)
  if @plots[at].wet_for == 0 or @plots[at].mushroom is not none { return false }
  if reserves < mushroom_cost { return false }

  @colonies[colony] = Colony { species, reserves: reserves - mushroom_cost }
  @plots[at].mushroom = Mushroom { species, food: mushroom_cost }
  true
}

// Rots a little of the mushroom in a plot. Slugs and the wind drop that as litter on another.
pub fn Soil.rot(edit self, at: Size, onto: Size) {
  require at < @plots.size and onto < @plots.size

  Mushroom { species, food } = @plots[at].mushroom else return
  left = max(food - rot_rate, 0)
  @plots[at].mushroom = if left > 0 { Mushroom { species, food: left } } else { none }
  @plots[onto].litter += food - left
}

// The thread in a plot passes one crumb of litter to its colony. Once the litter is gone it gives
// up a crumb of itself instead, until it has died back. That's what hollows a colony into a ring.
pub fn Soil.digest(edit self, at: Size) {
  require at < @plots.size
  claim if old @plots[at].thread is some(thread) {
    @reserves(thread.colony) == (old self).reserves(thread.colony) + 1
      and (@plots[at].thread is none or @plots[at].thread?.age == thread.age + 1)
  }

  edit plot = @plots[at]
  edit thread = plot.thread else return
  edit colony = @colonies.get(thread.colony) else panic("all thread has a colony")
  colony.reserves += 1
  thread.age += 1
  if plot.litter > 0 {
    plot.litter -= 1
  } else if thread.food > 1 {
    thread.food -= 1
  } else {
    (plot.thread, plot.has_dead_grass) = (none, false)
  }
}

// What a colony spends on staying alive feeds the grass, which drops it as litter on some plot.
pub fn Soil.spend(edit self, id: ColonyId, amount: Size, onto: Size) {
  require onto < @plots.size
  claim @reserves(id) == max(old @reserves(id) - amount, 0)

  edit colony = @colonies.get(id) else return
  spent = min(amount, colony.reserves)
  colony.reserves -= spent
  @plots[onto].litter += spent
}

// Forgets a colony, if it has neither reserves nor thread left.
pub fn Soil.forget_if_dead(edit self, id: ColonyId) {
  if @reserves(id) > 0 or @plots.any(plot => plot.thread?.colony == id) { return }
  _ = @colonies.swap_remove(id)
}
