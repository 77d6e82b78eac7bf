// The soil holds all of the lawn's food. Other modules can change it only through these methods, so
// the claims here hold whatever they do. SPEC.md's three rules come first. The terms that the
// claims use are defined in soil_terms.stet.
//
// Some claims have a bare number, such as 300 or 30, where the code has a constant of the same
// value. The number is what README.md promises, and the constant is what the code does. Keep them
// apart: a claim that named the constant would still be proved after a slip had changed it.
import ./plot {
  ColonyId, Columns, Mushroom, Plot, Thread, are_touching, has_stranger_near, is_sealed, sheds_rain,
}
import ./species { Species }

part soil_terms

// What a colony pays for one strand of thread, and the most thread that fits in a plot.
pub const strand_cost = 5
pub const most_thread = 45

// What a colony pays for a mushroom, and how much of one rots away at a time.
pub const mushroom_cost = 1200
pub const rot_rate = 4

// Thread can't take hold in a plot that has less litter than this.
pub const least_litter = 70

// How many ticks soaked ground takes to dry, barren ground to heal, and a fork's holes to close.
pub const soaked_ticks = 160
pub const barren_ticks = 800
pub const hole_ticks = 300

// Grass takes this many ticks to bleach once it has died, and as many to green again.
pub const bleaching_ticks = 30

pub data Colony { species: Species, reserves: Size }

// Where the food is.
pub data Accounts { litter: Int, reserves: Int, thread: Int, mushrooms: Int }

// The plots come in rows from the top, `columns` to a row.
pub type Soil {
  pub readonly columns: Columns,
  pub readonly supply: Int,
  pub readonly plots: List<Plot>,
  pub readonly colonies: Map<ColonyId, Colony> = Map(),
  next_id: ColonyId = 0,
}
  // ---- SPEC.md's first rule: food is always accounted for ----
  claim @supply
    == @plots.sum(plot => plot.litter)
      + @colonies.values().sum(colony => colony.reserves)
      + @plots.sum(plot => plot.thread_food())
      + @plots.sum(plot => plot.mushroom_food())
  // The supply is always what the lawn began with.
  claim every method { is_same_ground(old self, self) }

  // ---- Its second rule: only kin fuse, and their reserves add exactly ----
  claim every method { gained_only_by_fusing(old self, self) }
  // A colony keeps its species. So does thread, which changes its colony only in a fusion.
  claim every method {
    every id, colony in old @colonies {
      @colonies.get(id) is none or @colonies.get(id)?.species == colony.species
    }
  }
  claim every method { thread_kept_its_species(old self, self) }
  claim every method except [fuse] { thread_kept_its_colony(old self, self) }

  // ---- Its third rule: a mushroom rises only on wet thread, whose own colony pays ----
  claim every method {
    every at in 0..@plots.size {
      if has_risen(old self, self, at) { rose_fairly(old self, self, at) }
    }
  }
  claim every method except [fruit] { raised_nothing(old self, self) }

  // ---- Thread ----
  // All of it belongs to a living colony of its own species, and strangers never touch.
  claim every plot in @plots {
    if plot.thread is some(thread) { @colonies.get(thread.colony)?.species == thread.species }
  }
  claim are_strangers_apart(@plots, @columns)
  // It spreads only by being sown or grown, and a new colony never takes another's id.
  claim every method except [sow, grow] {
    every at in 0..@plots.size { @plots[at].thread_food() <= (old @plots)[at].thread_food() }
  }
  claim every id, _ in @colonies { id < @next_id }

  // ---- Water ----
  // Ground gets wetter only when it's watered, and never if it's sealed.
  claim every method except [water] {
    every at in 0..@plots.size { @plots[at].wet_for <= (old @plots)[at].wet_for }
  }
  claim every method { kept_sealed_ground_dry(old self, self) }
  // Ground that's dry and has no mushroom stays so until it's watered.
  claim every method except [water] { stayed_clear(old self, self) }

  // ---- Barren ground ----
  // It has no thread, and ground goes barren only when it's laid waste.
  claim every plot in @plots { plot.barren_for == 0 or plot.thread is none }
  claim every method except [lay_waste] {
    every at in 0..@plots.size { @plots[at].barren_for <= (old @plots)[at].barren_for }
  }

  // ---- Holes ----
  // Only the fork opens them, and only time closes them.
  claim every method except [fork, rest] {
    every at in 0..@plots.size { @plots[at].holes_for == (old @plots)[at].holes_for }
  }

  // ---- Dead grass ----
  // It's always dry, and has a Champignon's thread below it.
  claim every plot in @plots {
    if plot.has_dead_grass { plot.wet_for == 0 and plot.thread?.species == :champignon }
  }
  // Grass dies only on sealed ground, and stays dead until its plot is wet or has lost its thread.
  claim every method { grass_changed_fairly(old self, self) }
  // It bleaches or greens only as time passes, and never takes more than three seconds to green.
  claim every method except [rest] {
    every at in 0..@plots.size { @plots[at].bleaching == (old @plots)[at].bleaching }
  }
  // This says 30, and not `bleaching_ticks`, so that it checks that constant. So does `rest`.
  claim every plot in @plots { plot.bleaching <= 30 }

// ---- Food ----

pub fn Soil.new(columns: Columns, litter: [Size]) -> Soil {
  claim result.supply == litter.sum()

  plots = litter.map(amount => Plot { litter: amount })
  Soil { columns, supply: plots.sum(plot => plot.litter), plots }
}

pub fn Soil.accounts(self) -> Accounts {
  claim result.litter + result.reserves + result.thread + result.mushrooms == @supply

  Accounts {
    litter: @plots.sum(plot => plot.litter),
    reserves: @colonies.values().sum(colony => colony.reserves),
    thread: @plots.sum(plot => plot.thread_food()),
    mushrooms: @plots.sum(plot => plot.mushroom_food()),
  }
}

// A colony that has died has no reserves.
pub fn Soil.reserves(self, id: ColonyId) -> Size { @colonies.get(id)?.reserves else 0 }

// The thread in a plot passes one crumb of litter to its colony. Once the litter is gone it gives
// up a crumb of itself instead, until it has died back. That's what hollows a colony into a ring.
pub fn Soil.digest(edit self, at: Size) {
  require at < @plots.size
  claim if old @plots[at].thread is some(thread) {
    @reserves(thread.colony) == (old self).reserves(thread.colony) + 1
      and (@plots[at].thread is none or @plots[at].thread?.age == thread.age + 1)
  }

  edit plot = @plots[at]
  edit thread = plot.thread else return
  edit colony = @colonies.get(thread.colony) else panic("all thread has a colony")
  colony.reserves += 1
  thread.age += 1
  if plot.litter > 0 {
    plot.litter -= 1
  } else if thread.food > 1 {
    thread.food -= 1
  } else {
    (plot.thread, plot.has_dead_grass) = (none, false)
  }
}

// What a colony spends on staying alive feeds the grass, which drops it as litter on some plot.
pub fn Soil.spend(edit self, id: ColonyId, amount: Size, onto: Size) {
  require onto < @plots.size
  claim @reserves(id) == max(old @reserves(id) - amount, 0)

  edit colony = @colonies.get(id) else return
  spent = min(amount, colony.reserves)
  colony.reserves -= spent
  @plots[onto].litter += spent
}

// ---- Kin and strangers ----

// Joins `other` to `keeper`, and returns whether they fused.
pub fn Soil.fuse(edit self, keeper: ColonyId, other: ColonyId) -> Bool {
  spec are_kin = (old @colonies).get(keeper) is some(a)
    and (old @colonies).get(other) is some(b)
    and a.species == b.species

  // Two colonies fuse just when they're kin.
  claim result == (keeper != other and are_kin)
  claim if not result { identical(self, old self) }

  // Their reserves add exactly, and no other colony is touched.
  claim if result {
    @reserves(keeper) == old @reserves(keeper) + old @reserves(other) and not @colonies.has(other)
  }

  claim every id: ColonyId {
    id == keeper or id == other or @colonies.get(id) == (old @colonies).get(id)
  }

  // The thread of both is now the keeper's.
  claim if result {
    @plots == (old @plots).map(plot => plot.handed_over(other, keeper))
  }

  joining = @colonies.get(other) else return false
  if keeper == other or @colonies.get(keeper)?.species != joining.species { return false }

  pooled = Colony { species: joining.species, reserves: @reserves(keeper) + joining.reserves }
  @colonies[keeper] = pooled
  _ = @colonies.swap_remove(other)
  @plots = @plots.map(plot => plot.handed_over(other, keeper))
  true
}

// Why thread can't grow in a plot.
pub type Obstacle = occupied | stranger | barren | exhausted | too_poor

// What would stop new thread of this species from taking hold in a plot.
fn Soil.obstacle(self, at: Size, species: Species) -> Obstacle? {
  require at < @plots.size

  if @plots[at].thread is not none { return :occupied }
  if has_stranger_near(@plots, @columns, at, species) { return :stranger }
  if @plots[at].barren_for > 0 { return :barren }
  if @plots[at].litter < least_litter { return :exhausted }
  none
}

// Founds a colony. A spore brings no food, so it begins with half of the litter where it lands.
pub fn Soil.sow(edit self, at: Size, species: Species) -> Obstacle? {
  require at < @plots.size
  claim (result is none) == is_open_to(old self, at, species)
  claim if result is none {
    @plots[at].thread?.species == species
  } else {
    identical(self, old self)
  }

  if @obstacle(at, species) is some(obstacle) { return obstacle }

  meal = @plots[at].litter / 2
  @plots[at].litter -= meal
  @plots[at].thread = Thread { colony: @next_id, species, food: strand_cost }
  @colonies[@next_id] = Colony { species, reserves: meal - strand_cost }
  @next_id += 1
  none
}

// Has a colony pay for one more strand of thread in a plot.
pub fn Soil.grow(edit self, id: ColonyId, at: Size) -> Obstacle? {
  require at < @plots.size
  claim if (old @colonies).get(id) is some(colony) and (old @plots)[at].thread is none {
    (result is none)
      == (colony.reserves >= strand_cost and is_open_to(old self, at, colony.species))
  }

  claim if result is none {
    @plots[at].thread?.colony == id and @reserves(id) == old @reserves(id) - strand_cost
  } else {
    identical(self, old self)
  }

  Colony { species, reserves } = @colonies.get(id) else return :too_poor
  if reserves < strand_cost { return :too_poor }
  if edit @plots[at].thread is some(thread) {
    if thread.colony != id or thread.food + strand_cost > most_thread { return :occupied }
    thread.food += strand_cost
  } else {
    if @obstacle(at, species) is some(obstacle) { return obstacle }
    @plots[at].thread = Thread { colony: id, species, food: strand_cost }
  }

  @colonies[id] = Colony { species, reserves: reserves - strand_cost }
  none
}

// Forgets a colony, if it has neither reserves nor thread left.
pub fn Soil.forget_if_dead(edit self, id: ColonyId) {
  if @reserves(id) > 0 or @plots.any(plot => plot.thread?.colony == id) { return }
  _ = @colonies.swap_remove(id)
}

// ---- Mushrooms ----

// Raises a mushroom in a plot, and returns whether it could.
pub fn Soil.fruit(edit self, at: Size) -> Bool {
  require at < @plots.size
  spec ground = old @plots[at]
  spec can_pay = ground.thread is some(below) and (old self).reserves(below.colony) >= mushroom_cost

  claim result == (ground.wet_for > 0 and ground.mushroom is none and can_pay)
  claim if result { @plots[at].mushroom_food() == mushroom_cost } else { identical(self, old self) }
  claim only_spent(old self, self)

  // No colony ever pays for another's mushroom.
  claim every id: ColonyId {
    ground.thread?.colony == id or @reserves(id) == (old self).reserves(id)
  }

  Thread { colony, species, .. } = @plots[at].thread else return false
  reserves = @reserves(colony)
  if @plots[at].wet_for == 0 or @plots[at].mushroom is not none { return false }
  if reserves < mushroom_cost { return false }

  @colonies[colony] = Colony { species, reserves: reserves - mushroom_cost }
  @plots[at].mushroom = Mushroom { species, food: mushroom_cost }
  true
}

// Rots a little of the mushroom in a plot. Slugs and the wind drop that as litter on another.
pub fn Soil.rot(edit self, at: Size, onto: Size) {
  require at < @plots.size and onto < @plots.size

  Mushroom { species, food } = @plots[at].mushroom else return
  left = max(food - rot_rate, 0)
  @plots[at].mushroom = if left > 0 { Mushroom { species, food: left } } else { none }
  @plots[onto].litter += food - left
}

// ---- The ground and its grass ----

pub fn Soil.is_sealed(self, at: Size) -> Bool { is_sealed(@plots, @columns, at) }

// Keeps a plot wet for this many ticks longer, or until it's soaked, unless it's sealed.
pub fn Soil.water(edit self, at: Size, ticks: Size) {
  require at < @plots.size
  claim if sheds_rain(old @plots, @columns, at) {
    identical(self, old self)
  } else {
    @plots[at].wet_for == min((old @plots)[at].wet_for + ticks, soaked_ticks)
  }

  if @is_sealed(at) { return }
  edit plot = @plots[at]
  plot.wet_for = min(plot.wet_for + ticks, soaked_ticks)
  if plot.wet_for > 0 { plot.has_dead_grass = false }
}

// Dries a plot at once, so that nothing fruits there until it's watered again.
pub fn Soil.dry(edit self, at: Size) {
  require at < @plots.size

  @plots[at].wet_for = 0
}

// Makes a plot barren, as feuding strangers or a spade do. Whatever lives there becomes litter.
pub fn Soil.lay_waste(edit self, at: Size) {
  require at < @plots.size
  claim @plots[at].barren_for == barren_ticks

  edit plot = @plots[at]
  plot.litter += plot.thread_food() + plot.mushroom_food()
  (plot.thread, plot.mushroom, plot.has_dead_grass) = (none, none, false)
  plot.barren_for = barren_ticks
}

// Makes holes in a plot, which stay open for 30 seconds from now. The claim says 300, and not
// `hole_ticks`, so that it checks that constant.
pub fn Soil.fork(edit self, at: Size) {
  require at < @plots.size
  claim only_holed(old self, self)
  claim every other in 0..@plots.size {
    @plots[other].holes_for == if other == at { 300 } else { (old @plots)[other].holes_for }
  }

  @plots[at].holes_for = hole_ticks
}

// Kills the grass wherever the ground is both sealed and dry.
pub fn Soil.parch(edit self) {
  claim is_parched(self)

  // It moves no food, and changes nothing else.
  claim identical(@colonies, old @colonies)
  claim every at, plot in old @plots {
    identical(@plots[at], Plot { ..plot, has_dead_grass: @plots[at].has_dead_grass })
  }

  for at in 0..@plots.size {
    // Most sealed ground is dead already, and needn't look at the plots around it again.
    if @plots[at].has_dead_grass or @plots[at].wet_for > 0 { continue }
    if @is_sealed(at) { @plots[at].has_dead_grass = true }
  }
}

// Lets a plot dry, heal and close its holes for one tick, while its grass bleaches or greens.
pub fn Soil.rest(edit self, at: Size) {
  require at < @plots.size
  claim @plots[at].wet_for == max((old @plots)[at].wet_for - 1, 0)
  claim @plots[at].barren_for == max((old @plots)[at].barren_for - 1, 0)
  claim @plots[at].holes_for == max((old @plots)[at].holes_for - 1, 0)
  claim @plots[at].bleaching
    == if @plots[at].has_dead_grass {
      min((old @plots)[at].bleaching + 1, 30)
    } else {
      max((old @plots)[at].bleaching - 1, 0)
    }

  edit plot = @plots[at]
  if plot.wet_for > 0 { plot.wet_for -= 1 }
  if plot.barren_for > 0 {
    (plot.barren_for, plot.healed_for) = (plot.barren_for - 1, 0)
  } else if plot.healed_for is some(since) {
    plot.healed_for = since + 1
  }

  if plot.holes_for > 0 { plot.holes_for -= 1 }
  if plot.has_dead_grass {
    plot.bleaching = min(plot.bleaching + 1, bleaching_ticks)
  } else if plot.bleaching > 0 {
    plot.bleaching -= 1
  }
}
