// The threads themselves. Each one grows at its tip, a short strand at a time. A tip only decides
// where to go, and the soil decides whether it may.
import math { tau }
import random { Rng }
import shading { Vec2, direction, mix, noise, smoothstep }
import ../rules/plot { ColonyId, are_touching }
import ../rules/soil {
  Obstacle, Soil, barren_ticks, is_same_ground, least_litter, raised_nothing, stayed_clear,
  strand_cost,
}
import ../rules/species { Species }
import ./layout { Layout }

const strand_length: F32 = 0.55
const tips_per_spore = 9

// A tip stops if it falls behind the growing edge, into thread that's more than this many ticks
// old.
const edge_age = 110

// A ring peters out when it's this many plots from its spore, sooner in some places than in
// others. So an old ring breaks into arcs, and leaves room for new ones.
const shortest_reach: F32 = 21
const longest_reach: F32 = 46

// `origin` is where its spore fell, and `heading` is one plot long. `width` is 1 for a main thread,
// and less for a side branch. It takes its next step at the tick `due`.
data Tip { at: Vec2, heading: Vec2, origin: Vec2, width: F32, due: Int }

// A piece of thread, which grows out to its full length between the ticks `begun` and `finished`.
// `radius` is how far it is from its spore.
pub data Strand {
  from: Vec2,
  to: Vec2,
  radius: F32,
  species: Species,
  width: F32,
  begun: F32,
  finished: F32,
}

// Two colonies that became one, with the reserves that each brought, and what they had together.
// `colony` is the one that they're part of now, even if it has fused again since.
pub data Fusion {
  at: Vec2,
  tick: Int,
  species: Species,
  colony: ColonyId,
  brought: (Int, Int),
  pooled: Int,
}

// `outward` has a step for each plot, which leads away from the spore that its thread grew from.
// fruiting.stet follows it to find a ring's outer side.
pub type Hyphae {
  layout: Layout,
  rng: Rng,
  pub readonly outward: List<Vec2>,
  tips: List<Tip> = [],
  pub readonly strands: List<Strand> = [],
  pub readonly fusions: List<Fusion> = [],
}
  claim every fusion in @fusions { fusion.pooled == fusion.brought.0 + fusion.brought.1 }

pub fn Hyphae.new(layout: Layout, seed: Int) -> Hyphae {
  Hyphae { layout, rng: random.new(seed), outward: List.filled(layout.plot_count(), Vec2.zero()) }
}

// Sends tips out in all directions from a spore that the soil has taken.
pub fn Hyphae.germinate(edit self, at: Vec2, now: Int) {
  if @layout.plot_at(at) is some(plot) { @outward[plot] = Vec2.zero() }
  turn = F32(@rng.float())
  for k in 0..tips_per_spore {
    heading = direction((F32(k) + turn) / tips_per_spore * tau)
    @tips.push(Tip { at, heading, origin: at, width: 1, due: now })
  }
}

pub fn Hyphae.tick(edit self, edit soil: Soil, now: Int) {
  // Every tip that's due gets its turn.
  claim every tip in old @tips { tip.due > now or Hyphae.advance(tip: tip) called }
  claim is_same_ground(old soil, soil) and raised_nothing(old soil, soil)
  claim spared_all_thread(old soil, soil) and left_kin_no_border(old soil, soil)
  claim stayed_clear(old soil, soil)

  for tip in replace(edit @tips, []) {
    if tip.due > now { @tips.push(tip) } else { @advance(tip, @steer(tip, soil), edit soil, now) }
  }
}

// A tip that isn't put back in the list has stopped for good.
fn Hyphae.advance(edit self, tip: Tip, heading: Vec2, edit soil: Soil, now: Int) {
  // A tip at the growing edge meets whatever is ahead of it, unless its ring is petering out.
  claim if (old @layout).plot_at(tip.at) is some(from)
      and (old @layout).plot_at(tip.at + heading * strand_length) is some(ahead)
      and (old soil).plots.get(from)?.thread is some(own)
      and own.age <= edge_age
      and not tip.is_past_its_reach() {
    met_kin(old soil, soil, own.colony, ahead) and met_strangers(old soil, soil, own.colony, ahead)
  }

  claim is_same_ground(old soil, soil) and raised_nothing(old soil, soil)
  claim spared_all_thread(old soil, soil) and left_kin_no_border(old soil, soil)
  claim stayed_clear(old soil, soil)

  next = tip.at + heading * strand_length
  here = @layout.plot_at(tip.at) else return
  there = @layout.plot_at(next) else return
  thread = soil.plots[here].thread else return
  if thread.age > edge_age or (tip.is_past_its_reach() and @rng.chance(0.5)) { return }

  match @enter(edit soil, thread.colony, there, next, now) {
    none => {
      grown = Tip { ..tip, at: next, heading, due: now + @ticks_for_a_strand(tip) }
      @strands.push(strand_between(tip, grown, thread.species, now))
      @outward[there] = (next - tip.origin).normalize_or_zero()
      @tips.push(grown)
      @branch_if_fed(grown, soil.plots[there].litter)
    }
    some(:too_poor) => @tips.push(tip)
    some(:stranger | :occupied | :barren | :exhausted) => {}
  }
}

// A colony's tip tries to grow into a plot. This returns what stopped it, if anything did.
fn Hyphae.enter(
  edit self,
  edit soil: Soil,
  colony: ColonyId,
  plot: Size,
  at: Vec2,
  now: Int,
) -> Obstacle? {
  claim met_kin(old soil, soil, colony, plot)
  claim met_strangers(old soil, soil, colony, plot)

  // No colony is taken in from afar.
  claim every id, _ in old soil.colonies {
    soil.colonies.has(id) or (old soil).plots.get(plot)?.thread?.colony == id
  }

  claim is_same_ground(old soil, soil) and raised_nothing(old soil, soil)
  claim spared_all_thread(old soil, soil) and left_kin_no_border(old soil, soil)
  claim stayed_clear(old soil, soil)

  if soil.plots[plot].thread?.colony is some(met) and met != colony {
    @fuse(edit soil, colony, met, at, now)
  }

  obstacle = soil.grow(colony, plot)
  if obstacle == :stranger { soil.lay_waste(plot) }
  obstacle
}

fn Tip.is_past_its_reach(self) -> Bool {
  (@at - @origin).length() > mix(shortest_reach, longest_reach, noise(@at * 0.05 + @origin))
}

fn strand_between(tip: Tip, grown: Tip, species: Species, now: Int) -> Strand {
  (begun, finished) = (F32(now), F32(grown.due))
  radius = (tip.at - tip.origin).length()
  Strand { from: tip.at, to: grown.at, radius, species, width: tip.width, begun, finished }
}

pub fn Hyphae.fuse(
  edit self,
  edit soil: Soil,
  keeper: ColonyId,
  other: ColonyId,
  at: Vec2,
  now: Int,
) {
  // The news of a fusion has the reserves that each colony really brought, and what they now have.
  claim if (old soil).colonies.has(other) and not soil.colonies.has(other) {
    @fusions.last() is some(news)
      and news.brought.0 == (old soil).reserves(keeper)
      and news.brought.1 == (old soil).reserves(other)
      and news.pooled == soil.reserves(keeper)
  }

  // That news, and any earlier news of either colony, is now of the thread that the two had. Other
  // news is of the same thread as before.
  claim if (old soil).colonies.has(other) and not soil.colonies.has(other) {
    every k, news in @fusions {
      if (old @fusions).get(k)?.colony is some(was) and was != keeper and was != other {
        has_thread_of(soil, news.colony, old soil, was, was)
      } else {
        has_thread_of(soil, news.colony, old soil, keeper, other)
      }
    }
  } else {
    identical(@fusions, old @fusions)
  }

  brought = (Int(soil.reserves(keeper)), Int(soil.reserves(other)))
  if soil.fuse(keeper, other) and soil.colonies.get(keeper) is some(joined) {
    for edit earlier in @fusions {
      if earlier.colony == other { earlier.colony = keeper }
    }

    @fusions.push(Fusion {
      at,
      tick: now,
      species: joined.species,
      colony: keeper,
      brought,
      pooled: joined.reserves,
    })
  }
}

// A tip wanders, but leans away from where its spore fell, and toward the side with more litter.
fn Hyphae.steer(edit self, tip: Tip, soil: Soil) -> Vec2 {
  side = tip.heading.perpendicular()
  ahead = tip.at + tip.heading * 1.5
  scent = @litter_at(ahead + side, soil) - @litter_at(ahead - side, soil)
  swerve = F32(@rng.normal()) * 0.24 + F32(scent.clamp(-40, 40)) * 0.003
  outward = (tip.at - tip.origin).normalize_or_zero()
  (tip.heading + side * swerve + outward * 0.2).normalize_or_zero()
}

fn Hyphae.litter_at(self, place: Vec2, soil: Soil) -> Int {
  @layout.plot_at(place).map(plot => soil.plots[plot].litter) else 0
}

// A young colony sprints, so that a tap is answered at once, and then settles to a creep.
fn Hyphae.ticks_for_a_strand(edit self, tip: Tip) -> Int {
  pace = mix(3, 25, smoothstep(0, 11, (tip.at - tip.origin).length()))
  (pace * F32(0.8 + @rng.float() * 0.4)).to_int_clamped(2, 40)
}

// The more litter a tip has found, the likelier it is to branch.
fn Hyphae.branch_if_fed(edit self, tip: Tip, litter: Size) {
  plenty = smoothstep(least_litter - 30, least_litter + 50, F32(litter))
  if not @rng.chance(F64(plenty) * 0.38) { return }

  angle = F32(0.55 + @rng.float() * 0.6) * (if @rng.chance(0.5) { 1 } else { -1 })
  width: F32 = if @rng.chance(0.12) { 1 } else { 0.4 }
  @tips.push(Tip { ..tip, heading: tip.heading.rotate(direction(angle)), width })
}

// Forgets the strands that have died back, and the fusions from before a tick.
pub fn Hyphae.sweep(edit self, soil: Soil, oldest_news: Int) {
  layout = @layout
  @strands.retain(strand => {
    layout.plot_at(strand.to) is some(plot) and soil.plots[plot].thread?.species == strand.species
  })

  @fusions.retain(fusion => fusion.tick >= oldest_news)
}

// A colony's thread is in just the plots where either of two had theirs before.
spec fn has_thread_of(
  after: Soil,
  colony: ColonyId,
  before: Soil,
  a: ColonyId,
  b: ColonyId,
) -> Bool {
  every at, plot in before.plots {
    (after.plots.get(at)?.thread?.colony == colony)
      == (plot.thread?.colony == a or plot.thread?.colony == b)
  }
}

// If the plot had another colony's thread of the same species, that colony has joined this one. It
// has all that both had, apart from what it paid for the tip's next strand.
spec fn met_kin(before: Soil, after: Soil, colony: ColonyId, plot: Int) -> Bool {
  met = before.plots.get(plot)?.thread else return true
  if met.colony == colony or before.colonies.get(colony)?.species != met.species { return true }

  paid = (after.plots.get(plot)?.thread?.food else 0) - met.food
  after.plots.get(plot)?.thread?.colony == colony
    and not after.colonies.has(met.colony)
    and after.reserves(colony) + paid == before.reserves(colony) + before.reserves(met.colony)
}

// The plot is now barren if it lay on a border, and no other ground has been made barren.
spec fn met_strangers(before: Soil, after: Soil, colony: ColonyId, plot: Int) -> Bool {
  every at in 0..before.plots.size {
    if at == plot and is_at_border(before, colony, plot) {
      after.plots.get(at)?.barren_for == barren_ticks
    } else {
      after.plots.get(at)?.barren_for == before.plots[at].barren_for
    }
  }
}

// The plot is empty, and touches a stranger's thread. A colony that can't pay for a strand hasn't
// got that far yet.
spec fn is_at_border(soil: Soil, colony: ColonyId, plot: Int) -> Bool {
  own = soil.colonies.get(colony) else return false
  own.reserves >= strand_cost
    and soil.plots.get(plot)?.thread is none
    and (any near in 0..soil.plots.size {
      are_touching(plot, near, soil.columns)
        and soil.plots[near].thread is some(thread)
        and thread.species != own.species
    })
}

spec fn spared_all_thread(before: Soil, after: Soil) -> Bool {
  every at, plot in before.plots {
    if plot.thread is some(thread) { after.plots.get(at)?.thread?.species == thread.species }
  }
}

// On a lawn that has just one species, no ground has been made barren.
spec fn left_kin_no_border(before: Soil, after: Soil) -> Bool {
  every species: Species {
    if is_all_of(before, species) {
      is_all_of(after, species)
        and (every at, plot in before.plots { after.plots.get(at)?.barren_for == plot.barren_for })
    }
  }
}

spec fn is_all_of(soil: Soil, species: Species) -> Bool {
  every _, colony in soil.colonies { colony.species == species }
}
