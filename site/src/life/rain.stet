// Rain falls a drop at a time, from a person's stroke or from a passing cloud. The ground is wet
// only where drops have landed, and then only if it isn't sealed.
//
// The claims have a bare 2 where the code has `splash_radius`. The number is what README.md
// promises, so keep the two apart. A claim that named the constant would still be proved after a
// slip had changed it.
import math { tau }
import random { Rng }
import shading { Vec2, direction, sqrt }
import ../rules/plot { sheds_rain }
import ../rules/soil { Soil, is_same_ground, kept_sealed_ground_dry, raised_nothing }
import ./layout { Layout }

// A drop is in the air for this long, and its splash shows for this long after it lands.
pub const fall_ticks = 3
pub const splash_ticks = 5

const splash_radius: F32 = 2
const wet_ticks_per_drop = 40

// `lands` is a time in ticks, with a fraction so that drops don't all land in step.
pub data Drop { at: Vec2, lands: F32 }

pub type Rain { layout: Layout, rng: Rng, pub readonly drops: List<Drop> = [] }

pub fn Rain.new(layout: Layout, seed: Int) -> Rain { Rain { layout, rng: random.new(seed) } }

// Lets drops fall evenly over a circle, during the next second.
pub fn Rain.sprinkle(edit self, center: Vec2, radius: F32, count: Int, now: Int) {
  for _ in 0..count {
    offset = direction(F32(@rng.float()) * tau) * sqrt(F32(@rng.float())) * radius
    @drops.push(Drop { at: center + offset, lands: F32(now + fall_ticks) + F32(@rng.float()) * 7 })
  }
}

pub fn Rain.tick(edit self, edit soil: Soil, now: Int) {
  claim is_same_ground(old soil, soil) and raised_nothing(old soil, soil)

  // Rain never wets sealed ground, and always wets any other ground that it lands on.
  claim kept_sealed_ground_dry(old soil, soil)
  claim every drop in old @drops {
    if drop.lands.ceil() == F32(now) {
      are_wetted(old soil, soil, @layout.plots_within(drop.at, 2))
    }
  }

  // It wets no ground that it doesn't land on.
  claim every at in 0..soil.plots.size {
    soil.plots[at].wet_for <= (old soil).plots[at].wet_for or (old self).lands_on(at, now)
  }

  for k, drop in @drops {
    invariant every done in @drops[..k] {
      if done.lands.ceil() == F32(now) {
        are_wetted(old soil, soil, @layout.plots_within(done.at, 2))
      }
    }

    if drop.lands.ceil() != F32(now) { continue }
    splashed = @layout.plots_within(drop.at, splash_radius)
    spec earlier = soil
    for count, plot in splashed {
      invariant is_sealed_alike(old soil, soil) and are_wetted(old soil, soil, splashed[..count])
      invariant every at in 0..soil.plots.size {
        earlier.plots[at].wet_for == 0 or soil.plots[at].wet_for > 0
      }

      soil.water(plot, wet_ticks_per_drop)
    }
  }

  @drops.retain(drop => drop.lands + splash_ticks > F32(now))
}

// One of the drops lands within two plots of this one, at this tick.
pub spec fn Rain.lands_on(self, plot: Size, now: Int) -> Bool {
  any drop in @drops {
    drop.lands.ceil() == F32(now) and @layout.plots_within(drop.at, 2).has(plot)
  }
}

// Each of these plots is now wet, unless it was sealed.
spec fn are_wetted(before: Soil, after: Soil, plots: [Size]) -> Bool {
  every at in plots {
    (after.plots.get(at)?.wet_for else 0) > 0 or sheds_rain(before.plots, before.columns, at)
  }
}

// The thread and the holes are the same, so the same ground is sealed.
spec fn is_sealed_alike(before: Soil, after: Soil) -> Bool {
  is_same_ground(before, after)
    and (every at, plot in before.plots {
      identical(after.plots[at].thread, plot.thread) and after.plots[at].holes_for == plot.holes_for
    })
}
