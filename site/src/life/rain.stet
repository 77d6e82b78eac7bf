// Rain falls a drop at a time, from a person's stroke or from a passing cloud. The ground is wet
// only where drops have landed.
import math { tau }
import random { Rng }
import shading { Vec2, direction, sqrt }
import ../rules/soil { Soil, is_same_ground, raised_nothing }
import ./layout { Layout }

// A drop is in the air for this long, and its splash shows for this long after it lands.
pub const fall_ticks = 3
pub const splash_ticks = 5

const splash_radius: F32 = 2
const wet_ticks_per_drop = 40

// `lands` is a time in ticks, with a fraction so that drops don't all land in step.
pub data Drop { at: Vec2, lands: F32 }

pub type Rain { layout: Layout, rng: Rng, pub readonly drops: List<Drop> = [] }

pub fn Rain.new(layout: Layout, seed: Int) -> Rain { Rain { layout, rng: random.new(seed) } }

// Lets drops fall evenly over a circle, during the next second.
pub fn Rain.sprinkle(edit self, center: Vec2, radius: F32, count: Int, now: Int) {
  for _ in 0..count {
    offset = direction(F32(@rng.float()) * tau) * sqrt(F32(@rng.float())) * radius
    @drops.push(Drop { at: center + offset, lands: F32(now + fall_ticks) + F32(@rng.float()) * 7 })
  }
}

pub fn Rain.tick(edit self, edit soil: Soil, now: Int) {
  claim is_same_ground(old soil, soil) and raised_nothing(old soil, soil)

  for drop in @drops {
    if drop.lands.ceil() != F32(now) { continue }
    for plot in @layout.plots_within(drop.at, splash_radius) {
      soil.water(plot, wet_ticks_per_drop)
    }
  }

  @drops.retain(drop => drop.lands + splash_ticks > F32(now))
}
