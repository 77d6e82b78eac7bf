// What happens to a lawn that's left alone: showers cross it, and the wind brings spores.
import math { pi }
import random { Rng }
import shading { Vec2, vec2 }
import ../rules/species { Species }
import ./lawn { Lawn, ticks_per_second }
import ./layout { Layout }

const cloud_speed: F32 = 0.8
const plots_per_drop: F32 = 110
const dry_spell_ticks = 14 * ticks_per_second

const ticks_between_spores = 8 * ticks_per_second

// A wild spore needs this much clear, rich ground around it, so that it has room to make a ring.
const elbow_room: F32 = 13
const rich_litter = 100

// `velocity` is in plots for each tick.
pub data Cloud { at: Vec2, velocity: Vec2, radius: F32 }

pub type Weather { pub readonly cloud: Cloud, rng: Rng }

pub fn Weather.new(layout: Layout, seed: Int) -> Weather {
  var rng = random.new(seed)
  cloud = next_cloud(layout, edit rng)
  Weather { cloud, rng }
}

// A cloud travels the length of the lawn. It starts well outside, which makes a dry spell.
fn next_cloud(layout: Layout, edit rng: Rng) -> Cloud {
  size = layout.size()
  (length, breadth) = (max(size.x, size.y), min(size.x, size.y))
  forward = if size.x >= size.y { vec2(1, 0) } else { vec2(0, 1) }
  radius = breadth * F32(0.42 + rng.float() * 0.15)
  aside = forward.perpendicular() * (breadth * F32(rng.float() - 0.5) * 0.4)
  run_up = length / 2 + radius + cloud_speed * dry_spell_ticks * F32(0.5 + rng.float() * 0.5)
  Cloud { at: size / 2 + aside - forward * run_up, velocity: forward * cloud_speed, radius }
}

pub fn Weather.tick(edit self, edit lawn: Lawn) {
  @cloud.at += @cloud.velocity
  drops = @cloud.radius * @cloud.radius * pi / plots_per_drop
  lawn.rain_on(@cloud.at, radius: @cloud.radius, drops: drops.to_int_clamped(1, 500))
  if (@cloud.at - lawn.layout.size()).dot(@cloud.velocity) > @cloud.radius * 1.3 * cloud_speed {
    @cloud = next_cloud(lawn.layout, edit @rng)
  }

  if lawn.now % ticks_between_spores == 0 { @blow_spore(edit lawn) }
}

// Some spores come from the nearest mushroom. The rest come from over the hedge, and are of
// whichever species the lawn has least of, so that no one species takes it over.
fn Weather.blow_spore(edit self, edit lawn: Lawn) {
  for _ in 0..20 {
    place = lawn.layout.random_place(edit @rng).mix(lawn.layout.size() / 2, 0.25)
    if not is_inviting(lawn, place) { continue }
    parent = if @rng.chance(0.35) { nearest_mushroom(lawn, place) } else { none }
    _ = lawn.sow(place, parent else @rarest_species(lawn))
    return
  }
}

fn is_inviting(lawn: Lawn, place: Vec2) -> Bool {
  around = lawn.layout.plots_within(place, elbow_room).map(at => lawn.soil.plots[at])
  is_rich = around.count(plot => plot.litter >= rich_litter) * 10 >= around.size * 9
  is_rich and around.all(plot => plot.thread is none)
}

fn nearest_mushroom(lawn: Lawn, place: Vec2) -> Species? {
  lawn.mushrooms().min_by(standing => (standing.at - place).length())?.species
}

fn Weather.rarest_species(edit self, lawn: Lawn) -> Species {
  // Shuffling first gives each of the species that tie a fair chance.
  shuffled = @rng.sample(Species.all, Species.all.size)
  shuffled.sorted_by(species => lawn.soil.plots.count(plot => plot.thread?.species == species))[0]
}
