// The lawn that the page opens on, which has been growing for a while.
import shading { Vec2, vec2 }
import ../rules/soil { least_litter }
import ../rules/species { Species }
import ./lawn { Lawn }
import ./layout { Layout }

// `at` runs from 0 to 1 along the lawn's longer side, and then along its shorter one.
data Sowing { at: Vec2, species: Species, seconds_to_next: Int }

// These are timed so that one pair of kin has fused, and some strangers have just met.
const sowings = [
  Sowing { at: vec2(0.37, 0.52), species: :champignon, seconds_to_next: 14 },
  Sowing { at: vec2(0.6, 0.42), species: :waxcap, seconds_to_next: 8 },
  Sowing { at: vec2(0.2, 0.66), species: :champignon, seconds_to_next: 10 },
  Sowing { at: vec2(0.775, 0.69), species: :parasol, seconds_to_next: 9 },
  Sowing { at: vec2(0.16, 0.3), species: :blewit, seconds_to_next: 30 },
]

// The waxcaps and the parasols are about to meet here, which makes it a good place for the lens.
pub const meeting_place = vec2(0.7, 0.55)

const least_mushrooms = 10
const most_seeds = 20

// A lawn with fewer plots than this across it may have no room for every ring, whatever its seed.
const least_breadth = 40

pub fn turned_to_fit(at: Vec2, size: Vec2) -> Vec2 {
  size * (if size.x >= size.y { at } else { vec2(at.y, at.x) })
}

// Thin patches of litter lie differently in each size of lawn, and a ring that's sown on one fails.
// So this tries seeds until it has a lawn with every ring.
pub fn grow(layout: Layout) -> Lawn {
  if min(layout.columns, layout.rows) >= least_breadth {
    for seed in 1..=most_seeds {
      // Growing is slow, and most bad seeds can be told without it.
      bare = Lawn(layout, seed)
      if not has_litter_for_every_spore(bare) { continue }

      lawn = grow_rings(bare)
      if has_every_ring(lawn) { return lawn }
    }
  }

  grow_rings(Lawn(layout, 1))
}

fn has_litter_for_every_spore(lawn: Lawn) -> Bool {
  sowings.all(sowing => {
    lawn.layout.plot_at(turned_to_fit(sowing.at, lawn.layout.size())) is some(plot)
      and lawn.soil.plots[plot].litter >= least_litter
  })
}

fn has_every_ring(lawn: Lawn) -> Bool {
  mushrooms = lawn.mushrooms()
  lawn.soil.plots.any(plot => plot.has_dead_grass)
    and Species.all.all(
      species => mushrooms.count(one => one.species == species) >= least_mushrooms
    )
}

fn grow_rings(take bare: Lawn) -> Lawn {
  var lawn = bare
  layout = lawn.layout

  // Rings take less time to fill a smaller lawn.
  scale = (F32(layout.plot_count()) / 17_000).sqrt()
  for Sowing { at, species, seconds_to_next } in sowings {
    _ = lawn.sow(turned_to_fit(at, layout.size()), species)
    lawn.run((F32(seconds_to_next) * scale).to_int_clamped(0, 100))
  }

  // It has just rained, so that the first thing that a person sees is rings of mushrooms.
  lawn.rain_on(
    layout.size() / 2,
    radius: layout.size().length() / 2,
    drops: layout.plot_count() / 3,
  )
  lawn.run(11)

  lawn
}
