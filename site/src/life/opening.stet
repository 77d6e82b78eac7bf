// The lawn that the page opens on, which has been growing for a while.
import shading { Vec2, vec2 }
import ../rules/species { Species }
import ./lawn { Lawn }
import ./layout { Layout }

// `at` runs from 0 to 1 along the lawn's longer side, and then along its shorter one.
data Sowing { at: Vec2, species: Species, seconds_to_next: Int }

// These are timed so that one pair of kin has fused, and some strangers have just met.
const sowings = [
  Sowing { at: vec2(0.36, 0.52), species: :champignon, seconds_to_next: 10 },
  Sowing { at: vec2(0.62, 0.42), species: :waxcap, seconds_to_next: 10 },
  Sowing { at: vec2(0.17, 0.66), species: :champignon, seconds_to_next: 5 },
  Sowing { at: vec2(0.79, 0.72), species: :parasol, seconds_to_next: 7 },
  Sowing { at: vec2(0.14, 0.25), species: :blewit, seconds_to_next: 17 },
]

const seed = 1

pub fn grow(layout: Layout) -> Lawn {
  // Rings take less time to fill a smaller lawn.
  scale = (F32(layout.plot_count()) / 17_000).sqrt()
  var lawn = Lawn(layout, seed)
  for Sowing { at, species, seconds_to_next } in sowings {
    turned = if layout.columns >= layout.rows { at } else { vec2(at.y, at.x) }
    _ = lawn.sow(turned * layout.size(), species)
    lawn.run((F32(seconds_to_next) * scale).to_int_clamped(0, 100))
  }

  // It has just rained, so that the first thing that a person sees is rings of mushrooms.
  lawn.rain_on(
    layout.size() / 2,
    radius: layout.size().length() / 2,
    drops: layout.plot_count() / 4,
  )
  lawn.run(8)

  lawn
}
