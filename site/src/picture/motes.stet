// Specks of light in the air, such as the puff of dust where a spore has landed.
import gpu
import graphics { RenderPass }
import shading { Quad, Rgb, Vec2, direction, exp, fract, sin, smoothstep, vec2, white }
import ../life/lawn { Landing, Standing }
import ../rules/soil { mushroom_cost }
import ./colors { dice, glow_of }
import ./sight { Sight }

const motes_per_puff = 36
const puff_ticks: F32 = 22

pub data Mote { at: Vec2, radius: F32, light: Rgb }

pub fn puffs(landings: [Landing], sight: Sight) -> List<Mote> {
  landings.flat_map(landing => puff(landing, sight))
}

fn puff(landing: Landing, sight: Sight) -> List<Mote> {
  life = (sight.tick - F32(landing.tick)) / puff_ticks
  if life >= 1 { return [] }
  List.filled_by(motes_per_puff, k => {
    luck = dice(landing.tick + k)
    flung = direction(F32(k) * 2.4) * (1 - exp(life * -5)) * (1 + luck.x * 5)
    Mote {
      at: landing.at + flung + vec2(1.5, -3) * life * luck.y,
      radius: 0.5 + luck.z * 0.6,
      light: glow_of(landing.species).mix(white, 0.2) * smoothstep(1, 0.2, life) * 3,
    }
  })
}

// Seen from below, each mushroom is a bright knot in the mat.
pub fn knots_under(mushrooms: [Standing]) -> List<Mote> {
  mushrooms.map(standing => {
    left = F32(standing.food) / mushroom_cost
    swell = smoothstep(1, 0.93, left) * smoothstep(0, 0.6, left)
    Mote {
      at: standing.at,
      radius: (0.65 + dice(standing.plot).z * 0.4) * swell,
      light: glow_of(standing.species).mix(white, 0.1) * 5,
    }
  })
}

// After dark, the spores that rise from ripe mushrooms catch their glow.
pub fn shed_by(mushrooms: [Standing], sight: Sight) -> List<Mote> {
  if sight.night == 0 { return [] }
  mushrooms.map(standing => {
    (luck, left) = (dice(standing.plot), F32(standing.food) / mushroom_cost)
    ripeness = smoothstep(0.9, 0.7, left) * smoothstep(0, 0.2, left)
    risen = fract(sight.tick * 0.016 + luck.x)
    drift = vec2(risen * 5 + sin(risen * 7 + luck.y * 30), -7) * risen
    fade = smoothstep(0, 0.15, risen) * (1 - risen)
    Mote {
      at: standing.at + drift - vec2(0, 2),
      radius: 0.45 + luck.z * 0.45,
      light: glow_of(standing.species).mix(white, 0.15) * (ripeness * fade * sight.night * 3),
    }
  })
}

pub fn draw(edit pass: RenderPass, motes: [Mote]) {
  pass.draw_quads(
    gpu.Buffer.of(motes),
    :add,
    mote => Quad.square(mote.at, mote.radius),
    (pixel, mote) => mote.light.with_alpha(smoothstep(0.5, 0, (pixel.uv - 0.5).length()).powi(5)),
  )
}
