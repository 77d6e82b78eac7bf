// Raindrops: a streak while each one falls, and a ripple where it lands.
import gpu
import graphics { RenderPass }
import shading { Quad, Vec2, abs, rgb, saturate, vec2 }
import ../geometry { distance_to_line }
import ../life/rain { Drop, fall_ticks, splash_ticks }
import ./sight { Sight }

// How far a drop falls in one tick, in plots.
const fall = vec2(0.9, 4.5)
const widest_ripple: F32 = 1.3

pub fn draw(edit pass: RenderPass, drops: [Drop], sight: Sight) {
  in_sight = drops.filter(drop => -fall_ticks < sight.tick - drop.lands < splash_ticks)
  pass.draw_quads(
    gpu.Buffer.of(in_sight),
    :alpha,
    drop => if sight.tick < drop.lands {
      Quad.stroke(head_of(drop, sight) - fall, head_of(drop, sight), 0.05 + sight.pixel)
    } else {
      Quad.square(drop.at, widest_ripple + 0.3)
    },
    (pixel, drop) => {
      at = pixel.position_2d()
      alpha = if sight.tick < drop.lands {
        streak(at, drop, sight)
      } else {
        ripple(at, drop, sight)
      }

      (rgb(0.8, 1.1, 1.6) * sight.light_at(drop.at)).with_alpha(alpha)
    },
  )
}

fn head_of(drop: Drop, sight: Sight) -> Vec2 { drop.at - fall * (drop.lands - sight.tick) }

fn streak(at: Vec2, drop: Drop, sight: Sight) -> F32 {
  head = head_of(drop, sight)
  fade = saturate(1 - (at - head).length() / fall.length())
    * (1 - (drop.lands - sight.tick) / fall_ticks)
  sight.coverage(distance_to_line(at, head - fall, head) - 0.04) * fade
}

fn ripple(at: Vec2, drop: Drop, sight: Sight) -> F32 {
  spread = (sight.tick - drop.lands) / splash_ticks
  distance = ((at - drop.at) * vec2(1, 1.7)).length()
  sight.coverage(abs(distance - (0.15 + spread * 0.85) * widest_ripple) - 0.04)
    * (1 - spread).powi(2) * 0.7
}
