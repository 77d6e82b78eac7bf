// Daisies and buttercups. They open only on rich ground with no fungus, so they show where a spore
// will do well.
import gpu
import graphics { RenderPass }
import shading { Quad, Rgba, Vec2, abs, cos, mix, noise, rgb, smoothstep, vec2 }
import ../life/layout { Layout }
import ./colors { dice }
import ./maps { Maps }
import ./sight { Sight }

pub data Flower { at: Vec2, radius: F32, is_daisy: Bool }

// They grow in drifts, each mostly of one kind.
pub fn scatter(layout: Layout) -> List<Flower> {
  var flowers = List<Flower>()
  for k in 0..layout.plot_count() / 10 {
    luck = dice(k)
    at = luck.xy() * layout.size()
    if noise(at * 0.09 + 7) < 0.62 + luck.z * 0.3 { continue }
    is_daisy = noise(at * 0.06) > 0.35
    flowers.push(Flower {
      at,
      radius: (0.5 - luck.z * 0.15) * (if is_daisy { 1.35 } else { 1 }),
      is_daisy,
    })
  }

  flowers
}

pub fn draw(edit pass: RenderPass, flowers: gpu.Buffer<Flower>, maps: Maps, sight: Sight) {
  pass.draw_quads(
    flowers,
    :alpha,
    flower => flower.quad(maps, sight),
    (pixel, flower) => flower.color_at(pixel.uv * 2 - 1, sight),
  )
}

fn Flower.quad(self, maps: Maps, sight: Sight) -> Quad {
  ground = maps.ground_at(@at)
  open = smoothstep(0.3, 0.45, ground.litter) * smoothstep(0.7, 0, ground.feeding + ground.bareness)
  sway = vec2(sight.gust_at(@at) * 0.5, 0)
  Quad.rectangle(@at + sway, vec2(2, 1.6) * (@radius * open), sway.x)
}

// `point` runs from -1 to 1 across the flower.
fn Flower.color_at(self, point: Vec2, sight: Sight) -> Rgba {
  (outward, around) = (point.length(), point.y.atan2(point.x + 1e-6) + @at.x)
  petals: F32 = if @is_daisy { 11 } else { 5 }
  edge = mix(0.62, 0.95, abs(cos(around * petals / 2)))
  petal = if @is_daisy { rgb(1.3, 1.3, 1.2) } else { rgb(1.5, 0.95, 0.03) }
  color = rgb(1.2, 0.55, 0.02).mix(petal, smoothstep(0.24, 0.36, outward))
  (color * sight.light_at(@at)).with_alpha(sight.coverage((outward - edge) * @radius))
}
