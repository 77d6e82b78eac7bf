// Mushrooms. Each pushes up as a button, opens its cap, and then browns and sinks as its food rots.
import gpu
import graphics { RenderPass }
import shading {
  Quad, Rgb, Rgba, Vec2, abs, exp, mix, noise, rgb, saturate, sin, smoothstep, sqrt, vec2, vec3,
  white,
}
import ../geometry { distance_to_line }
import ../life/lawn { Standing }
import ../rules/soil { mushroom_cost, rot_rate }
import ../rules/species { Species }
import ./colors { dice, glow_of }
import ./sight { Sight }

// `radius` is the cap's, in plots, and the other sizes are in cap radii. `dome` is how high the cap
// rises, and `boss` is the bump at its top.
data Form { radius: F32, height: F32, stem_width: F32, dome: F32, boss: F32 }

table form_of(species: Species) -> Form {
  :champignon => Form { radius: 1.15, height: 1.55, stem_width: 0.15, dome: 0.66, boss: 0.16 }
  :waxcap     => Form { radius: 1.05, height: 1.5, stem_width: 0.21, dome: 0.9, boss: 0.2 }
  :blewit     => Form { radius: 1.35, height: 1.2, stem_width: 0.29, dome: 0.72, boss: 0 }
  :parasol    => Form { radius: 1.5, height: 1.9, stem_width: 0.11, dome: 0.62, boss: 0.1 }
}

data Skin { crown: Rgb, rim: Rgb, stem: Rgb, gloss: F32, scales: F32 = 0 }

fn skin_of(species: Species) -> Skin {
  match species {
    :champignon => Skin {
      crown: rgb(0.8, 0.3, 0.04),
      rim: rgb(1.5, 0.95, 0.32),
      stem: rgb(1, 0.8, 0.45),
      gloss: 0.2,
    }
    :waxcap => Skin {
      crown: rgb(0.8, 0.015, 0.012),
      rim: rgb(1.6, 0.1, 0.025),
      stem: rgb(1.3, 0.6, 0.12),
      gloss: 1,
    }
    :blewit => Skin {
      crown: rgb(0.24, 0.1, 0.45),
      rim: rgb(0.7, 0.42, 1.4),
      stem: rgb(0.7, 0.55, 1),
      gloss: 0.35,
    }
    :parasol => Skin {
      crown: rgb(1, 0.85, 0.65),
      rim: rgb(1.7, 1.65, 1.5),
      stem: rgb(0.9, 0.8, 0.65),
      gloss: 0,
      scales: 1,
    }
  }
}

// One mushroom as it stands at this moment. `size` is in plots, and `head` is where the stem meets
// the cap, in sizes from the foot with y running up. `open` and `wilt` run from 0 to 1.
data Figure {
  foot: Vec2,
  size: F32,
  head: Vec2,
  open: F32,
  wilt: F32,
  luck: F32,
  form: Form,
  skin: Skin,
  glow: Rgb,
}

fn Figure.new(standing: Standing, tick: F32) -> Figure {
  (luck, form) = (dice(standing.plot), form_of(standing.species))
  life = 1 - (F32(standing.food) - (tick - tick.floor()) * rot_rate) / mushroom_cost
  (risen, wilt) = (1 - exp(life * -22), smoothstep(0.75, 1, life))
  lean = (luck.y - 0.5) * (0.4 + wilt * 1.1)
  Figure {
    foot: standing.at,
    size: form.radius * (0.6 + luck.z * 0.6) * risen * smoothstep(1, 0.86, life),
    head: vec2(lean, 1 - wilt * 0.35) * (form.height * mix(0.3, 1, risen)),
    open: smoothstep(0.02, 0.2 + luck.x * 0.25, life),
    wilt,
    luck: luck.x * 50,
    form,
    skin: skin_of(standing.species),
    glow: glow_of(standing.species).mix(white, 0.12) * (1 - wilt),
  }
}

pub fn draw(edit pass: RenderPass, mushrooms: [Standing], sight: Sight) {
  shown =
    mushrooms.map(standing => Figure(standing, sight.tick)).filter(figure => figure.size > 0.02)
  figures = gpu.Buffer.of(shown)
  pass.draw_quads(
    figures,
    :multiply,
    figure => Quad.square(figure.shadow_center(), figure.size * 1.6),
    (pixel, figure) => figure.shadow(pixel.position_2d()).opaque(),
  )
  pass.draw_quads(
    figures,
    :alpha,
    figure => Quad.square(
      figure.foot + figure.head * vec2(0.7, -0.7) * figure.size,
      figure.size * 1.8,
    ),
    (pixel, figure) => figure.color_at(pixel.position_2d(), sight),
  )
}

// The sun is up and to the left.
fn Figure.shadow_center(self) -> Vec2 { @foot + vec2(@head.x + @head.y * 0.35, -0.1) * @size }

fn Figure.shadow(self, at: Vec2) -> Rgb {
  distance = ((at - @shadow_center()) / @size * vec2(1, 1.6)).length()
  white.mix(rgb(0.25, 0.32, 0.45), smoothstep(1.5, 0.5, distance))
}

fn Figure.color_at(self, at: Vec2, sight: Sight) -> Rgba? {
  from_foot = (at - @foot) * vec2(1, -1) / @size
  upright = (from_foot - @head).rotate(vec2(@head.y, @head.x).normalize_or_zero())
  on_cap = upright / @cap_extent(upright)
  cap = sight.coverage((on_cap.length() - 1) * @size * 0.7)

  // The stem's foot is lost among the blades of grass.
  hidden = smoothstep(0.12, 0, from_foot.y - abs(sin(from_foot.x * 17 + @luck)) * 0.14)
  stem = sight.coverage(
    (distance_to_line(from_foot, Vec2.zero(), @head) - @form.stem_width) * @size
  ) * (1 - hidden)
  if max(cap, stem) == 0 { return none }

  fresh = @stem_color(upright).mix(@cap_color(on_cap), cap / max(cap, stem))
  color = fresh.mix(rgb(0.14, 0.07, 0.025) * (0.3 + fresh.r), @wilt * 0.9)
  (color * (sight.light_at(@foot) + @glow * sight.night.powi(2) * 1.2)).with_alpha(max(cap, stem))
}

// How far the cap reaches sideways, and up or down, on the side where a point is.
fn Figure.cap_extent(self, point: Vec2) -> Vec2 {
  top = mix(0.95, @form.dome, @open) + @form.boss * exp(point.x * point.x * -12)
  vec2(mix(0.6, 1, @open), if point.y > 0 { top } else { 0.46 })
}

fn Figure.stem_color(self, point: Vec2) -> Rgb {
  roundness = 0.6 - point.x / @form.stem_width * 0.3
  @skin.stem * (saturate(roundness) * mix(0.2, 1, smoothstep(-0.45, -0.95, point.y)))
}

// `point` is 1 from the origin all around the cap's outline.
fn Figure.cap_color(self, point: Vec2) -> Rgb {
  from_top = (point - vec2(0, 0.62)) * vec2(1, 0.7)
  (outward, around) = (from_top.length(), from_top.x.atan2(0.001 - from_top.y))
  streak = noise(vec2(around * 9 + @luck, outward))
  scale = smoothstep(
    0.55,
    0.7,
    noise(vec2(around * 5 + @luck, outward * 13)) + 0.1 / (outward * outward * 8 + 0.05) - 0.08,
  )
  color = @skin.crown
    .mix(@skin.rim, smoothstep(0.05, 1.25, outward + (streak - 0.5) * 0.35))
    .mix(rgb(0.45, 0.25, 0.11), scale * @skin.scales)

  normal = vec3(point.x, point.y, sqrt(saturate(1.05 - point.length_squared()))).normalize_or_zero()
  sunward = saturate(normal.dot(vec3(-0.48, 0.55, 0.68)))
  color * (0.3 + sunward * 0.95) + white * (sunward.powi(40) * @skin.gloss)
}
