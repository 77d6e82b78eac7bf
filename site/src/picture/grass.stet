// The grass, a blade at a time. It shows what's below it: it's dark and tall over thread that feeds
// it, a little pale over exhausted ground, bleached and flat where it has died, and missing where
// the ground is barren. After a mowing it's short and boldly striped.
import gpu
import graphics { RenderPass }
import shading { Rgb, Vec2, Vec3, abs, mix, noise, rgb, saturate, sin, smoothstep, vec2 }
import ../life/layout { Layout }
import ./colors { dice, mottle }
import ./maps { Band, Ground, Maps }
import ./sight { Sight }

const blades_per_plot = 5
const stubble_height: F32 = 0.4

// A blade has two corners at its root, two halfway up and one at its point. All the blades are
// drawn as one strip, so the first and last corners come twice, which leaves a gap from each to the
// next.
const vertices_per_blade = 7

// `luck` is three random numbers, and `clump` is one that changes slowly across the lawn.
data Blade { root: Vec2, luck: Vec3, clump: F32 }

// `across` is the distance from the blade's midline, in plots.
data OnBlade { color: Rgb, across: F32, half_width: F32 }

pub type Grass { blades: gpu.Buffer<Blade> }

// The blades are in order from far to near. Some are rooted below the picture, and reach up into
// it.
pub fn Grass.new(layout: Layout) -> Grass {
  (count, size) = (layout.plot_count() * blades_per_plot, layout.size() + 2)
  blades = gpu.Buffer.filled_by(count, k => {
    root = vec2(dice(-1 -% k).x, F32(k) / F32(count)) * size - vec2(1, 0)
    Blade { root, luck: dice(k), clump: noise(root * 0.45) * 0.45 + mottle(root * 0.07) * 0.55 }
  })

  Grass { blades }
}

pub fn draw_turf(edit pass: RenderPass, maps: Maps, sight: Sight) {
  pass.fill(pixel => turf(pixel.position_2d(), maps, sight))
}

pub fn Grass.draw(self, edit pass: RenderPass, maps: Maps, sight: Sight) {
  pass.draw(
    :triangle_strip,
    @blades.size * vertices_per_blade,
    1,
    :alpha,
    (vertex, _) => {
      blade = @blades.items()[vertex / vertices_per_blade]
      (at, on_blade) = blade.corner((vertex % vertices_per_blade).clamp(1, 5) - 1, maps, sight)
      (sight.camera.project(at), on_blade)
    },
    (_, on_blade, _) => {
      on_blade.color.with_alpha(sight.coverage(abs(on_blade.across) - on_blade.half_width))
    },
  )
}

// What shows between the blades: more grass in their shade, or else bare earth.
fn turf(at: Vec2, maps: Maps, sight: Sight) -> Rgb {
  (ground, band, grain) = (maps.ground_at(at), maps.band_at(at), mottle(at * 2.6))
  earth = rgb(0.1, 0.058, 0.028) * (0.3 + grain * 1.4) * (1 - ground.wetness * 0.5)

  // Flattened grass casts little shade, and nor does short grass.
  shaded = 0.05 + grain * 0.5 + band.deadness * 0.2
  exposure = mix(shaded, (0.5 + grain * 0.5) * sheen_at(at, 1), cut_of(band, sight))
  thatch = color_over(ground, band, grain * 0.6, 0.3) * exposure
  thatch.mix(earth, smoothstep(0.05, 0.3, ground.bareness * (0.4 + grain))) * sight.light_at(at)
}

// How freshly cut the grass looks, from 0 to 1. Dead grass lies below the mower's reach.
fn cut_of(band: Band, sight: Sight) -> F32 { sight.shortness * (1 - band.deadness) }

// A mower leaves broad stripes, which are bold at first and never quite fade.
fn sheen_at(place: Vec2, cut: F32) -> F32 {
  edge = mix(0.25, 0.06, cut)
  stripe = smoothstep(-edge, edge, sin(place.dot(vec2(0.19, 0.085))))
  mix(0.89 + stripe * 0.22, 0.68 + stripe * 0.82, cut)
}

fn color_over(ground: Ground, band: Band, luck: F32, clump: F32) -> Rgb {
  healthy = rgb(0.045, 0.19, 0.022).mix(rgb(0.17, 0.33, 0.035), clump * 0.7 + luck * 0.3)
  hunger = smoothstep(0.45, 0.05, ground.litter) * (0.36 + luck * 0.25)
  color =
    healthy.mix(rgb(0.3, 0.52, 0.1), hunger).mix(rgb(0.014, 0.115, 0.022), band.lushness * 0.92)
  living = color.mix(color * rgb(0.5, 0.74, 1), smoothstep(0, 0.6, ground.wetness))
  living.mix(rgb(0.72, 0.52, 0.17).mix(rgb(1, 0.85, 0.44), luck), band.deadness.powi(2))
}

fn Blade.corner(self, corner: Size, maps: Maps, sight: Sight) -> (Vec2, OnBlade) {
  (along, side) = (F32(corner / 2) / 2, F32(corner % 2) * 2 - 1)
  (ground, band) = (maps.ground_at(@root), maps.band_at(@root))

  // Blades also give way just in front of bare ground, which they would otherwise hide.
  bareness = max(ground.bareness, maps.ground_at(@root - vec2(0, 0.7)).bareness)
  alive = smoothstep(0.3, 0.1, bareness - @luck.z * @luck.z * 0.3)
  fed = mix(0.7, 1, saturate(ground.litter * 2.5)) + band.lushness * 0.55

  // They're shorter in front of dead grass, for the same reason.
  clearing = max(band.deadness, maps.band_at(@root - vec2(0, 1)).deadness)
  uncut = (0.6 + @luck.x * 0.9 + @clump * 0.7) * mix(fed, 0.6, clearing)
  cut = cut_of(band, sight)
  height = mix(uncut, stubble_height, cut) * alive

  // A dead blade lies over to one side, where the wind doesn't stir it.
  gust = sight.gust_at(@root) * (1 - band.deadness)
  sway = gust * 0.5 + sin(sight.seconds * 2.3 + @luck.z * 40) * 0.05 * (1 - band.deadness)
  lean = (@luck.y - 0.5) * 1.7 + sway
  upright = vec2(lean * along * (0.4 + along * 0.6), along * (lean * lean * along * 0.25 - 1))
  fallen_side: F32 = if @luck.y < 0.5 { -1 } else { 1 }
  fallen = vec2(fallen_side * 1.5, @luck.x * 0.6 - 0.7) * along
  spine = upright.mix(fallen, band.deadness) * height
  half_width = (0.1 + @luck.z * 0.07) * (1 - along * along) * alive
  across = side * (half_width + sight.pixel * alive) * (if along == 1 { 0 } else { 1 })

  // A gust shows the blades' pale sides.
  exposure = (0.28 + along * (0.55 + @luck.x * 1.1 + gust * 0.35)) * sheen_at(@root, cut)
  foxfire =
    maps.mat_at(@root).rgb() * (sight.night.powi(5) * (1.05 - along) * @luck.y.powi(3) * 0.16)
  color = color_over(ground, band, @luck.z, @clump) * sight.light_at(@root) * exposure + foxfire
  sideways = vec2(1, lean * along).mix(vec2(0.3, fallen_side), band.deadness)
  (@root + spine + sideways * across, OnBlade { color, across, half_width })
}
