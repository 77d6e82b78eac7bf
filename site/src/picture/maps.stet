// The soil as three small textures, which is how every shader learns what's in the ground.
import graphics { Sampler, Texture }
import shading { Rgba, Vec2, rgba, saturate, transparent, vec2 }
import ../life/lawn { Lawn }
import ../life/layout { Layout }
import ../rules/plot { Plot }
import ../rules/soil { bleaching_ticks, most_thread, soaked_ticks }
import ./colors { glow_of }

// Each of these runs from 0 to 1. `feeding` is how busily the thread below is feeding.
pub data Ground { litter: F32, feeding: F32, wetness: F32, bareness: F32 }

// What the thread has done to the grass above it. These too run from 0 to 1.
pub data Band { lushness: F32, deadness: F32 }

pub type Maps { size: Vec2, ground: Texture, band: Texture, mat: Texture }

pub fn Maps.new(lawn: Lawn) -> Maps {
  Maps {
    size: lawn.layout.size(),
    ground: softened(lawn.soil.plots.map(plot => ground_texel(plot).to_bytes()), lawn.layout),
    band: softened(lawn.soil.plots.map(plot => band_texel(plot).to_bytes()), lawn.layout),
    mat: softened(lawn.soil.plots.map(plot => mat_texel(plot).to_bytes()), lawn.layout),
  }
}

pub fn Maps.ground_at(self, place: Vec2) -> Ground {
  texel = @ground.sample(place / @size)
  Ground { litter: texel.r, feeding: texel.g, wetness: texel.b, bareness: texel.a }
}

pub fn Maps.band_at(self, place: Vec2) -> Band {
  texel = @band.sample(place / @size)
  Band { lushness: texel.r, deadness: texel.g }
}

// The color is the thread's glow. The alpha is its vigor, which falls to 0 as it dies back.
pub fn Maps.mat_at(self, place: Vec2) -> Rgba { @mat.sample(place / @size) }

fn feeding_in(plot: Plot) -> F32 {
  saturate(F32(plot.thread?.age else 0) / 20) * saturate(F32(plot.litter) / 80)
}

fn ground_texel(plot: Plot) -> Rgba {
  // Grass comes back during the last 20 seconds of healing.
  bareness = saturate(F32(plot.barren_for) / 200)
  rgba(F32(plot.litter) / 400, feeding_in(plot), F32(plot.wet_for) / soaked_ticks, bareness)
}

// A Waxcap passes nothing on to the grass, so it leaves no band.
fn band_texel(plot: Plot) -> Rgba {
  lushness = if plot.thread?.species == :waxcap { 0 } else { feeding_in(plot) }
  rgba(lushness, F32(plot.bleaching) / bleaching_ticks, 0, 1)
}

fn mat_texel(plot: Plot) -> Rgba {
  thread = plot.thread else return transparent
  vigor = saturate(F32(plot.litter + thread.food) / 150)
  density = F32(thread.food) / most_thread * saturate(F32(thread.age) / 20)
  (glow_of(thread.species) * vigor * density).with_alpha(vigor)
}

const as_data = Sampler { repeats: false, srgb: false, mipmaps: false }

// Blurs the plots a little, at three texels to each, so that their square corners don't show.
fn softened(texels: [u32], layout: Layout) -> Texture {
  sharp = graphics.create_texture(texels, layout.columns, sampler: as_data)
  reach = vec2(0.42, 0.42) / layout.size()
  graphics.create_texture_by_drawing(
    layout.columns * 3,
    layout.rows * 3,
    transparent,
    (edit pass) => pass.fill_with_alpha(:replace, pixel => {
      var sum = transparent
      for corner in [vec2(1, 1), vec2(1, -1), vec2(-1, 1), vec2(-1, -1)] {
        sum += sharp.sample(pixel.uv + corner * reach)
      }

      sum / 4
    }),
    sampler: as_data,
  )
}
