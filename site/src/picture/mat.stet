// The luminous mat of threads below the grass, and the dark earth that it grows through.
import gpu
import graphics { RenderPass }
import shading {
  Quad, Rgb, Vec2, abs, black, direction, exp, floor, noise, rgb, saturate, sin, smoothstep, vec2,
  white,
}
import ../geometry { distance_to_line }
import ../life/hyphae { Fusion, Strand }
import ../life/lawn { Lawn, ticks_per_sweep }
import ./carriers { Carriers }
import ./colors { dice, glow_of, mottle }
import ./maps { Maps }
import ./sight { Sight }

// There are too many strands to send to the GPU for each frame. So they're all sent after a sweep,
// and a frame sends only those that have grown since.
pub type Mat { settled: gpu.Buffer<Strand>, sweep: Int, shallow: List<Strand> }

// A spore's first threads run over the surface, out to this radius, and take this long to sink.
const shallow_radius: F32 = 8
const sinking_ticks: F32 = 70

pub fn Mat.new(lawn: Lawn) -> Mat {
  Mat {
    settled: gpu.Buffer.of(lawn.hyphae.strands),
    sweep: lawn.now / ticks_per_sweep,
    shallow: shallow_strands(lawn),
  }
}

pub fn Mat.catch_up(edit self, lawn: Lawn) {
  if @sweep == lawn.now / ticks_per_sweep {
    @shallow = shallow_strands(lawn)
  } else {
    self = Mat(lawn)
  }
}

fn shallow_strands(lawn: Lawn) -> List<Strand> {
  lawn.hyphae.strands.filter(strand => {
    strand.radius < shallow_radius and strand.begun > F32(lawn.now) - sinking_ticks
  })
}

// Draws the threads that can be seen from above, so that a tap shows what it has started.
pub fn Mat.draw_shallow(self, edit pass: RenderPass, maps: Maps, sight: Sight) {
  sinking = @shallow.map(strand => {
    depth = max(strand.radius / shallow_radius, (sight.tick - strand.begun) / sinking_ticks)
    Strand { ..strand, width: strand.width * smoothstep(1, 0.5, depth) }
  })

  draw_strands(edit pass, gpu.Buffer.of(sinking), maps, sight, 1)
}

pub fn Mat.draw(self, edit pass: RenderPass, lawn: Lawn, maps: Maps, sight: Sight) {
  pass.fill(pixel => earth(pixel.position_2d(), maps, sight))
  @draw_threads(edit pass, lawn, maps, sight, 1)
}

pub fn Mat.draw_threads(
  self,
  edit pass: RenderPass,
  lawn: Lawn,
  maps: Maps,
  sight: Sight,
  brightness: F32,
) {
  fresh = gpu.Buffer.of(lawn.hyphae.strands[@settled.size..])
  draw_strands(edit pass, @settled, maps, sight, brightness)
  draw_strands(edit pass, fresh, maps, sight, brightness)
}

pub fn draw_pulses(
  edit pass: RenderPass,
  fusions: [Fusion],
  carriers: Carriers,
  maps: Maps,
  sight: Sight,
) {
  pass.draw_quads(
    gpu.Buffer.of(fusions),
    :add,
    fusion => Quad.square(fusion.at, pulse_reach + 4),
    (pixel, fusion) => pulse(pixel.position_2d(), fusion, carriers, maps, sight).opaque(),
  )
}

// Rich earth is brown and flecked with litter, exhausted earth is a cold black, and barren earth is
// like ash. Rain soaks into it as a deep blue.
fn earth(at: Vec2, maps: Maps, sight: Sight) -> Rgb {
  (ground, glow, grain) = (maps.ground_at(at), maps.mat_at(at).rgb(), mottle(at * 0.9))
  loam =
    rgb(0.001, 0.0015, 0.004).mix(rgb(0.007, 0.004, 0.0035), smoothstep(0.1, 0.6, ground.litter))
  ash = rgb(0.06, 0.055, 0.058) * ground.bareness * (0.15 + smoothstep(0.5, 0.62, mottle(at * 3.5)))
  litter = (rgb(0.05, 0.024, 0.009) + glow * 0.12) * fleck(at, ground.litter, sight)
  damp = rgb(0, 0.002, 0.009) * ground.wetness
  (loam + ash + damp) * (0.3 + grain * 1.4) + litter + glow * 0.008
}

// Each square of a tilted grid holds one scrap of dead leaf, which shrinks as the litter is eaten.
fn fleck(at: Vec2, litter: F32, sight: Sight) -> F32 {
  tilted = at.rotate(vec2(0.8, 0.6))
  square = tilted.map(floor)
  luck = dice(square.x.to_int_clamped(-2000, 2000) * 4001 + square.y.to_int_clamped(-2000, 2000))
  offset = (tilted - square - 0.25 - luck.xy() * 0.5).rotate(direction(luck.z * 40))
  size = saturate(litter * 1.3 - luck.z) * 0.27
  sight.coverage((offset * vec2(1, 2.2)).length() - size) * saturate(size * 8)
}

// The corners of the two triangles that make a quad.
const corners = [vec2(-1, -1), vec2(1, -1), vec2(-1, 1), vec2(-1, 1), vec2(1, -1), vec2(1, 1)]

// A point near a strand. `at` and `tip` are measured from the strand's start.
data OnStrand { at: Vec2, tip: Vec2, width: F32, color: Rgb, spark: Rgb }

// Drawing triangles in place of quads lets a strand's color be worked out at its corners alone.
fn draw_strands(
  edit pass: RenderPass,
  strands: gpu.Buffer<Strand>,
  maps: Maps,
  sight: Sight,
  brightness: F32,
) {
  pass.draw(
    :triangles,
    strands.size * 6,
    1,
    :max,
    (vertex, _) => {
      strand = strands.items()[vertex / 6]
      (quad, corner) =
        (Quad.stroke(strand.from, strand.to, 0.15 + sight.pixel), corners[vertex % 6])
      at = quad.center + quad.across * corner.x + quad.down * corner.y
      (sight.camera.project(at), on_strand(strand, at, maps, sight))
    },
    (_, point, _) => (point.light(sight) * brightness).opaque(),
  )
}

fn on_strand(strand: Strand, at: Vec2, maps: Maps, sight: Sight) -> OnStrand {
  age = sight.tick - strand.begun
  grown = age / (strand.finished - strand.begun)

  // A new strand is bright before the map has caught up with it, and fades as its plot starves.
  youth = exp(age * -0.025)
  vigor = max(smoothstep(0, 1, maps.mat_at(strand.to).a), youth)

  // Waves of food run back along the threads, from the tips toward the middle.
  flow = 1 + sin((sight.tick * 2 + strand.begun) * 0.08 + noise(at * 0.25) * 9) * 0.4
  color = glow_of(strand.species).mix(white, youth * youth * 0.25)
  OnStrand {
    at: at - strand.from,
    tip: (strand.to - strand.from) * saturate(grown),
    width: strand.width,
    color: color * (vigor * flow * (0.6 + youth) * strand.width * (1 + strand.width * 1.6)),
    spark: color * (smoothstep(1.15, 1, grown) * strand.width * 6),
  }
}

fn OnStrand.light(self, sight: Sight) -> Rgb {
  line =
    sight.coverage(distance_to_line(@at, Vec2.zero(), @tip) - @width * min(0.04, sight.pixel * 0.8))
  @color * line + @spark * smoothstep(0.07 + @width * 0.08, 0, (@at - @tip).length())
}

const pulse_reach: F32 = 26

// When two colonies fuse, a wave of light spreads through both from the place where they met.
fn pulse(at: Vec2, fusion: Fusion, carriers: Carriers, maps: Maps, sight: Sight) -> Rgb {
  radius = (sight.tick - F32(fusion.tick)) * 0.6
  distance = (at - fusion.at).length()
  wave = smoothstep(3.5, 0, abs(distance - radius)) * smoothstep(pulse_reach, 4, radius)

  // Most pixels are off the crest, and needn't look at the plots around them.
  if wave == 0 { return black }
  carried = maps.mat_at(at).a * carriers.share_at(at, fusion)
  glow_of(fusion.species).mix(white, 0.15) * (wave * carried * 0.7)
}
