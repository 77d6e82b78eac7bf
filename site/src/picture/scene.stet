// Draws a lawn. All that's kept on the GPU is here, and can be made again from the lawn alone.
import browser
import gpu
import graphics { Frame, RenderPass, Sampler }
import shading { black, transparent }
import ../lens { Lens }
import ../life/lawn { Lawn, Standing }
import ./carriers { Carriers }
import ./colors { develop }
import ./drops
import ./flowers { Flower }
import ./glass
import ./grass { Grass }
import ./holes { Hole }
import ./maps { Maps }
import ./mat { Mat }
import ./motes
import ./mushrooms
import ./sight { Sight }

pub type Scene {
  maps: Maps,
  carriers: Carriers,
  mat: Mat,
  grass: Grass,
  flowers: gpu.Buffer<Flower>,
  holes: gpu.Buffer<Hole>,
  standing: List<Standing>,
  tick: Int,
}

pub fn Scene.new(lawn: Lawn) -> Scene {
  Scene {
    maps: Maps(lawn),
    carriers: Carriers(lawn),
    mat: Mat(lawn),
    grass: Grass(lawn.layout),
    flowers: gpu.Buffer.of(flowers.scatter(lawn.layout)),
    holes: gpu.Buffer.of(holes.find(lawn)),
    standing: lawn.mushrooms(),
    tick: lawn.now,
  }
}

pub fn Scene.catch_up(edit self, lawn: Lawn) {
  if @tick != lawn.now { @refresh(lawn) }
}

// This is also for a change that has to show before the next tick.
pub fn Scene.refresh(edit self, lawn: Lawn) {
  @tick = lawn.now
  @maps = Maps(lawn)
  @carriers = Carriers(lawn)
  @holes = gpu.Buffer.of(holes.find(lawn))
  @standing = lawn.mushrooms()
  @mat.catch_up(lawn)
}

// The smaller copies of the picture serve as blurs, which give bright things a halo.
const with_blurs = Sampler { repeats: false, most_mipmaps: 4 }

pub fn Scene.draw(self, canvas: HTMLCanvasElement, lawn: Lawn, sight: Sight, lens: Lens) {
  var frame = Frame(canvas)
  (width, height) = (frame.width, frame.height)
  above = frame.render_to_texture(width, height, transparent, sampler: with_blurs, (edit pass) => {
    if lens.opening < 1 { @draw_above(edit pass, lawn, sight) }
  })

  below = frame.render_to_texture(width, height, transparent, sampler: with_blurs, (edit pass) => {
    clip_to_lens(edit pass, lens, width, height)
    @draw_below(edit pass, lawn, glass.magnified(sight, lens))
  })

  frame.render_to_screen(black, (edit pass) => pass.fill(pixel => {
    vignette = 1.08 - (pixel.uv - 0.5).length_squared() * 1.1
    develop(glass.light_at(pixel.uv, lens, sight.night, above, below) * vignette)
  }))
}

fn Scene.draw_above(self, edit pass: RenderPass, lawn: Lawn, sight: Sight) {
  pass.camera = sight.camera
  grass.draw_turf(edit pass, @maps, sight)

  // After dark, the mat glimmers between the blades.
  if sight.night > 0.4 {
    @mat.draw_threads(edit pass, lawn, @maps, sight, (sight.night - 0.4).powi(2) * 2.6)
  }

  @grass.draw(edit pass, @maps, sight)
  holes.draw_above(edit pass, @holes, sight)
  mat.draw_pulses(edit pass, lawn.hyphae.fusions, @carriers, @maps, sight)
  flowers.draw(edit pass, @flowers, @maps, sight)
  @mat.draw_shallow(edit pass, @maps, sight)
  mushrooms.draw(edit pass, @standing, sight)
  drops.draw(edit pass, lawn.rain.drops, sight)
  motes.draw(edit pass, motes.puffs(lawn.landings, sight) + motes.shed_by(@standing, sight))
}

fn Scene.draw_below(self, edit pass: RenderPass, lawn: Lawn, sight: Sight) {
  pass.camera = sight.camera
  @mat.draw(edit pass, lawn, @maps, sight)
  holes.draw_below(edit pass, @holes, sight)
  mat.draw_pulses(edit pass, lawn.hyphae.fusions, @carriers, @maps, sight)
  motes.draw(edit pass, motes.puffs(lawn.landings, sight) + motes.knots_under(@standing))
}

// Saves the work of shading the pixels that the lens won't show.
fn clip_to_lens(edit pass: RenderPass, lens: Lens, width: Size, height: Size) {
  scale = F32(width) / lens.window.x
  (low, high) =
    ((lens.center - lens.radius()) * scale - 8, (lens.center + lens.radius()) * scale + 8)
  (left, top) = (low.x.to_int_clamped(0, width), low.y.to_int_clamped(0, height))
  (right, bottom) = (high.x.to_int_clamped(left, width), high.y.to_int_clamped(top, height))
  pass.set_scissor(left, top, right - left, bottom - top)
}
