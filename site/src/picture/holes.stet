// The holes that a fork has left, one to each plot.
import gpu
import graphics { RenderPass }
import shading { Quad, Rgb, Rgba, Vec2, mix, rgb, saturate, vec2 }
import ../life/lawn { Lawn }
import ./colors { dice }
import ./sight { Sight }

const open_radius: F32 = 0.19
const lip_width: F32 = 0.07

// A hole narrows during this many ticks before it closes.
const closing_ticks = 30

pub data Hole { at: Vec2, radius: F32 }

pub fn find(lawn: Lawn) -> List<Hole> {
  var holes = List<Hole>()
  for at, plot in lawn.soil.plots {
    if plot.holes_for == 0 { continue }
    holes.push(Hole {
      at: lawn.layout.center_of(at) + (dice(at).xy() - 0.5) * 0.2,
      radius: open_radius * mix(0.5, 1, saturate(F32(plot.holes_for) / closing_ticks)),
    })
  }

  holes
}

// From above, a hole has a lip of fresh earth, which is kept light enough to be seen after dark.
pub fn draw_above(edit pass: RenderPass, holes: gpu.Buffer<Hole>, sight: Sight) {
  pass.draw_quads(
    holes,
    :alpha,
    hole => hole.quad(sight),
    (pixel, hole) => {
      light = sight.light_at(hole.at) + rgb(0.4, 0.55, 0.8) * sight.night
      hole.color_at(pixel.position_2d(), rgb(0.3, 0.17, 0.07) * light, sight)
    },
  )
}

// From below, its lip catches the sky. That shows on dark earth, as its middle does on bright
// thread.
pub fn draw_below(edit pass: RenderPass, holes: gpu.Buffer<Hole>, sight: Sight) {
  pass.draw_quads(
    holes,
    :alpha,
    hole => hole.quad(sight),
    (pixel, hole) => {
      hole.color_at(pixel.position_2d(), rgb(0.26, 0.32, 0.4), sight)
    },
  )
}

fn Hole.quad(self, sight: Sight) -> Quad { Quad.square(@at, @radius + lip_width + sight.pixel) }

fn Hole.color_at(self, place: Vec2, lip: Rgb, sight: Sight) -> Rgba {
  outside = (place - @at).length() - @radius
  (lip * (1 - sight.coverage(outside))).with_alpha(sight.coverage(outside - lip_width))
}
