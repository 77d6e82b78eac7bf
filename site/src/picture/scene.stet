// Draws a lawn. All that's kept on the GPU is here, and can be made again from the lawn alone.
import browser
import graphics { Frame }
import shading { black, transparent }
import ../life/lawn { Lawn }
import ./colors { develop }
import ./maps { Maps }
import ./mat { Mat }
import ./sight { Sight }

pub type Scene { maps: Maps, mat: Mat, tick: Int }

pub fn Scene.new(lawn: Lawn) -> Scene { Scene { maps: Maps(lawn), mat: Mat(lawn), tick: lawn.now } }

pub fn Scene.catch_up(edit self, lawn: Lawn) {
  if @tick == lawn.now { return }
  @tick = lawn.now
  @maps = Maps(lawn)
  @mat.catch_up(lawn)
}

pub fn Scene.draw(self, canvas: HTMLCanvasElement, lawn: Lawn, sight: Sight) {
  var frame = Frame(canvas)
  below = frame.render_to_texture(frame.width, frame.height, transparent, (edit pass) => {
    @mat.draw(edit pass, lawn, @maps, sight)
  })

  frame.render_to_screen(
    black,
    (edit pass) => pass.fill(pixel => develop(below.sample(pixel.uv).rgb())),
  )
}
