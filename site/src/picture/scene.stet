// Draws a lawn. All that's kept on the GPU is here, and can be made again from the lawn alone.
import browser
import graphics { Frame }
import shading { black, transparent }
import ../life/lawn { Lawn, Standing }
import ./colors { develop }
import ./drops
import ./grass { Grass }
import ./maps { Maps }
import ./mat { Mat }
import ./motes
import ./mushrooms
import ./sight { Sight }

pub type Scene { maps: Maps, mat: Mat, grass: Grass, standing: List<Standing>, tick: Int }

pub fn Scene.new(lawn: Lawn) -> Scene {
  Scene {
    maps: Maps(lawn),
    mat: Mat(lawn),
    grass: Grass(lawn.layout),
    standing: lawn.mushrooms(),
    tick: lawn.now,
  }
}

pub fn Scene.catch_up(edit self, lawn: Lawn) {
  if @tick == lawn.now { return }
  @tick = lawn.now
  @maps = Maps(lawn)
  @standing = lawn.mushrooms()
  @mat.catch_up(lawn)
}

pub fn Scene.draw(self, canvas: HTMLCanvasElement, lawn: Lawn, sight: Sight, shows_below: Bool) {
  var frame = Frame(canvas)
  light = frame.render_to_texture(frame.width, frame.height, transparent, (edit pass) => {
    pass.camera = sight.camera
    if shows_below {
      @mat.draw(edit pass, lawn, @maps, sight)
    } else {
      @grass.draw(edit pass, @maps, sight)
      @mat.draw_shallow(edit pass, @maps, sight)
      mushrooms.draw(edit pass, @standing, sight)
      drops.draw(edit pass, lawn.rain.drops, sight)
    }

    motes.draw(edit pass, lawn.landings.flat_map(landing => motes.puff(landing, sight)))
  })

  frame.render_to_screen(
    black,
    (edit pass) => pass.fill(pixel => develop(light.sample(pixel.uv).rgb())),
  )
}
