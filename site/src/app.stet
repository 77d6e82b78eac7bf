// The page. It keeps the world running, and draws it on each frame.
import browser
import gpu
import graphics
import shading { Vec2, vec2 }
import ./life/layout { Layout }
import ./life/opening
import ./picture/scene { Scene }
import ./world { World }

var screen: HTMLCanvasElement? = none
var has_gpu: Bool? = none
var shows_below = false

// A browser may take its GPU away, as after a long sleep, and then have none for a while.
task find_gpu {
  loop {
    @has_gpu = await gpu.start()
    if @has_gpu == true {
      await gpu.lost()
      @has_gpu = none
    }

    await sleep(2s)
  }
}

task play {
  run while @has_gpu == true and @screen is some(canvas)

  var world = World(opening.grow(Layout.fitting(size_of(canvas))), size_of(canvas))
  var scene = Scene(world.lawn)
  var last_frame = await Window.next_frame()
  loop {
    now = await Window.next_frame()
    graphics.resize_to_display(canvas)
    world.resize(size_of(canvas))

    // A hidden tab gets no frames, so the gap is limited.
    world.advance(F32(min(now - last_frame, 250.0) / 1000.0))
    last_frame = now
    scene.catch_up(world.lawn)
    scene.draw(canvas, world.lawn, world.sight(canvas.height), @shows_below)
  }
}

fn size_of(canvas: HTMLCanvasElement) -> Vec2 {
  vec2(F32(max(canvas.client_width, 1)), F32(max(canvas.client_height, 1)))
}

view Page() {
  <main>
    <canvas role="img" aria-label="Rings of fungus in a lawn" on.mount={@screen = element}></canvas>
    <button aria-pressed={@shows_below} on.click={@shows_below = not @shows_below}>
      "Look below"
    </button>
    if @has_gpu == false { <p>"This page needs WebGPU."</p> }
  </main>
}
