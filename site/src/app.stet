// The page. It keeps the world running, and draws it on each frame.
import browser
import gpu
import graphics
import shading { Vec2, vec2 }
import widgets/toasts
import ./lens { Lens }
import ./life/layout { Layout }
import ./life/opening
import ./page/controls
import ./page/ledger { Label, Ledger }
import ./page/toolbar { Toolbar }
import ./picture/scene { Scene }
import ./rules/soil { Obstacle }
import ./survey { Survey }
import ./world { World }

// Figures that changed on every frame couldn't be read.
const survey_milliseconds = 190.0

var screen: HTMLCanvasElement? = none
var has_gpu: Bool? = none

// The world belongs to the task that runs it, which copies out what the rest of the page shows.
var shown_lens: Lens? = none
var latest: Survey? = none

live is_over_lens =
  @shown_lens is some(shown) and controls.hover is some(pixel) and shown.is_under(pixel)

// A browser may take its GPU away, as after a long sleep, and then have none for a while.
task find_gpu {
  loop {
    @has_gpu = await gpu.start()
    if @has_gpu == true {
      await gpu.lost()
      @has_gpu = none
    }

    await sleep(2s)
  }
}

task play {
  run while @has_gpu == true and @screen is some(canvas)

  var world = World(opening.grow(Layout.fitting(size_of(canvas))), size_of(canvas))
  var scene = Scene(world.lawn)
  var last_frame = await Window.next_frame(), next_survey = 0.0
  loop {
    now = await Window.next_frame()
    graphics.resize_to_display(canvas)
    world.resize(size_of(canvas))
    world.shows_below = controls.shows_below
    for order in controls.take_orders() {
      if world.obey(order) is some(obstacle) {
        toasts.show(why_spore_failed(obstacle), duration: 3s)
      }
    }

    // A hidden tab gets no frames, so the gap is limited.
    world.advance(F32(min(now - last_frame, 250.0) / 1000.0))
    last_frame = now
    scene.catch_up(world.lawn)
    scene.draw(canvas, world.lawn, world.sight(canvas.height), world.lens)
    @shown_lens = world.lens
    if now >= next_survey {
      (@latest, next_survey) = (world.survey(), now + survey_milliseconds)
    }
  }
}

fn size_of(canvas: HTMLCanvasElement) -> Vec2 {
  vec2(F32(max(canvas.client_width, 1)), F32(max(canvas.client_height, 1)))
}

table why_spore_failed(obstacle: Obstacle) -> Str {
  :occupied               => "There's thread here already. Try a stroke of rain."
  :stranger               => "That's too close to a stranger."
  :barren                 => "Nothing grows on barren ground."
  :exhausted or :too_poor => "This ground is exhausted. Try greener grass."
}

view Page() {
  <main class="dark">
    <canvas
      role="img"
      class.over-lens={@is_over_lens}
      aria-label="Rings of mushrooms spreading through a lawn"
      on.mount={@screen = element}
      on.pointerdown={controls.press(event)}
      on.pointermove={controls.move(event)}
      on.pointerup={controls.lift(event)}
      on.pointercancel={controls.cancel(event)}
    ></canvas>
    if @shown_lens is some(shown) and shown.opening == 0 and @latest?.find is some(find) {
      at = shown.label_center()
      <Label class="find" caption={find} style.left="{at.x}px" style.top="{at.y}px"/>
    }
    <div class="title">
      <h1>"Rings in the Lawn"</h1>
      <p>"Tap to sow a spore. Stroke to bring rain. Drag the lens to see below."</p>
    </div>
    if @latest is some(latest) { <Ledger latest={latest}/> }
    if @has_gpu == false { <p class="no-gpu">"This page needs WebGPU."</p> } else { <Toolbar/> }
    <toasts.ToastList/>
  </main>
}
