// Keeps the world running, and draws it on each frame.
import browser
import gpu
import graphics
import shading { Vec2, vec2 }
import widgets/toasts
import ../lens { Lens, Panel, Panels }
import ../life/layout { Layout }
import ../life/opening
import ../picture/scene { Scene }
import ../rules/soil { Obstacle }
import ../survey { Survey }
import ../world { World }
import ./controls

// Figures that changed on every frame couldn't be read.
const survey_milliseconds = 190.0

// A hidden tab gets no frames, and shouldn't make up for them when it's shown again.
const longest_frame_milliseconds = 250.0

var screen: HTMLCanvasElement? = none
pub var has_gpu: Bool? = none
var gpus_lost = 0

// The world belongs to the task that runs it, which copies out what the rest of the page shows.
pub var shown_lens: Lens? = none
pub var label_center = Vec2.zero()
pub var latest: Survey? = none

pub fn draw_on(canvas: HTMLCanvasElement) { @screen = canvas }

// A browser may take its GPU away, as after a long sleep, and then have none for a while.
task find_gpu {
  loop {
    @has_gpu = await gpu.start()
    if @has_gpu == true {
      await gpu.lost()
      @has_gpu = none
      @gpus_lost += 1
    }

    await sleep(2s)
  }
}

// The world outlasts a lost GPU. Only its scene has to be made again.
task play {
  run while @screen is some(canvas)

  await wait_for_gpu()
  var world = World(opening.grow(Layout.fitting(size_of(canvas))), size_of(canvas))
  loop {
    await run_scene(edit world, canvas)
    await wait_for_gpu()
  }
}

// There's no picture meanwhile, so whatever a person does to the lawn is done blind, and is
// dropped.
fn wait_for_gpu() {
  while @has_gpu != true {
    await sleep(20ms)
    controls.drop_blind_orders()
  }
}

// This returns when the GPU is lost.
fn run_scene(edit world: World, canvas: HTMLCanvasElement) {
  lost_before = @gpus_lost
  var scene = Scene(world.garden.lawn)
  var last_frame = await Window.next_frame(), next_survey = 0.0
  loop {
    now = await Window.next_frame()
    if @gpus_lost != lost_before { return }

    graphics.resize_to_display(canvas)
    world.resize(size_of(canvas))
    panels = measure_panels(canvas)
    pass_on_controls(edit world, edit scene)
    world.keep_lens_in_reach(panels)
    world.advance(F32(min(now - last_frame, longest_frame_milliseconds) / 1000.0))
    last_frame = now

    scene.catch_up(world.garden.lawn)
    scene.draw(canvas, world.garden.lawn, world.sight(canvas.height), world.lens)
    if now >= next_survey {
      (@latest, next_survey) = (world.survey(), now + survey_milliseconds)
    }

    has_advice = @latest?.find?.advice is not none
    (@shown_lens, @label_center) = (world.lens, world.lens.label_center(panels, has_advice))
  }
}

fn pass_on_controls(edit world: World, edit scene: Scene) {
  world.settings = controls.settings
  for order in controls.take_orders() {
    outcome = world.obey(order)
    if outcome.obstacle is some(obstacle) { toasts.show(why_spore_failed(obstacle), duration: 3s) }
    match outcome.scene {
      :keep => {}
      :refresh => scene.refresh(world.garden.lawn)
      :remake => scene = Scene(world.garden.lawn)
    }

    if outcome.ends_pause { controls.resume() }
  }
}

fn size_of(canvas: HTMLCanvasElement) -> Vec2 {
  vec2(F32(max(canvas.client_width, 1)), F32(max(canvas.client_height, 1)))
}

// The style sheet places the panels, and their sizes follow the window and the news.
fn measure_panels(canvas: HTMLCanvasElement) -> Panels {
  upper = [box_of(".title"), box_of(".ledger")].filter_map(box => box).map(box => {
    Panel { left: F32(box.left), right: F32(box.right), bottom: F32(box.bottom) }
  })

  Panels { upper, toolbar_top: box_of(".toolbar").map(box => F32(box.top)) else size_of(canvas).y }
}

fn box_of(selector: Str) -> DOMRect? {
  document.query_selector(selector)?.get_bounding_client_rect()
}

table why_spore_failed(obstacle: Obstacle) -> Str {
  :occupied               => "There's thread here already. Try a stroke of rain."
  :stranger               => "That's too close to a stranger."
  :barren                 => "Nothing grows on barren ground."
  :exhausted or :too_poor => "This ground is exhausted. Try greener grass."
}
