// The page: a canvas that fills the window, with a few panels over it.
import browser
import widgets/shortcuts
import widgets/toasts
import widgets/tooltips
import ./life/fruiting { Gaps }
import ./life/hyphae { Hyphae }
import ./life/lawn { Lawn }
import ./life/meetings
import ./life/rain { Rain }
import ./page/controls
import ./page/guide { Guide }
import ./page/ledger { Label, Ledger }
import ./page/runner
import ./page/toolbar { Toolbar }
import ./rules/soil { Soil }
import ./world { World }

// Whatever the page does, thread spreads only at a growing tip, and fuses only where colonies meet.
// Only a meeting of strangers or the spade makes ground barren, and only rain wets it.
claim never uses Soil.grow except [Hyphae.enter]
claim never uses Soil.fuse except [Hyphae.enter, meetings.join]
claim never uses Soil.lay_waste except [Hyphae.enter, meetings.part_strangers, Lawn.dig]
claim never uses Lawn.dig except [World.stroke]
claim never uses Soil.water except [Rain.tick]

// Nothing outside fruiting.stet decides where a mushroom rises.
claim never uses Soil.fruit except [fruiting.fruit_by_chance, Gaps.fill]

// Only a stroke of the fork makes holes.
claim never uses Soil.fork except [Lawn.fork]
claim never uses Lawn.fork except [World.stroke]

// The lawn is mown only when a person orders it, and nothing else dries it before its time.
claim never uses Lawn.mow except [World.obey]
claim never uses Soil.dry except [Lawn.mow]

// Upkeep is charged in just one place.
claim never uses Soil.spend except [Lawn.pay_upkeep]

live is_over_lens =
  runner.shown_lens is some(shown) and controls.hover is some(pixel) and shown.is_under(pixel)

view Page() {
  var listener = shortcuts.Listener()

  <main
    class="dark"
    on.keydown={
      if @listener.press(event, controls.keys) is some(command) { controls.run_key(command, event) }
    }
  >
    <canvas
      role="img"
      class.over-lens={@is_over_lens}
      aria-label="Rings of mushrooms spreading through a lawn"
      on.mount={runner.draw_on(element)}
      on.pointerdown={controls.press(event)}
      on.pointermove={controls.move(event)}
      on.pointerup={controls.lift(event)}
      on.wheel.prevent={controls.turn_wheel(event)}
      on.pointercancel={controls.cancel(event)}
    ></canvas>
    if runner.shown_lens is some(shown)
        and shown.opening == 0
        and runner.latest?.find is some(find) {
      at = runner.label_center
      <Label class="find" caption={find} style.left="{at.x}px" style.top="{at.y}px"/>
    }
    <div class="title">
      <h1>"Rings in the Lawn"</h1>
      <p>"Tap to sow a spore. Stroke to bring rain. Drag the lens to see below."</p>
    </div>
    if runner.latest is some(latest) { <Ledger latest={latest}/> }
    if runner.has_gpu == false {
      <p class="no-gpu">"This page needs WebGPU."</p>
    } else {
      <Toolbar/>
    }
    // The keys act at the lens's center, which is hard to find once its rim has left the window.
    if controls.has_pressed_key
        and controls.settings.shows_below
        and runner.shown_lens is some(shown)
        and shown.opening > 0 {
      <div class="aim" style.left="{shown.center.x}px" style.top="{shown.center.y}px"></div>
    }
    if controls.shows_guide { <Guide on.close={controls.run(:toggle_guide)}/> }
    <toasts.ToastList class.over-guide={controls.shows_guide}/>
    <tooltips.Tooltips/>
  </main>
}
