// The buttons' commands, the keys and the pointers. This keeps what a person has chosen, and what
// they've done to the lawn since the last frame.
import shading { Vec2, vec2 }
import extra/gestures { Motion }
import widgets/shortcuts
import widgets/toasts
import ../rules/species { Species }
import ../world { Order, Settings, Tool }

// What a button or a key does.
pub type Command =
  | choose_spores(Species)
  | choose_tool(Tool)
  | toggle_below
  | toggle_weather
  | toggle_pause
  | toggle_fast
  | toggle_guide
  | start_over
  | move_lens(Vec2)
  | zoom_at_lens(scale: F64)
  | pan(Vec2)
  | sow_under_lens
  | use_under_lens(Tool)
  | mow

const lens_step: F32 = 24
const pan_step: F32 = 70

// Two presses double the picture's size.
const zoom_step = 1.414

// The guide lists these.
pub const listed_keys: List<shortcuts.Command<Command>> = [
  shortcut("1", "Champignon spores", :choose_spores(:champignon)),
  shortcut("2", "Waxcap spores", :choose_spores(:waxcap)),
  shortcut("3", "Blewit spores", :choose_spores(:blewit)),
  shortcut("4", "Parasol spores", :choose_spores(:parasol)),
  shortcut("left", "Move the lens left", :move_lens(vec2(-lens_step, 0))),
  shortcut("right", "Move the lens right", :move_lens(vec2(lens_step, 0))),
  shortcut("up", "Move the lens up", :move_lens(vec2(0, -lens_step))),
  shortcut("down", "Move the lens down", :move_lens(vec2(0, lens_step))),
  shortcut("plus", "Look closer", :zoom_at_lens(zoom_step)),
  shortcut("-", "Step back", :zoom_at_lens(1.0 / zoom_step)),
  shortcut("shift+left", "Move the view left", :pan(vec2(pan_step, 0))),
  shortcut("shift+right", "Move the view right", :pan(vec2(-pan_step, 0))),
  shortcut("shift+up", "Move the view up", :pan(vec2(0, pan_step))),
  shortcut("shift+down", "Move the view down", :pan(vec2(0, -pan_step))),
  shortcut("s", "Sow under the lens", :sow_under_lens),
  shortcut("r", "Rain under the lens", :use_under_lens(:rain)),
  shortcut("d", "Dig under the lens", :use_under_lens(:spade)),
  shortcut("k", "Fork under the lens", :use_under_lens(:fork)),
  shortcut("m", "Mow the whole lawn", :mow),
  shortcut("b", "Look below", :toggle_below),
  shortcut("p", "Pause", :toggle_pause),
  shortcut("f", "Speed up", :toggle_fast),
]

// On many keyboards + is typed with Shift, which the listener counts as another key.
pub const keys = listed_keys + [shortcut("shift+plus", "Look closer", :zoom_at_lens(zoom_step))]

fn shortcut(key: shortcuts.Keys, label: Str, command: Command) -> shortcuts.Command<Command> {
  shortcuts.Command { id: command, label, keys: key }
}

const offer_time = 10s

pub var spores = Species.champignon
pub var tool = Tool.rain
pub var settings = Settings {}
pub var shows_guide = false
pub var hover: Vec2? = none
pub var has_pressed_key = false

var orders: List<Order> = []
var pointers = gestures.Pointers()

// Two fingers never lift at quite the same moment, and nor do Shift and the button. So a pinch or a
// pan lasts until the next press.
var is_panning = false

// The page's own handler wouldn't hear a key that's pressed in the guide.
task wait_for_a_key {
  while not @has_pressed_key { @has_pressed_key = await Window.wait_for_input(false) }
}

pub fn run(command: Command) {
  match command {
    :choose_spores(chosen) => @spores = chosen
    :choose_tool(chosen) => @tool = chosen
    :toggle_below => @settings.shows_below = not @settings.shows_below
    :toggle_weather => @settings.has_weather = not @settings.has_weather
    :toggle_pause => @settings.is_paused = not @settings.is_paused
    :toggle_fast => @settings.is_fast = not @settings.is_fast
    :toggle_guide => @shows_guide = not @shows_guide
    :start_over => start_over()
    :move_lens(offset) => @orders.push(:move_lens(offset))
    :zoom_at_lens(scale) => @orders.push(:zoom_at_lens(scale))
    :pan(shift) =>
      @orders.push(:move_view(Motion { x: 0.0, y: 0.0, dx: F64(shift.x), dy: F64(shift.y) }))
    :sow_under_lens => @orders.push(:sow_under_lens(@spores))
    :use_under_lens(chosen) => @orders.push(:use_under_lens(chosen))
    :mow => @orders.push(:mow)
  }
}

// A key that's held repeats its command, unless that would switch something back and forth.
pub fn run_key(command: Command, event: KeyEvent) {
  is_switch =
    command is :toggle_below | :toggle_weather | :toggle_pause | :toggle_fast | :toggle_guide
  if not (is_switch and event.repeat) { run(command) }
}

// Another press takes the notice away and shows it afresh, and the world keeps the same old lawn.
action start_over() {
  restart if running

  @orders.push(:start_over(Random.below(1_000_000)))

  // A toast's own time would stand still while the pointer is on it.
  is_taken = await race(
    () => await toasts.show_with_button("New lawn", "Bring back the old lawn", duration: 0s),
    () => {
      await sleep(offer_time)
      false
    },
  )

  @orders.push(if is_taken { :bring_back } else { :let_go })
}

// Whether a command's button is down. It's none for one that doesn't stay down.
pub fn is_on(command: Command) -> Bool? {
  match command {
    :choose_spores(chosen) => @spores == chosen
    :choose_tool(chosen) => @tool == chosen
    :toggle_below => @settings.shows_below
    :toggle_weather => @settings.has_weather
    :toggle_pause => @settings.is_paused
    :toggle_fast => @settings.is_fast
    else => none
  }
}

pub fn resume() { @settings.is_paused = false }

pub fn drop_blind_orders() { @orders.retain(order => order.can_be_given_blind()) }

pub fn take_orders() -> List<Order> { replace(edit @orders, []) }

fn pixel(x: F64, y: F64) -> Vec2 { vec2(F32(x), F32(y)) }

pub fn press(event: PointerEvent) {
  if event.button != 0 { return }
  @pointers.press(event)
  @is_panning = @pointers.count() > 1
  @orders.push(:press(pixel(event.x, event.y)))
}

pub fn move(event: PointerEvent) {
  @hover = pixel(event.x, event.y)
  if event.shift { @is_panning = true }
  motion = @pointers.move(event) else return
  (to, moved) = (pixel(motion.x, motion.y), pixel(motion.dx, motion.dy))
  @orders.push(if @is_panning { :move_view(motion) } else { :drag(to - moved, to, @tool) })
}

pub fn turn_wheel(event: PointerEvent) {
  @orders.push(:move_view(gestures.wheel(event, always_zooms: true)))
}

pub fn lift(event: PointerEvent) {
  if @pointers.lift(event) { @orders.push(:tap(pixel(event.x, event.y), @spores)) }
}

pub fn cancel(event: PointerEvent) { @pointers.cancel(event) }
