// What a person has chosen, and what they've done to the lawn since the last frame.
import shading { Vec2, vec2 }
import extra/gestures
import ../rules/species { Species }
import ../world { Order, Tool }

pub var spores = Species.champignon
pub var tool = Tool.rain
pub var shows_below = false
pub var hover: Vec2? = none

var orders: List<Order> = []
var pointers = gestures.Pointers()

pub fn choose_spores(chosen: Species) { @spores = chosen }

pub fn choose_tool(chosen: Tool) { @tool = chosen }

pub fn toggle_below() { @shows_below = not @shows_below }

pub fn take_orders() -> List<Order> { replace(edit @orders, []) }

fn pixel(x: F64, y: F64) -> Vec2 { vec2(F32(x), F32(y)) }

pub fn press(event: PointerEvent) {
  if event.button != 0 { return }
  @pointers.press(event)
  @orders.push(:press(pixel(event.x, event.y)))
}

pub fn move(event: PointerEvent) {
  @hover = pixel(event.x, event.y)
  motion = @pointers.move(event) else return
  (to, moved) = (pixel(motion.x, motion.y), pixel(motion.dx, motion.dy))
  @orders.push(:drag(to - moved, to, @tool))
}

pub fn lift(event: PointerEvent) {
  if @pointers.lift(event) { @orders.push(:tap(pixel(event.x, event.y), @spores)) }
}

pub fn cancel(event: PointerEvent) { @pointers.cancel(event) }
