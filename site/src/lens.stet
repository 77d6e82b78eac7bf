// The magnifying glass that lies on the lawn. It's measured in the page's pixels.
import shading { Vec2, clamp, mix, smoothstep, vec2 }
import ./picture/colors { distance_to_line }

// The handle runs down and to the right, and ends this many radii from the center.
pub const handle_direction = vec2(0.8, 0.6)
pub const handle_end: F32 = 2

const power: F32 = 2.1

// `opening` runs from 0, when it's a hand lens, to 1, when its glass has spread over the window.
pub data Lens { center: Vec2, window: Vec2, opening: F32 = 0 }

pub fn Lens.resting_radius(self) -> F32 { clamp(min(@window.x, @window.y) * 0.16, 64, 170) }

fn Lens.spread(self) -> F32 { smoothstep(0, 1, @opening) }

pub fn Lens.radius(self) -> F32 { mix(@resting_radius(), @window.length() * 1.1, @spread()) }

pub fn Lens.magnification(self) -> F32 { mix(power, 1, @spread()) }

// Whether a press here would pick it up, by its glass or by its handle.
pub fn Lens.is_under(self, pixel: Vec2) -> Bool {
  offset = (pixel - @center) / @resting_radius()
  from_handle = distance_to_line(offset, Vec2.zero(), handle_direction * handle_end)
  @opening == 0 and (offset.length() < 1.1 or from_handle < 0.2)
}

// Where whatever is seen at a pixel would be if the lens were taken away.
pub fn Lens.unmagnified(self, pixel: Vec2) -> Vec2 {
  offset = pixel - @center
  if offset.length() < @radius() { @center + offset / @magnification() } else { pixel }
}

// The middle of its label, which goes above the glass if there's room, and stays in the window.
pub fn Lens.label_center(self) -> Vec2 {
  (half_width, clearance) = (F32(150), @resting_radius() * 1.1 + 30)
  y = if @center.y - clearance > 28 { @center.y - clearance } else { @center.y + clearance }
  vec2(max(min(@center.x, @window.x - half_width), half_width), y)
}

pub fn Lens.move_by(edit self, offset: Vec2) {
  @center = (@center + offset).max(Vec2.zero()).min(@window)
}

pub fn Lens.resize(edit self, window: Vec2) {
  (@center, @window) = (@center * (window / @window), window)
}
