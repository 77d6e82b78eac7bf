// The magnifying glass that lies on the lawn. It's measured in the page's pixels.
import shading { Vec2, clamp, mix, smoothstep, vec2 }
import ./geometry { distance_to_line }

// The handle runs down and to the right, and ends this many radii from the center.
pub const handle_direction = vec2(0.8, 0.6)
pub const handle_end: F32 = 2

const power: F32 = 2.1
const fingertip: F32 = 44

// Half the size of its widest label, with a small margin, and the height that a line of advice
// adds.
const half_label = vec2(150, 26)
const advice_height: F32 = 16

// What lies over the lawn: some panels along the top of the window, and the toolbar.
pub data Panel { left: F32, right: F32, bottom: F32 }
pub data Panels { upper: List<Panel>, toolbar_top: F32 }

// `opening` runs from 0, when it's a hand lens, to 1, when its glass has spread over the window.
pub data Lens { center: Vec2, window: Vec2, opening: F32 = 0 }

pub fn Lens.resting_radius(self) -> F32 { clamp(min(@window.x, @window.y) * 0.16, 64, 170) }

// This takes in the rim.
fn Lens.grip_radius(self) -> F32 { @resting_radius() * 1.1 }

fn Lens.spread(self) -> F32 { smoothstep(0, 1, @opening) }

pub fn Lens.radius(self) -> F32 { mix(@resting_radius(), @window.length() * 1.1, @spread()) }

pub fn Lens.magnification(self) -> F32 { mix(power, 1, @spread()) }

// Whether a press here would pick it up, by its glass or by its handle.
pub fn Lens.is_under(self, pixel: Vec2) -> Bool {
  offset = (pixel - @center) / @resting_radius()
  from_handle = distance_to_line(offset, Vec2.zero(), handle_direction * handle_end)
  @opening == 0 and ((pixel - @center).length() < @grip_radius() or from_handle < 0.2)
}

// Where whatever is seen at a pixel would be if the lens were taken away.
pub fn Lens.unmagnified(self, pixel: Vec2) -> Vec2 {
  offset = pixel - @center
  if offset.length() < @radius() { @center + offset / @magnification() } else { pixel }
}

// The middle of its label, which stays in the window and clear of the panels. It goes above the
// glass, unless there's more room below.
pub fn Lens.label_center(self, panels: Panels, has_advice: Bool) -> Vec2 {
  extra: F32 = if has_advice { advice_height / 2 } else { 0 }
  x = max(min(@center.x, @window.x - half_label.x), half_label.x)
  in_the_way =
    panels.upper.filter(panel => panel.left - half_label.x < x < panel.right + half_label.x)
  highest = (in_the_way.map(panel => panel.bottom).max() else 0) + half_label.y + extra
  lowest = panels.toolbar_top - half_label.y - extra

  clearance = @grip_radius() + 30 + extra
  above = min(max(@center.y - clearance, highest), lowest)
  below = min(max(@center.y + clearance, highest), lowest)
  vec2(x, if below - @center.y > @center.y - above + 1 { below } else { above })
}

// Leaves enough of the glass above the toolbar to pick it up by.
pub fn Lens.keep_in_reach(edit self, panels: Panels) {
  @center.y = min(@center.y, max(panels.toolbar_top + @grip_radius() - fingertip, 0))
}

pub fn Lens.move_by(edit self, offset: Vec2) {
  @center = (@center + offset).max(Vec2.zero()).min(@window)
}

pub fn Lens.resize(edit self, window: Vec2) {
  (@center, @window) = (@center * (window / @window), window)
}
