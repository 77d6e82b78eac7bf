// The part of the lawn that the window shows.
import shading { Camera2d, Vec2, vec2 }
import extra/gestures { Motion }
import extra/zoomable/zoom { Extent, Zoom, point_at }

const most_zoom = 5.0

// `window` is in the page's pixels, and `lawn` is in plots.
pub type Viewport { pub readonly window: Vec2, lawn: Vec2, closeness: Zoom = Zoom() }

pub fn Viewport.new(window: Vec2, lawn: Vec2) -> Viewport { Viewport { window, lawn } }

pub fn Viewport.resize(edit self, window: Vec2) {
  if window == @window { return }
  @window = window

  // Any motion, even one that goes nowhere, brings the lawn's edges back out to the window's.
  @follow(Motion { x: 0.0, y: 0.0 })
}

// The lawn always covers the window, so its sides are cropped if their shapes differ.
fn Viewport.extents(self) -> (Extent, Extent) {
  covering = @lawn * max(@window.x / @lawn.x, @window.y / @lawn.y)
  (Extent(F64(@window.x), F64(covering.x)), Extent(F64(@window.y), F64(covering.y)))
}

pub fn Viewport.follow(edit self, motion: Motion) {
  (across, down) = @extents()
  @closeness.follow(motion, across, down, most_zoom)
}

pub fn Viewport.place_under(self, pixel: Vec2) -> Vec2 {
  (across, down) = @extents()
  x = point_at(F64(pixel.x), @closeness.x, @closeness.scale, across)
  y = point_at(F64(pixel.y), @closeness.y, @closeness.scale, down)
  vec2(F32(x), F32(y)) * @lawn
}

// The same, but always on the lawn, even for a pixel that's on the window's edge or beyond it.
pub fn Viewport.ground_under(self, pixel: Vec2) -> Vec2 {
  @place_under(pixel).max(Vec2.zero()).min(@lawn - 0.01)
}

pub fn Viewport.camera(self) -> Camera2d {
  top_left = @place_under(Vec2.zero())
  Camera2d { top_left, size: @place_under(@window) - top_left }
}
