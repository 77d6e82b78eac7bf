// What a frame is looking at, and when.
import shading { Camera2d, Vec2, smoothstep }

// `pixel` is the width of one pixel, in plots. `tick` is the lawn's own time, with the fraction
// that has passed since its last tick.
pub data Sight { camera: Camera2d, pixel: F32, tick: F32 }

// How much of a pixel a shape covers, given how many plots outside its edge the pixel is.
pub fn Sight.coverage(self, outside: F32) -> F32 { smoothstep(@pixel, -@pixel, outside * 1.3) }
