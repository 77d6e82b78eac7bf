// Plane geometry that the lawn, the lens and the shaders share.
import shading { Vec2, saturate }

// The line stops at its two ends.
pub fn distance_to_line(at: Vec2, from: Vec2, to: Vec2) -> F32 {
  along = saturate((at - from).dot(to - from) / max((to - from).length_squared(), 1e-6))
  (at - from.mix(to, along)).length()
}
