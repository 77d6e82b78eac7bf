// The last pass of a frame, which sets the view below the grass into the view above it, inside the
// lens's brass rim.
import graphics { Texture }
import shading {
  Camera2d, Rgb, Vec2, abs, noise, rgb, saturate, smoothstep, sqrt, vec2, vec3, white,
}
import ../geometry { distance_to_line }
import ../lens { Lens, handle_direction, handle_end }
import ./sight { Sight }

// The rim's width, in resting radii.
const rim_width: F32 = 0.075

pub fn magnified(sight: Sight, lens: Lens) -> Sight {
  (whole, shrink) = (sight.camera, 1 / lens.magnification())
  top_left = whole.top_left + whole.size * lens.center / lens.window * (1 - shrink)
  Sight {
    ..sight,
    camera: Camera2d { top_left, size: whole.size * shrink },
    pixel: sight.pixel * shrink,
  }
}

pub fn light_at(uv: Vec2, lens: Lens, night: F32, above: Texture, below: Texture) -> Rgb {
  // Lengths here are in resting radii, so that the rim and handle keep their size as the glass
  // opens.
  unit = lens.resting_radius()
  (at, radius) = ((uv * lens.window - lens.center) / unit, lens.radius() / unit)
  if at.length() < radius { return through_glass(uv, at / radius, lens, below) }

  shadow = smoothstep(0.12, -0.08, distance_to_frame(at - vec2(0.05, 0.1), radius))
  lawn = with_halo(above, uv, night) * (1 - shadow * 0.7)
  lawn.mix(
    frame_color(at, radius) * (1 - night * 0.75),
    smoothstep(0.7, -0.7, distance_to_frame(at, radius) * unit),
  )
}

fn with_halo(picture: Texture, uv: Vec2, strength: F32) -> Rgb {
  halo = picture.sample(uv, mip_level: 2) + picture.sample(uv, mip_level: 3.5)
  (picture.sample(uv) + halo * (strength * 0.25)).rgb()
}

// `at` is 1 from the origin at the edge of the glass, which is dark there and catches the sky.
fn through_glass(uv: Vec2, at: Vec2, lens: Lens, below: Texture) -> Rgb {
  light = with_halo(below, uv, 1)
  glint =
    smoothstep(0.05, 0, abs(at.length() - 0.9)) * smoothstep(0.7, 0.95, at.dot(vec2(-0.65, -0.76)))
  (light + rgb(0.1, 0.13, 0.17) * glint * (1 - lens.opening)) * smoothstep(1, 0.93, at.length())
}

fn handle_radius(along: F32) -> F32 { 0.05 + smoothstep(0.15, 0.9, along) * 0.045 }

// The distance to the rim or the handle, which is negative inside the rim's outer edge.
fn distance_to_frame(at: Vec2, radius: F32) -> F32 {
  (start, end) = (handle_direction * radius, handle_direction * (radius - 1 + handle_end))
  to_handle = distance_to_line(at, start, end) - handle_radius(at.length() - radius)
  min(at.length() - radius - rim_width, to_handle)
}

const brass = rgb(1.1, 0.66, 0.2)

fn frame_color(at: Vec2, radius: F32) -> Rgb {
  along = at.length() - radius
  if along < rim_width + 0.015 {
    return polished(brass, at.normalize_or_zero() * (along / rim_width * 2 - 1))
      * smoothstep(0, 0.015, along)
  }

  side = handle_direction.perpendicular()
  across = at.dot(side) / handle_radius(along)
  walnut = rgb(0.13, 0.04, 0.016) * (0.5 + noise(vec2(along * 5, across * 6)))
  polished(brass.mix(walnut, smoothstep(0.28, 0.29, along)), side * across)
}

// Shades a rounded surface, given the way that it slopes.
fn polished(color: Rgb, slope: Vec2) -> Rgb {
  normal = vec3(slope.x, slope.y, sqrt(saturate(1 - slope.length_squared()))).normalize_or_zero()
  sunward = saturate(normal.dot(vec3(-0.25, -0.55, 0.8)))
  color * (0.12 + sunward * sunward * 0.9) + color.mix(white, 0.4) * sunward.powi(14) * 1.5
}
