// What a frame is looking at, and when.
import shading { Camera2d, Rgb, Vec2, noise, rgb, smoothstep, vec2 }
import ../life/weather { Cloud }

// `pixel` is the width of one pixel, in plots. `tick` is the lawn's own time, with the fraction
// that has passed since its last tick. `seconds` is real time, for the wind. `night` runs from 0 by
// day to 1 after dark. `shortness` runs from 1 when the grass has just been mown to 0 when it has
// grown back.
pub data Sight {
  camera: Camera2d,
  pixel: F32,
  tick: F32,
  seconds: F32,
  cloud: Cloud,
  cloudiness: F32,
  night: F32,
  shortness: F32,
}

// How much of a pixel a shape covers, given how many plots outside its edge the pixel is.
pub fn Sight.coverage(self, outside: F32) -> F32 { smoothstep(@pixel, -@pixel, outside * 1.3) }

// How hard the wind is blowing at a place, from 0 to 1.
pub fn Sight.gust_at(self, place: Vec2) -> F32 {
  noise(place * vec2(0.06, 0.035) - vec2(0.5, 0.12) * @seconds).powi(2)
}

// The light that falls on a place, as the shadows of clouds drift over it.
pub fn Sight.light_at(self, place: Vec2) -> Rgb {
  clearness = smoothstep(0.12, 0.5, noise(place * 0.017 - vec2(0.025, 0.008) * @seconds))
  overcast = smoothstep(1.3, 0.7, (place - @cloud.at).length() / @cloud.radius) * @cloudiness
  sky = rgb(0.42, 0.52, 0.68).mix(rgb(0.025, 0.04, 0.22), smoothstep(0, 0.9, @night))
  sun = rgb(0.82, 0.64, 0.34).mix(rgb(1.6, 0.62, 0.14), smoothstep(0, 0.4, @night))
  sun_or_moon = sun.mix(rgb(0.025, 0.06, 0.24), smoothstep(0.3, 1, @night))
  sky + sun_or_moon * ((0.4 + clearness * 0.6) * (1 - overcast * 0.85))
}
