// The colors and the small formulas that several shaders share.
import shading { Rgb, Vec2, Vec3, exp, noise, random, rgb, vec2, vec3 }
import ../rules/species { Species }

// The light that a species' thread gives off.
pub table glow_of(species: Species) -> Rgb {
  :champignon => rgb(1, 0.6, 0.1)
  :waxcap     => rgb(1, 0.14, 0.12)
  :blewit     => rgb(0.48, 0.22, 1)
  :parasol    => rgb(0.12, 0.85, 0.7)
}

// Three random numbers from 0 to 1, which are always the same for the same seed.
pub fn dice(seed: Int) -> Vec3 {
  vec3(random(seed *% 3), random(seed *% 3 +% 1), random(seed *% 3 +% 2))
}

// Noise at three scales. Each is turned from the last, which hides the grid that it's built on.
pub fn mottle(at: Vec2) -> F32 {
  noise(at) * 0.55
    + noise(at.rotate(vec2(1.7, 1.3))) * 0.3
    + noise(at.rotate(vec2(1.4, 4.9))) * 0.15
}

// Brings any amount of light into the screen's range, with the brightest fading gently to white.
pub fn develop(light: Rgb) -> Rgb { light.map(amount => 1 - exp(amount * -1.25)) }
