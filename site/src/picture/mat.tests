// From one strand of dying thread to a plot that's full, in 255ths.
type Brightness = Int where 10 <= it <= 255

test "a wave is carried by thread of its own species, however faint, and by no other" (
  wave: Species,
  thread: Species,
  brightness: Brightness,
) {
  // A texture keeps whole 255ths.
  glow = glow_of(thread).map(amount => (amount * F32(brightness)).round() / 255)
  expect carried(glow.with_alpha(1), wave) == if thread == wave { 1 } else { 0 }
}
