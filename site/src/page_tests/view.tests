// Zooming and panning by the wheel, by two fingers and by a drag with Shift. The keys that do the
// same are in keys.tests.
import shading { Vec2, vec2 }
import test_tabs { BrowserTab, css, wait }
import extra/gestures
import ./helpers/looking { is_bare_earth, mean_color, shows_dug_earth }
import ./helpers/pointing { drag, point_at, put_finger, slide_finger }
import ./helpers/reading { ShownLedger, ledger_of, pressed_state }
import ./helpers/windows {
  clearing, first_lens_center, large_lens_center, large_scale, open_bare_lawn, open_page,
  open_window, pixel, skip,
}

with test_tabs

test "the wheel enlarges the picture about the pointer" {
  set_time_limit(5m)
  tab = open_page()

  // A bare lawn has no mushrooms to stand in front of the trench.
  for label in ["New lawn", "Spade"] { tab.click(label) }
  drag(tab, [vec2(38, 47), vec2(52, 47)])
  skip(tab, 1s)
  expect is_bare_earth(mean_color(tab, vec2(45, 47), radius: 0.5))

  // The wheel turns over the middle of the window, which is 12 plots above the trench.
  for _ in 0..2 { tab.scroll_by(css("canvas"), 0.0, -300.0) }
  scale = F32(gestures.wheel(PointerEvent { dy: -300.0 }, always_zooms: true).scale).powi(2)
  skip(tab, 200ms)
  expect not is_bare_earth(mean_color(tab, vec2(45, 47), radius: 0.5))
  expect is_bare_earth(mean_color(tab, vec2(45, 35 + 12 * scale), radius: 0.5))
}

// Digs a pit at (40, 30) in a bare lawn, and pinches that to twice its size about (45, 35), which
// takes the pit to (35, 25). The spade is still chosen, and the fingers are still down.
fn pinch_beside_a_pit() -> BrowserTab {
  tab = open_bare_lawn(["Spade"])
  drag(tab, [first_lens_center, vec2(99, 69)])
  drag(tab, [vec2(39, 30), vec2(41, 30)])
  put_finger(tab, 1, vec2(40, 35))
  put_finger(tab, 2, vec2(50, 35))
  slide_finger(tab, 1, vec2(35, 35))
  slide_finger(tab, 2, vec2(55, 35))
  tab
}

test "a pinch enlarges the picture, two fingers move it, and neither sows or digs" {
  set_time_limit(5m)
  tab = pinch_beside_a_pit()
  skip(tab, 1s)
  expect shows_dug_earth(tab, vec2(35, 25)) and not shows_dug_earth(tab, vec2(40, 30))

  slide_finger(tab, 2, vec2(69, 35))
  slide_finger(tab, 1, vec2(49, 35))
  for finger in [1, 2] { tab.finger_up(finger: finger) }
  skip(tab, 1s)
  expect shows_dug_earth(tab, vec2(49, 25)) and not shows_dug_earth(tab, vec2(35, 25))
  expect not shows_dug_earth(tab, vec2(49, 35)) and not shows_dug_earth(tab, vec2(69, 35))
  expect ledger_of(tab).is_all_litter()
}

test "the last finger of a pinch goes on moving the picture, and only the next touch digs" {
  set_time_limit(5m)
  tab = pinch_beside_a_pit()
  tab.finger_up(finger: 2)
  slide_finger(tab, 1, vec2(35, 47))
  tab.finger_up(finger: 1)
  skip(tab, 1s)
  expect not shows_dug_earth(tab, vec2(35, 47)) and shows_dug_earth(tab, vec2(35, 37))

  put_finger(tab, 1, vec2(15, 20))
  slide_finger(tab, 1, vec2(25, 20))
  tab.finger_up(finger: 1)
  skip(tab, 1s)
  expect shows_dug_earth(tab, vec2(20, 20)) and shows_dug_earth(tab, vec2(35, 37))
}

test "a drag with Shift moves the picture, and doesn't dig" {
  set_time_limit(5m)
  tab = pinch_beside_a_pit()
  for finger in [1, 2] { tab.finger_up(finger: finger) }
  tab.key_down("shift")
  drag(tab, [vec2(20, 30), vec2(25, 36), vec2(30, 42)])
  tab.key_up("shift")
  skip(tab, 1s)
  expect shows_dug_earth(tab, vec2(45, 37)) and not shows_dug_earth(tab, vec2(35, 25))
  expect not shows_dug_earth(tab, vec2(30, 42))
}

// Shift is held for all but the last move.
fn drag_letting_go_of_shift(tab: BrowserTab, path: [Vec2]) {
  tab.key_down("shift")
  point_at(tab, path[0])
  tab.pointer_down()
  for place in path[1..path.size - 1] { point_at(tab, place) }
  tab.key_up("shift")
  point_at(tab, path[path.size - 1])
  tab.pointer_up()
}

test "letting go of Shift just before the button digs nothing, and the next drag digs" {
  set_time_limit(8m)
  tab = open_window(1200, 750)
  for label in ["Showers and wild spores", "Spade", "Pause"] { tab.click(label) }
  wait(400ms)
  (ledger, path) = (ledger_of(tab), [380, 300, 298].map(x => pixel(x, 400)))
  drag_letting_go_of_shift(tab, path)
  wait(400ms)
  expect ledger_of(tab) == ledger and pressed_state(tab, "Pause") == "true"

  drag(tab, path)
  drag(tab, [large_lens_center * large_scale, path[0].mix(path[1], 0.5)])
  wait(400ms)
  expect tab.texts(css(".find strong")) == ["Barren ground"]
  expect pressed_state(tab, "Pause") == "false"
}

test "a drag goes on moving the picture once Shift is let go, even if it began on the lens" {
  set_time_limit(8m)
  tab = pinch_beside_a_pit()
  for finger in [1, 2] { tab.finger_up(finger: finger) }
  tab.click("Dismiss")
  start = each(vec2(70, 45), vec2(97, 59))
  drag_letting_go_of_shift(tab, [start, start - vec2(5, 0), start - vec2(15, 10)])
  skip(tab, 1s)
  expect shows_dug_earth(tab, vec2(20, 15)) and not shows_dug_earth(tab, vec2(30, 25))
}

// The ledger, whether the lawn is paused, and how far across the window the lens is.
fn outcome_of(tab: BrowserTab) -> (ShownLedger, Text?, Int) {
  wait(400ms)
  label = tab.bounding_box(css(".find"))
  across = (label.x + label.width / 2.0).round().to_int() else panic("it's in the window")
  (ledger_of(tab), pressed_state(tab, "Pause"), across)
}

// Each bit of `shifts` says whether Shift is held for one of four moves, and the first of those is
// too short to be more than a shaky tap. The lawn is paused just before the first move with Shift.
fn expect_harmless_pan(tab: BrowserTab, start: Vec2, shifts: Int) {
  var before: (ShownLedger, Text?, Int)? = none
  point_at(tab, start)
  tab.pointer_down()
  for k, offset in [F32(0.3), 2, 4, 1] {
    has_shift = (shifts >> k) % 2 == 1
    if has_shift and before is none {
      wait(200ms)
      if pressed_state(tab, "Pause") == "false" { tab.press("p") }
      before = outcome_of(tab)
    }

    if has_shift { tab.key_down("shift") }
    point_at(tab, start - vec2(offset, 0))
    if has_shift { tab.key_up("shift") }
  }

  tab.pointer_up()
  expect before == outcome_of(tab) and pressed_state(tab, "Pause") == "true"
}

test "from its first move with Shift, a drag leaves the lawn, the lens and a pause alone" {
  set_time_limit(20m)
  tab = open_page()
  for label in ["Showers and wild spores", each("Rain", "Spade", "Fork")] { tab.click(label) }
  for start in [first_lens_center, vec2(26, 36)] {
    for shifts in 1..16 {
      expect_harmless_pan(tab, start, shifts)

      // The next drag is a stroke, even if the pointer came to it with Shift held.
      tab.key_down("shift")
      point_at(tab, clearing)
      tab.key_up("shift")
      drag(tab, [clearing, clearing + vec2(3, 0)])
      wait(200ms)
      expect pressed_state(tab, "Pause") == "false"
    }
  }
}
