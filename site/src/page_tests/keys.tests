// The keyboard: what its keys do, holding them down, and the mark that shows where they act. M is
// tried beside its button in mowing.tests, and the list of keys is read with the guide.
import shading { Vec2, vec2 }
import test_tabs { BrowserTab, css, wait }
import ../page/controls
import ./helpers/looking { color_at, mean_color, shows_dug_earth }
import ./helpers/pointing { drag, tap }
import ./helpers/reading { ledger_of, pressed_state }
import ./helpers/windows {
  clearing, first_lens_center, open_bare_lawn, open_page, pixel, plot_pixels, skip, twin_lawn,
}

with test_tabs

test "the keyboard can sow, dig and move the lens" {
  set_time_limit(5m)
  tab = open_page()
  drag(tab, [first_lens_center, clearing + 0.5])
  for (keys, find) in [
    ("4 s", "Parasol colony"), ("d", "Barren ground"), ("down", "Buried litter"),
  ] {
    for key in keys.split(' ') { tab.press(key) }
    wait(400ms)
    expect tab.texts(css(".find strong")) == [find]
  }
}

test "R, D and K end a pause, but sowing and moving the lens or the view don't" {
  set_time_limit(5m)
  tab = open_bare_lawn(["Dismiss", "Pause"])
  drag(tab, [first_lens_center, pixel(400, 250)])
  wait(400ms)
  expect pressed_state(tab, "Pause") == "true"
  for key in ["s", "left", "+", "shift+left"] {
    tab.press(key)
    wait(400ms)
    expect pressed_state(tab, "Pause") == "true" and ledger_of(tab).thread == 5
  }

  for key in ["r", "d", "k"] {
    expect pressed_state(tab, "Pause") == "true"
    tab.press(key)
    wait(400ms)
    expect pressed_state(tab, "Pause") == "false"
    tab.press("p")
  }
}

test "a keyboard can take the offer" {
  set_time_limit(5m)
  tab = open_page()
  tab.press_in("New lawn", "enter")
  wait(400ms)
  expect ledger_of(tab).total != twin_lawn().soil.supply
  for key in each("tab tab enter", "f8 enter").split(' ') { tab.press(key) }
  wait(400ms)
  expect ledger_of(tab).total == twin_lawn().soil.supply
}

// Digs a pit at (55, 30) in a bare lawn, and zooms by keys to twice its size about the lens, which
// takes the pit to (40, 21.5).
fn zoom_by_keys_beside_a_pit() -> BrowserTab {
  tab = open_bare_lawn(["Spade"])
  drag(tab, [vec2(54, 30), vec2(56, 30)])
  for _ in 0..2 { tab.press("+") }
  tab
}

test "the keyboard enlarges the picture about the lens" {
  set_time_limit(5m)
  tab = zoom_by_keys_beside_a_pit()
  skip(tab, 400ms)
  expect shows_dug_earth(tab, vec2(40, 21.5)) and not shows_dug_earth(tab, vec2(55, 30))
}

test "the keyboard moves the picture in every way that a pointer can" {
  set_time_limit(8m)
  tab = zoom_by_keys_beside_a_pit()
  var pit = vec2(40, 21.5)
  for (keys, next) in [
    ("shift+left", vec2(50, 21.5)),
    ("shift+down", vec2(50, 11.5)),
    ("shift+right", vec2(40, 11.5)),
    ("shift+up", vec2(40, 21.5)),
    ("- -", vec2(55, 30)),
  ] {
    for key in keys.split(' ') { tab.press(key) }
    skip(tab, 400ms)
    expect shows_dug_earth(tab, next) and not shows_dug_earth(tab, pit)
    pit = next
  }
}

fn open_below() -> BrowserTab {
  tab = open_bare_lawn(["Blewit", "Look below"])
  wait(1200ms)
  tab
}

// The place on the lawn that's in the middle of the mark.
fn marked_place(tab: BrowserTab) -> Vec2 {
  box = tab.bounding_box(css(".aim"))
  vec2(F32(box.x + box.width / 2.0), F32(box.y + box.height / 2.0)) / plot_pixels
}

test "below the grass, a mark shows where the keys act, once one has been pressed" {
  set_time_limit(5m)
  tab = open_below()
  tap(tab, vec2(20, 30))
  tab.scroll_by(css("canvas"), 0.0, 300.0)
  wait(200ms)
  expect not tab.is_visible(css(".aim"))

  for _ in 0..2 { tab.press("left") }
  skip(tab, 200ms)
  place = marked_place(tab)
  expect (place * plot_pixels - vec2(490 - 48, 269.5)).length() < 0.1
  expect color_at(tab, place).b < 60

  tab.press("s")
  skip(tab, 3s)
  expect color_at(tab, place).b > 200

  // The glass is 78 pixels in radius, and the rim is 6 wide.
  tab.click("Look below")
  expect not tab.is_visible(css(".aim"))
  skip(tab, 1400ms)
  for side in [vec2(-1, 0), vec2(1, 0), vec2(0, -1), vec2(0, 1)] {
    rim = color_at(tab, place + side * 81 / plot_pixels)
    expect rim.r > 150 and rim.r > rim.g > rim.b
  }
}

test "any key brings out the mark, even one that does nothing or is pressed in the guide" {
  set_time_limit(8m)
  tab = open_below()
  (is_in_guide, key) = each((false, "x"), (false, "shift"), (false, "f8"), (true, "escape"))
  if is_in_guide { tab.click("Why rings?") }
  tab.key_down(key)
  tab.key_up(key)
  wait(200ms)
  expect tab.is_visible(css(".aim")) and not tab.is_visible(css("dialog"))
}

test "a tap on the mark sows there, and a stroke from it brings rain and leaves it where it is" {
  set_time_limit(5m)
  tab = open_below()
  tab.press("up")
  skip(tab, 200ms)
  place = marked_place(tab)
  (ring, beside) = (place + vec2(10.0 / plot_pixels, 0), place + vec2(15, 0))
  dry = mean_color(tab, beside)
  tap(tab, ring)
  drag(tab, [ring, beside + vec2(5, 0)])
  skip(tab, 3s)
  expect color_at(tab, ring).b > 200 and mean_color(tab, beside).b > dry.b + 8
  expect marked_place(tab) == place
}

test "an arrow that's held through three repeats moves the lens four steps" {
  set_time_limit(5m)
  tab = open_below()
  tab.key_down("left")
  for _ in 0..3 { tab.key_repeat("left") }
  tab.key_up("left")
  wait(200ms)
  expect (marked_place(tab) * plot_pixels - vec2(490 - 4 * 24, 269.5)).length() < 0.1
}

test "P, B and F switch once for each press, however long they're held" {
  set_time_limit(5m)
  tab = open_page()
  for (key, label) in [("p", "Pause"), ("b", "Look below"), ("f", "Speed up")] {
    tab.key_down(key)
    for _ in 0..3 {
      expect pressed_state(tab, label) == "true"
      tab.key_repeat(key)
    }

    tab.key_up(key)
    expect pressed_state(tab, label) == "true"
    tab.press(key)
    expect pressed_state(tab, label) == "false"
  }
}

fn count_buttons_on(tab: BrowserTab) -> Int {
  wait(200ms)
  tab.count(css("button[aria-pressed=true]"))
}

test "no key's repeats switch a button on or off" {
  set_time_limit(8m)
  tab = open_page()
  for shortcut in controls.keys {
    held = shortcut.keys.split('+').list().map(key => if key == "plus" { "+" } else { key })
    for key in held { tab.key_down(key) }
    first = count_buttons_on(tab)
    for _ in 0..2 {
      tab.key_repeat(held[held.size - 1])
      expect count_buttons_on(tab) == first
    }

    for key in held { tab.key_up(key) }
  }
}
