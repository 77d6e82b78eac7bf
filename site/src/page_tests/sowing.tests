// Tapping spores onto the lawn, and what's shown when their colonies fuse.
import shading { Vec2, vec2 }
import test_tabs { BrowserTab, becomes_true, css, wait }
import ./helpers/looking { colors_around, is_violet, mean_color }
import ./helpers/pointing { drag, point_at, put_finger, tap }
import ./helpers/reading { ledger_of, numbers_in, pressed_state }
import ./helpers/windows {
  clearing, first_lens_center, open_bare_lawn, open_lawn, open_page, pixel, skip,
}

with test_tabs

test "a tap sends out threads of the chosen species, and a second tap there is refused" {
  set_time_limit(5m)
  tab = open_lawn()
  expect not colors_around(tab, clearing).any(is_violet)
  tab.click("Blewit")
  tap(tab, clearing)

  // The puff of dust flies out faster than the threads grow.
  skip(tab, 600ms)
  expect [-3, 3].any(x => colors_around(tab, clearing + vec2(F32(x), 0), radius: 1).any(is_violet))

  // By now the puff of dust has gone, and what shows is thread.
  skip(tab, 2200ms)
  expect colors_around(tab, clearing, radius: 3, count: 64).count(is_violet) >= 12
  tap(tab, clearing)
  skip(tab, 200ms)
  expect tab.is_visible("There's thread here already. Try a stroke of rain.")
}

test "a spore that falls beside a stranger is refused, and no tap ends a pause" {
  set_time_limit(5m)
  tab = open_bare_lawn(["Dismiss", "Pause", "Blewit"])
  tap(tab, pixel(143, 213))
  tab.click("Waxcap")
  tap(tab, pixel(150, 213))
  wait(400ms)
  expect tab.is_visible("That's too close to a stranger.")
  expect ledger_of(tab).thread == 5 and pressed_state(tab, "Pause") == "true"
}

test "a spore on barren ground is refused, and the lens says why" {
  set_time_limit(5m)
  tab = open_bare_lawn(["Dismiss"])
  for key in ["d", "s"] { tab.press(key) }
  wait(400ms)
  expect tab.is_visible("Nothing grows on barren ground.")
  expect tab.texts(css(".find > *")) == ["Barren ground", "Nothing grows here until it heals"]
  expect ledger_of(tab).is_all_litter()
}

test "a spore in a ring's hollow is refused, and the lens says why" {
  set_time_limit(8m)
  tab = open_bare_lawn(["Dismiss"])
  tab.press("s")
  wait(60s)
  expect ledger_of(tab).thread > 0
  tab.press("s")
  wait(400ms)
  expect tab.is_visible("This ground is exhausted. Try greener grass.")
  expect tab.texts(css(".find > *")) == ["Exhausted ground", "Too little litter to feed a thread"]
}

test "neither the right button nor a touch that's canceled sows, but the next tap does" {
  set_time_limit(5m)
  (tab, place) = (open_bare_lawn(["Dismiss"]), pixel(143, 213))
  point_at(tab, place)
  tab.right_click(css("canvas"))
  put_finger(tab, 1, place)
  tab.cancel_touch()
  wait(400ms)
  expect ledger_of(tab).is_all_litter()

  if each(false, true) {
    tap(tab, place)
  } else {
    put_finger(tab, 1, place)
    tab.finger_up()
  }

  wait(400ms)
  expect ledger_of(tab).thread > 0
}

test "kin sown side by side fuse, and the page gives the sum and names the colony under the lens" {
  set_time_limit(5m)
  tab = open_page()
  tab.click("Waxcap")
  tap(tab, clearing - vec2(2, 0))
  tap(tab, clearing + vec2(2, 0))
  drag(tab, [first_lens_center, clearing + vec2(2.2, 0.2)])
  wait(3s)
  expect tab.texts(css(".news strong")) == ["Waxcap colonies fused"]
  expect numbers_in(tab.texts(css(".news span"))) is [first, second, pooled]
    and first + second == pooled
  expect tab.texts(css(".find strong")) == ["Waxcap colony"]
}

test "the news of a fusion is still there after five seconds, and gone after nine" {
  set_time_limit(5m)
  tab = open_bare_lawn(["Dismiss", "Blewit"])
  for x in [140, 168] { tap(tab, pixel(x, 213)) }
  expect becomes_true(20s, () => tab.is_visible("Blewit colonies fused"))
  wait(5s)
  expect tab.is_visible("Blewit colonies fused")
  wait(4s)
  expect not tab.is_visible("Blewit colonies fused")
}

test "a wave of light spreads through the grass from where two colonies fuse, and then fades" {
  set_time_limit(8m)
  tab = open_bare_lawn(["Blewit"])
  for x in [20, 40] { tap(tab, vec2(F32(x), 30)) }
  wait(10s)
  expect becomes_true(20s, () => tab.is_visible("Blewit colonies fused"))

  skip(tab, 600ms)
  expect colors_around(tab, vec2(30, 30), radius: 8).count(is_violet) >= 4
  skip(tab, 5s)
  expect not colors_around(tab, vec2(30, 30), radius: 8).any(is_violet)
}

test "the wave from a fusion doesn't light up a stranger's ring" {
  set_time_limit(8m)
  tab = open_bare_lawn(["Look below", "Blewit"])
  for x in [20, 40] { tap(tab, vec2(F32(x), 30)) }
  tab.click("Waxcap")
  tap(tab, vec2(30, 47))
  wait(10s)
  expect becomes_true(20s, () => tab.is_visible("Blewit colonies fused"))

  // The wave has now gone about 14 plots, which takes it into all three rings.
  skip(tab, 2200ms)
  expect mean_color(tab, vec2(45, 30)).g > 120
  stranger = mean_color(tab, vec2(30, 43))
  expect stranger.r > stranger.b + 40
}

// Two blewits that have just fused, and a younger one below them that has joined nobody.
fn fuse_beside_a_third() -> BrowserTab {
  tab = open_bare_lawn(["Look below", "Blewit"])
  for x in [140, 280] { tap(tab, pixel(x, 190)) }
  wait(12s)
  tap(tab, pixel(210, 309))
  expect becomes_true(20s, () => tab.is_visible("Blewit colonies fused"))
  tab
}

// Threads are bright by themselves, but only a wave lights the ground between them.
fn shows_wave(tab: BrowserTab, place: Vec2) -> Bool {
  colors_around(tab, place, radius: 1).all(color => color.b > 130)
}

test "the wave from a fusion doesn't light up kin that took no part, however it's seen" {
  set_time_limit(8m)
  (tab, third) = (fuse_beside_a_third(), vec2(29.5, 38.7))
  skip(tab, 2s)
  tab.click("Pause")
  expect shows_wave(tab, vec2(19, 21.5)) and shows_wave(tab, vec2(42.5, 28))
  expect not shows_wave(tab, third)

  tab.click("Look below")
  skip(tab, 1400ms)
  expect shows_wave(tab, vec2(19, 21.5)) and shows_wave(tab, vec2(42.5, 28))
  expect not shows_wave(tab, third)

  drag(tab, [first_lens_center, third])
  skip(tab, 200ms)
  expect not shows_wave(tab, third)
}

test "when a third ring joins two that have fused, the wave shows on both sides of the meeting" {
  set_time_limit(8m)
  tab = fuse_beside_a_third()
  first_sum = tab.texts(css(".news span"))
  expect becomes_true(20s, () => tab.texts(css(".news span")) is [sum] and [sum] != first_sum)
  skip(tab, 1s)
  sides = [vec2(27, 29.5), vec2(27, 42.5)]
  expect sides.all(side => shows_wave(tab, side))
  skip(tab, 4s)
  expect not sides.any(side => shows_wave(tab, side))
}
