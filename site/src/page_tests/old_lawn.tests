// New lawn, and the offer to bring the old one back. The offer is also taken in keys.tests,
// phone.tests and lost_gpu.tests.
import shading { Rgb, direction, vec2 }
import test_tabs { BrowserTab, role, wait }
import ../life/layout { Layout }
import ./helpers/looking {
  color_at, colors_around, fork_holes_at, is_dead_in_large, is_violet, mean_color, shows_fork_holes,
}
import ./helpers/pointing { drag_in_large, tap }
import ./helpers/reading { ledger_of, pressed_state }
import ./helpers/windows {
  clearing, click_and_draw, large_lens_center, large_scale, offer, open_lawn, open_page,
  open_window, pause, skip, twin_lawn, twin_world_at,
}

with test_tabs

// The colors along a spiral over the middle of the window.
fn picture_of(tab: BrowserTab) -> List<Rgb> {
  List.filled_by(60, k => color_at(tab, vec2(45, 35) + direction(F32(k) * 2.4) * (F32(k) / 2)))
}

test "a lawn that's brought back has the same food and picture, and grows as it would have" {
  set_time_limit(20m)
  tab = open_page()
  pause(tab)
  tab.click("Look below")
  skip(tab, 1400ms)
  (ledger, picture) = (ledger_of(tab), picture_of(tab))

  tab.click("New lawn")
  tap(tab, clearing)
  skip(tab, 400ms)
  expect ledger_of(tab).thread == 5 and picture_of(tab) != picture

  click_and_draw(tab, offer)
  expect picture_of(tab) == picture
  wait(1s)
  expect ledger_of(tab) == ledger and not tab.is_visible(offer)
  expect pressed_state(tab, "Pause") == "true"

  // The twin has had no interruption, and would never have these figures if the two had parted.
  tab.click("Pause")
  wait(12s)
  expect twin_world_at(ledger_of(tab).accounts()).garden.lawn.now > twin_lawn().now + 115
}

test "a paused lawn that's brought back still shows its youngest threads above the grass" {
  set_time_limit(20m)
  tab = open_lawn()
  tab.click("Blewit")
  tap(tab, clearing)
  wait(2600ms)
  pause(tab)
  click_and_draw(tab, "New lawn")
  expect not colors_around(tab, clearing, radius: 3).any(is_violet)
  click_and_draw(tab, offer)
  expect colors_around(tab, clearing, radius: 3, count: 64).count(is_violet) >= 12
}

test "forked dead grass comes back with the old lawn, and rain then greens it and no other" {
  set_time_limit(20m)
  (tab, band, rest) = (open_window(1200, 750), vec2(57, 34), vec2(50, 36))
  places = fork_holes_at(Layout { columns: 155, rows: 97 }, band)
  tab.click("Showers and wild spores")
  drag_in_large(tab, large_lens_center, band)
  tab.press("k")

  // The lens would hide the grass.
  drag_in_large(tab, band, vec2(100, 34))
  wait(400ms)
  skip(tab, 200ms)
  expect shows_fork_holes(tab, places, scale: large_scale)

  pause(tab)
  for label in ["New lawn", offer] {
    click_and_draw(tab, label)
    expect shows_fork_holes(tab, places, scale: large_scale) == (label == offer)
    expect [band, rest].all(place => is_dead_in_large(tab, place) == (label == offer))
  }

  tab.click("Pause")
  drag_in_large(tab, vec2(100, 34), band)
  tab.press("r")
  drag_in_large(tab, band, vec2(100, 34))
  skip(tab, 5s)
  greened = mean_color(tab, band * large_scale, radius: 0.7)
  expect greened.g > greened.r + 15 and is_dead_in_large(tab, rest)
}

test "however quick the presses, each spore belongs to the lawn that it was sown on" {
  set_time_limit(5m)
  tab = open_page()
  pause(tab)
  thread = ledger_of(tab).thread

  // No frame is drawn between these.
  tap(tab, clearing)
  tab.click("New lawn")
  for x in [4, 8] { tap(tab, clearing + vec2(F32(x), 0)) }
  tab.click(offer)
  wait(400ms)
  expect ledger_of(tab).thread == thread + 5
}

test "a second New lawn makes the one offer last ten more seconds, and it's for the first lawn" {
  set_time_limit(5m)
  tab = open_page()
  tab.click(each("Pause", "Speed up"))
  for _ in 0..2 {
    tab.click("New lawn")
    wait(8s)
  }

  expect tab.count(role(:button, offer)) == 1
  tab.click(offer)
  wait(400ms)
  expect ledger_of(tab).total == twin_lawn().soil.supply
}

test "the offer ends after ten seconds, even under the pointer, and the new lawn is next in line" {
  set_time_limit(5m)
  tab = open_page()
  tab.click("New lawn")
  wait(8s)
  tab.click("New lawn")
  if each(false, true) { tab.hover(offer) }
  wait(9800ms)
  supply = ledger_of(tab).total else panic("this window shows the total")
  expect tab.is_visible(offer) and supply != twin_lawn().soil.supply
  wait(400ms)
  expect not tab.is_visible(offer) and ledger_of(tab).total == supply

  tab.click("New lawn")
  wait(400ms)
  expect ledger_of(tab).total != supply
  tab.click(offer)
  wait(400ms)
  expect ledger_of(tab).total == supply
}

test "dismissing the offer lets the old lawn go, so the next offer is for the new one" {
  set_time_limit(5m)
  tab = open_page()
  for label in ["New lawn", "Dismiss"] { tab.click(label) }
  wait(400ms)
  supply = ledger_of(tab).total else panic("this window shows the total")
  expect not tab.is_visible(offer) and supply != twin_lawn().soil.supply
  for label in ["New lawn", offer] { tab.click(label) }
  wait(400ms)
  expect ledger_of(tab).total == supply
}
