// A browser that has no GPU, or that takes it away for a while.
import shading { vec2 }
import test_tabs { BrowserTab, css, open_tab, wait }
import ./helpers/looking { grass_color, is_violet, mean_color }
import ./helpers/pointing { drag, tap }
import ./helpers/reading { ledger_of, pressed_state }
import ./helpers/windows {
  clearing, first_lens_center, offer, open_bare_lawn, open_page, pause, skip, twin_lawn,
}

with test_tabs

test "the page says so if the browser has no GPU" {
  expect open_tab("/").is_visible("This page needs WebGPU.")
}

test "a lost GPU comes back to the same lawn" {
  set_time_limit(5m)
  tab = open_page()
  tab.click("Blewit")
  tap(tab, clearing)
  drag(tab, [first_lens_center, clearing + 0.2])
  wait(1s)
  tab.lose_gpu(missing_for: 3s)
  wait(3s)
  expect tab.is_visible("This page needs WebGPU.")

  skip(tab, 4s)
  expect tab.texts(css(".find strong")) == ["Blewit colony"]
  expect is_violet(mean_color(tab, clearing)) and grass_color(tab, vec2(57, 8)).g > 60
}

// A bare lawn with the lens over the clearing, whose GPU has gone and will be back within 4
// seconds.
fn open_without_picture() -> BrowserTab {
  tab = open_bare_lawn(["Spade"])
  drag(tab, [first_lens_center, clearing + 0.2])
  wait(400ms)
  tab.lose_gpu(missing_for: 3s)
  wait(3s)
  expect tab.is_visible("This page needs WebGPU.")
  tab
}

test "a stroke that's made while there's no picture digs nothing when it comes back" {
  set_time_limit(5m)
  tab = open_without_picture()
  drag(tab, [clearing - vec2(20, 0), clearing + vec2(20, 0)])
  wait(4s)
  expect not tab.is_visible("This page needs WebGPU.")
  expect tab.texts(css(".find strong")) == ["Buried litter"]
}

test "nothing that's done while there's no picture changes the lawn, the lens or the view" {
  set_time_limit(5m)
  tab = open_without_picture()
  (figures, find) = (ledger_of(tab), tab.texts(css(".find")))
  box = tab.bounding_box(css(".find"))
  tap(tab, vec2(20, 30))
  for key in ["s", "r", "d", "k", "m", "left"] { tab.press(key) }
  drag(tab, [clearing, clearing - 10])
  tab.scroll_by(css("canvas"), 0.0, -300.0)
  wait(4s)
  expect not tab.is_visible("This page needs WebGPU.")
  expect ledger_of(tab) == figures and tab.texts(css(".find")) == find
  expect tab.bounding_box(css(".find")) == box

  // Once it's back, the same keys work.
  tab.press("s")
  wait(400ms)
  expect tab.texts(css(".find strong")) == ["Champignon colony"]
}

test "a mowing that's done while there's no picture cuts nothing, and doesn't end a pause" {
  set_time_limit(5m)
  tab = open_page()
  pause(tab)
  before = ledger_of(tab)
  tab.lose_gpu(missing_for: 3s)
  wait(3s)
  expect tab.is_visible("This page needs WebGPU.")
  tab.press("m")
  wait(4s)
  expect ledger_of(tab) == before and before.mushrooms > 0
  expect pressed_state(tab, "Pause") == "true"
}

test "an offer that's taken while there's no picture still brings the lawn back" {
  set_time_limit(5m)
  tab = open_without_picture()
  tab.click(offer)
  wait(4s)
  expect ledger_of(tab).total == twin_lawn().soil.supply
}
