// The lens and its label. Keeping them in reach on a small screen is in phone.tests.
import shading { Vec2, vec2 }
import test_tabs { BrowserTab, css, wait }
import ./helpers/looking { color_at, grass_color, mean_color }
import ./helpers/pointing { drag, point_at, tap }
import ./helpers/windows {
  clearing, first_lens_center, open_bare_lawn, open_page, pixel, plot_pixels, skip,
}

with test_tabs

test "the lens shows the dark earth inside a brass rim, and grass returns when it's moved" {
  set_time_limit(5m)
  tab = open_page()
  drag(tab, [first_lens_center, vec2(45, 12)])
  skip(tab, 200ms)
  expect mean_color(tab, vec2(45, 12)).g < 35 and grass_color(tab, vec2(57, 8)).g > 60

  // The glass is 78 pixels in radius, and the rim is 6 wide.
  rim = color_at(tab, vec2(45 + 81.0 / plot_pixels, 12))
  expect rim.r > 150 and rim.r > rim.g > rim.b

  drag(tab, [vec2(45, 12), vec2(10, 60)])
  skip(tab, 200ms)
  expect grass_color(tab, vec2(45, 12)).g > 60
}

test "the lens magnifies the threads beneath it about its own center" {
  set_time_limit(5m)
  tab = open_page()
  tab.click("Blewit")
  tap(tab, clearing)
  drag(tab, [first_lens_center, clearing - vec2(3.5, 0)])
  skip(tab, 200ms)
  expect color_at(tab, clearing + vec2(3.5 * 1.1, 0)).b > 200
    and color_at(tab, clearing - vec2(8, 0)).b < 60
}

test "in a small window, the lens's label starts clear of the ledger" {
  set_time_limit(5m)
  tab = open_page()
  expect not tab.bounding_box(css(".find")).overlaps(tab.bounding_box(css(".ledger")))
}

// A test can't see the pointer itself. The style sheet makes it a hand where the canvas has this
// class.
fn is_hand_at(tab: BrowserTab, place: Vec2) -> Bool {
  point_at(tab, place)
  wait(200ms)
  tab.is_visible(css("canvas.over-lens"))
}

test "the pointer is a hand over the lens's glass and its handle, unless Look below is open" {
  set_time_limit(5m)
  tab = open_bare_lawn(["Dismiss"])
  expect is_hand_at(tab, pixel(490, 270)) and is_hand_at(tab, pixel(600, 352))
  expect not is_hand_at(tab, pixel(200, 200))
  tab.click("Look below")
  wait(1200ms)
  expect not is_hand_at(tab, pixel(490, 270))
}
