import test_tabs { BrowserTab, css, open_blank_tab, open_tab, wait }

with test_tabs

// The GPU is drawn in software, so the window is small and has only ten frames a second.
fn open_lawn() -> BrowserTab {
  tab = open_blank_tab()
  tab.add_gpu()
  tab.resize(800, 500)
  tab.set_frame_rate(10)
  tab.visit("/")
  wait(250ms)
  tab
}

test "the page says so if the browser has no GPU" {
  expect open_tab("/").is_visible("This page needs WebGPU.")
}

test "a ring of waxcap thread glows red around dark ground" {
  set_time_limit(3m)
  tab = open_lawn()
  tab.click("Look below")
  wait(200ms)
  (ring, hollow) =
    (tab.color_at(css("canvas"), 496.0, 60.0), tab.color_at(css("canvas"), 496.0, 150.0))
  expect ring.r > 50 and ring.r > ring.g
  expect hollow.r < 25
}

test "the grass is dark over a ring, and turns to straw inside it" {
  set_time_limit(3m)
  tab = open_lawn()
  ring = tab.color_at(css("canvas"), 496.0, 50.0)
  hollow = tab.color_at(css("canvas"), 496.0, 120.0)
  expect ring.g > ring.r and hollow.r > ring.r
}
