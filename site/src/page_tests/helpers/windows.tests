// Opens the page in a window, and lets its time pass. A twin is a lawn that a test grows for
// itself, just as the page grows its own.
import shading { Vec2, vec2 }
import test_tabs { BrowserTab, open_blank_tab, wait }
import ../../life/lawn { Lawn }
import ../../life/layout { Layout }
import ../../life/opening
import ../../rules/soil { Accounts }
import ../../world { World }
import ./pointing { drag }

// A window of 700 by 490 pixels has a lawn of this size, so a plot is seven pixels wide.
const plots = Layout { columns: 100, rows: 70 }
pub const plot_pixels = 7

// The place that's at a pixel of that window.
pub fn pixel(x: Int, y: Int) -> Vec2 { vec2(F32(x), F32(y)) / plot_pixels }

pub const first_lens_center = vec2(70, 38.5)

// A window of 1200 by 750 has a lawn of 155 by 97 plots, which are this much larger than usual.
pub const large_scale: F32 = 1200.0 / 155.0 / 7.0
pub const large_lens_center = vec2(108.5, 53.3)

// No ring reaches this place for the first minute.
pub const clearing = vec2(48, 55)

pub const offer = "Bring back the old lawn"

// The GPU is drawn in software, so the window is small, and nothing is drawn until `skip` asks.
pub fn open_page() -> BrowserTab { open_window(700, 490) }

pub fn open_window(width: Int, height: Int) -> BrowserTab { load(open_blank_tab(), width, height) }

pub fn open_phone(width: Int, height: Int) -> BrowserTab {
  tab = open_blank_tab()
  tab.add_touch_screen()
  load(tab, width, height)
}

fn load(tab: BrowserTab, width: Int, height: Int) -> BrowserTab {
  tab.add_gpu()
  tab.resize(width, height)
  tab.set_frame_rate(5)
  tab.set_gpu_drawing(false)
  tab.visit("/")
  wait(450ms)
  tab
}

// Opens the page, and moves the lens out of the way.
pub fn open_lawn() -> BrowserTab {
  tab = open_page()
  drag(tab, [first_lens_center, vec2(99, 69)])
  skip(tab, 200ms)
  tab
}

// These buttons still the weather and lay a new lawn, so only what a test sows will grow.
const to_bare_lawn: List<Text> = ["Showers and wild spores", "New lawn"]

// Opens a still, bare lawn, and then clicks some buttons. The offer of the old lawn stands, unless
// one of those is "Dismiss".
pub fn open_bare_lawn(buttons: List<Text>) -> BrowserTab {
  tab = open_page()
  for label in to_bare_lawn + buttons { tab.click(label) }
  tab
}

pub fn open_bare_phone(width: Int, height: Int, buttons: List<Text>) -> BrowserTab {
  tab = open_phone(width, height)
  for label in to_bare_lawn + buttons { tab.tap(label) }
  tab
}

// Lets time pass, and draws only the last frame of it.
pub fn skip(tab: BrowserTab, time: Duration) {
  wait(time - 200ms)
  tab.set_gpu_drawing(true)
  wait(200ms)
  tab.set_gpu_drawing(false)
}

pub fn pause(tab: BrowserTab) {
  skip(tab, 200ms)
  tab.click("Pause")
  wait(400ms)
}

// A paused lawn's textures are drawn only once, so the GPU has to be drawing at the press.
pub fn click_and_draw(tab: BrowserTab, label: Str) {
  tab.set_gpu_drawing(true)
  tab.click(label)
  skip(tab, 200ms)
}

// The same lawn that the page opens on, which tells a test where to look.
pub fn twin_lawn() -> Lawn { opening.grow(plots) }

// The page's world, at the tick when its ledger had these figures.
pub fn twin_world_at(figures: Accounts) -> World {
  var world = World(twin_lawn(), vec2(700, 490))
  for _ in 0..2000 {
    if world.survey().accounts == figures { return world }
    world.advance(0.1)
  }

  panic("the twin never had the page's figures")
}
