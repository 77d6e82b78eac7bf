// Helpers for the tests that open the page and look at its picture.
import shading { Rgb, Vec2, black, direction, rgb, vec2 }
import test_tabs { BrowserTab, css, open_blank_tab, wait }
import ./life/lawn { Lawn }
import ./life/layout { Layout }
import ./life/opening
import ./rules/plot { Plot }

// A window of 700 by 490 pixels has a lawn of this size, so a plot is seven pixels wide.
const plots = Layout { columns: 100, rows: 70 }
pub const plot_pixels = 7

// The GPU is drawn in software, so the window is small, and nothing is drawn until `skip` asks.
pub fn open_page() -> BrowserTab { open_window(700, 490) }

pub fn open_window(width: Int, height: Int) -> BrowserTab { load(open_blank_tab(), width, height) }

pub fn open_phone(width: Int, height: Int) -> BrowserTab {
  tab = open_blank_tab()
  tab.add_touch_screen()
  load(tab, width, height)
}

fn load(tab: BrowserTab, width: Int, height: Int) -> BrowserTab {
  tab.add_gpu()
  tab.resize(width, height)
  tab.set_frame_rate(5)
  tab.set_gpu_drawing(false)
  tab.visit("/")
  wait(450ms)
  tab
}

pub const first_lens_center = vec2(70, 38.5)

// Opens the page, and moves the lens out of the way.
pub fn open_lawn() -> BrowserTab {
  tab = open_page()
  drag(tab, [first_lens_center, vec2(99, 69)])
  skip(tab, 200ms)
  tab
}

// Lets time pass, and draws only the last frame of it.
pub fn skip(tab: BrowserTab, time: Duration) {
  wait(time - 200ms)
  tab.set_gpu_drawing(true)
  wait(200ms)
  tab.set_gpu_drawing(false)
}

// The same lawn that the page opens on, which tells a test where to look.
pub fn twin_lawn() -> Lawn { opening.grow(plots) }

// A place whose plots all meet a condition, out to a radius. It's the one nearest the top middle.
pub fn place_where(lawn: Lawn, radius: F32, is_wanted: fn(Plot) -> Bool) -> Vec2 {
  places = List.filled_by(lawn.layout.plot_count(), plot => lawn.layout.center_of(plot))
  wanted = places.filter(place => {
    lawn.layout.plots_within(place, radius).all(plot => is_wanted(lawn.soil.plots[plot]))
  })

  wanted.min_by(place => (place - vec2(50, 18)).length()) else panic("the lawn has no such place")
}

// Of the plots that meet a condition, the one that's farthest from being hidden by a mushroom.
pub fn place_in_view_where(lawn: Lawn, is_wanted: fn(Plot) -> Bool) -> Vec2 {
  // A cap is seen above its foot.
  caps = lawn.mushrooms().map(standing => standing.at - vec2(0, 1.5))
  var wanted = List<Vec2>()
  for at, plot in lawn.soil.plots {
    if is_wanted(plot) { wanted.push(lawn.layout.center_of(at)) }
  }

  wanted.max_by(place => caps.map(cap => (cap - place).length()).min() else 0)
    else panic("the lawn has no such place")
}

// The picture's color at a place on the lawn, from 0 to 255.
pub fn color_at(tab: BrowserTab, place: Vec2) -> Rgb {
  color = tab.color_at(css("canvas"), F64(place.x * plot_pixels), F64(place.y * plot_pixels))
  rgb(F32(color.r), F32(color.g), F32(color.b))
}

// Grass and thread are speckled, so it takes a spread of pixels to say what a place looks like.
pub fn colors_around(
  tab: BrowserTab,
  place: Vec2,
  radius: F32 = 1.5,
  count: Size = 16,
) -> List<Rgb> {
  List.filled_by(count, k => {
    color_at(tab, place + direction(F32(k) * 2.4) * ((F32(k) / F32(count)).sqrt() * radius))
  })
}

// A typical green, which leaves out any mushroom or flower that's in the way.
pub fn grass_color(tab: BrowserTab, place: Vec2) -> Rgb {
  // Blades are seen above the place where they're rooted.
  typical_green(colors_around(tab, place - vec2(0, 1)))
}

// The same, over all the plots that meet a condition and aren't behind a mushroom. That evens out
// the clumps and the shadows of clouds. `scale` is for a lawn whose plots aren't seven pixels wide.
pub fn grass_color_where(
  tab: BrowserTab,
  lawn: Lawn,
  is_wanted: fn(Plot) -> Bool,
  scale: F32 = 1,
) -> Rgb {
  caps = lawn.mushrooms().map(standing => standing.at - vec2(0, 1))
  var seen = List<Vec2>()
  for at, plot in lawn.soil.plots {
    place = lawn.layout.center_of(at) - vec2(0, 0.5)
    if is_wanted(plot) and caps.all(cap => (cap - place).length() > 1.6) { seen.push(place) }
  }

  typical_green(seen.chunks(seen.size.ceil_div(60)).map(few => color_at(tab, few[0] * scale)))
}

fn typical_green(colors: [Rgb]) -> Rgb {
  greens = colors.filter(color => color.g > color.r and color.g > color.b)
  expect greens.size >= 5
  greens.sorted_by(color => color.r)[greens.size / 2]
}

pub fn mean_color(tab: BrowserTab, place: Vec2, radius: F32 = 1.5) -> Rgb {
  var sum = black
  for color in colors_around(tab, place, radius: radius) { sum += color }
  sum / 16
}

pub fn point_at(tab: BrowserTab, place: Vec2) {
  tab.point_at(css("canvas"), F64(place.x * plot_pixels), F64(place.y * plot_pixels))
}

pub fn tap(tab: BrowserTab, place: Vec2) { drag(tab, [place]) }

pub fn drag(tab: BrowserTab, path: [Vec2]) {
  point_at(tab, path[0])
  tab.pointer_down()
  for place in path[1..] { point_at(tab, place) }
  tab.pointer_up()
}

pub fn put_finger(tab: BrowserTab, finger: Int, place: Vec2) {
  (x, y) = (F64(place.x * plot_pixels), F64(place.y * plot_pixels))
  tab.finger_down(css("canvas"), x, y, finger: finger)
}

pub fn slide_finger(tab: BrowserTab, finger: Int, place: Vec2) {
  (x, y) = (F64(place.x * plot_pixels), F64(place.y * plot_pixels))
  tab.finger_move(css("canvas"), x, y, finger: finger)
}
