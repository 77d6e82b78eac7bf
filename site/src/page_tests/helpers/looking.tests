// Finds where to look in the picture, and says what's seen there.
import shading { Rgb, Vec2, black, direction, rgb, vec2 }
import test_tabs { BrowserTab, css }
import ../../life/lawn { Lawn, Standing }
import ../../life/layout { Layout }
import ../../picture/holes
import ../../rules/plot { Plot }
import ../../rules/species { Species }
import ./windows { large_scale, plot_pixels }

// A place whose plots all meet a condition, out to a radius. It's the one nearest the top middle.
pub fn place_where(lawn: Lawn, radius: F32, is_wanted: fn(Plot) -> Bool) -> Vec2 {
  places = List.filled_by(lawn.layout.plot_count(), plot => lawn.layout.center_of(plot))
  wanted = places.filter(place => {
    lawn.layout.plots_within(place, radius).all(plot => is_wanted(lawn.soil.plots[plot]))
  })

  wanted.min_by(place => (place - vec2(50, 18)).length()) else panic("the lawn has no such place")
}

// Of the plots that meet a condition, the one that's farthest from being hidden by a mushroom.
pub fn place_in_view_where(lawn: Lawn, is_wanted: fn(Plot) -> Bool) -> Vec2 {
  // A cap is seen above its foot.
  caps = lawn.mushrooms().map(standing => standing.at - vec2(0, 1.5))
  var wanted = List<Vec2>()
  for at, plot in lawn.soil.plots {
    if is_wanted(plot) { wanted.push(lawn.layout.center_of(at)) }
  }

  wanted.max_by(place => caps.map(cap => (cap - place).length()).min() else 0)
    else panic("the lawn has no such place")
}

// The picture's color at a place on the lawn, from 0 to 255.
pub fn color_at(tab: BrowserTab, place: Vec2) -> Rgb {
  color = tab.color_at(css("canvas"), F64(place.x * plot_pixels), F64(place.y * plot_pixels))
  rgb(F32(color.r), F32(color.g), F32(color.b))
}

// Grass and thread are speckled, so it takes a spread of pixels to say what a place looks like.
pub fn colors_around(
  tab: BrowserTab,
  place: Vec2,
  radius: F32 = 1.5,
  count: Size = 16,
) -> List<Rgb> {
  List.filled_by(count, k => {
    color_at(tab, place + direction(F32(k) * 2.4) * ((F32(k) / F32(count)).sqrt() * radius))
  })
}

// A typical green, which leaves out any mushroom or flower that's in the way.
pub fn grass_color(tab: BrowserTab, place: Vec2) -> Rgb {
  // Blades are seen above the place where they're rooted.
  typical_green(colors_around(tab, place - vec2(0, 1)))
}

// The same, over all the plots that meet a condition and aren't behind a mushroom. That evens out
// the clumps and the shadows of clouds. `scale` is for a lawn whose plots aren't seven pixels wide.
pub fn grass_color_where(
  tab: BrowserTab,
  lawn: Lawn,
  is_wanted: fn(Plot) -> Bool,
  scale: F32 = 1,
) -> Rgb {
  caps = lawn.mushrooms().map(standing => standing.at - vec2(0, 1))
  var seen = List<Vec2>()
  for at, plot in lawn.soil.plots {
    place = lawn.layout.center_of(at) - vec2(0, 0.5)
    if is_wanted(plot) and caps.all(cap => (cap - place).length() > 1.6) { seen.push(place) }
  }

  typical_green(seen.chunks(seen.size.ceil_div(60)).map(few => color_at(tab, few[0] * scale)))
}

fn typical_green(colors: [Rgb]) -> Rgb {
  greens = colors.filter(color => color.g > color.r and color.g > color.b)
  expect greens.size >= 5
  greens.sorted_by(color => color.r)[greens.size / 2]
}

pub fn mean_color(tab: BrowserTab, place: Vec2, radius: F32 = 1.5) -> Rgb {
  var sum = black
  for color in colors_around(tab, place, radius: radius) { sum += color }
  sum / 16
}

pub fn is_untouched(plot: Plot) -> Bool { plot.thread is none and plot.litter > 200 }

pub fn is_feeding(plot: Plot) -> Bool {
  plot.thread is some(thread) and thread.age > 15 and plot.litter > 60
}

pub fn is_spent(plot: Plot) -> Bool { plot.thread is none and plot.litter < 45 }

// It's far paler than bare earth.
pub fn is_dead_grass(color: Rgb) -> Bool { color.r > color.g > color.b and color.g > 125 }

pub fn is_dead_in_large(tab: BrowserTab, place: Vec2) -> Bool {
  is_dead_grass(mean_color(tab, place * large_scale, radius: 0.7))
}

// Below the grass, only thread and mushrooms are this bright.
pub fn is_bright(color: Rgb) -> Bool { max(color.r, max(color.g, color.b)) > 130 }

pub fn is_violet(color: Rgb) -> Bool { color.b > color.g }

pub fn is_bare_earth(color: Rgb) -> Bool { 150 > color.r > color.g > color.b }

pub fn shows_dug_earth(tab: BrowserTab, place: Vec2) -> Bool {
  is_bare_earth(mean_color(tab, place, radius: 0.5))
}

// Where the holes are that a fork would make at a place, on a lawn with this layout.
pub fn fork_holes_at(layout: Layout, place: Vec2) -> List<Vec2> {
  var lawn = Lawn(layout, 1)
  lawn.fork(place, place)
  holes.find(lawn).map(hole => hole.at).filter(at => (at - place).length() < 1.6)
}

// Grass has dark gaps too, but few of them.
pub fn shows_fork_holes(tab: BrowserTab, places: [Vec2], scale: F32 = 1) -> Bool {
  places.all(place => color_at(tab, place * scale).g < 60)
}

pub fn is_cap_of(species: Species, color: Rgb) -> Bool {
  match species {
    :champignon => color.r > color.g + 20 and color.g > color.b + 30
    :waxcap => color.r > color.g + 80 and color.g < color.b + 40
    :blewit => color.b > color.r + 15 and color.r > color.g + 15
    :parasol => color.b > 150 and color.r > color.b > color.r - 30
  }
}

// A mushroom rots as it ages, so the oldest have the least food. Their caps are the widest open.
pub fn oldest_first(mushrooms: [Standing]) -> List<Standing> {
  mushrooms.sorted_by(one => one.food)
}

// How many of these show a cap of their own color. A cap is somewhere above its foot, and a few are
// hidden behind others.
pub fn count_caps(tab: BrowserTab, mushrooms: [Standing], scale: Vec2 = vec2(1, 1)) -> Int {
  mushrooms.count(one => {
    [F32(1.5), 2.1, 2.7].any(up => {
      one.at.y > up and is_cap_of(one.species, color_at(tab, (one.at - vec2(0, up)) * scale))
    })
  })
}

// The same, for the eight oldest of a species that stand clear of the window's top.
pub fn count_oldest_caps(tab: BrowserTab, lawn: Lawn, species: Species) -> Int {
  in_view = lawn.mushrooms().filter(one => one.species == species and one.at.y > 6)
  count_caps(tab, oldest_first(in_view)[..8])
}
