import shading { Rgb, Vec2, direction, vec2 }
import test_tabs { BrowserTab, becomes_true, css, role, wait }
import ./life/lawn { Lawn }
import ./life/layout { Layout }
import ./life/opening
import ./page_tests/helpers/looking {
  color_at, colors_around, count_caps, count_oldest_caps, fork_holes_at, grass_color,
  grass_color_where, is_bare_earth, is_bright, is_cap_of, is_dead_grass, is_dead_in_large,
  is_feeding, is_spent, is_untouched, is_violet, mean_color, oldest_first, place_in_view_where,
  place_where, shows_fork_holes,
}
import ./page_tests/helpers/pointing { drag, drag_in_large, tap }
import ./page_tests/helpers/reading { ledger_of, numbers_in, pressed_state }
import ./page_tests/helpers/windows {
  clearing, click_and_draw, first_lens_center, large_lens_center, large_scale, offer,
  open_bare_lawn, open_lawn, open_page, open_window, pause, plot_pixels, skip, twin_lawn,
  twin_world_at,
}
import ./picture/flowers
import ./picture/motes
import ./rules/soil { mushroom_cost }
import ./rules/species { Species }

with test_tabs

test "the grass is green, dark over a ring, and a little paler inside one" {
  set_time_limit(5m)
  (tab, lawn) = (open_lawn(), twin_lawn())
  plain = grass_color_where(tab, lawn, is_untouched)
  ring = grass_color_where(tab, lawn, plot => is_feeding(plot) and plot.thread?.species == :blewit)
  hollow = grass_color_where(tab, lawn, is_spent)
  expect plain.g > plain.r + 25 and plain.g > plain.b + 40
  expect ring.r + 12 < plain.r and plain.r + 12 < hollow.r < plain.r + 40
  expect hollow.g > hollow.r + 25 and hollow.g > hollow.b + 40
}

test "the opening lawn shows a dead band, two dark ones, and a ring that's just mushrooms" {
  set_time_limit(8m)
  (tab, lawn) = (open_window(1200, 750), opening.grow(Layout { columns: 155, rows: 97 }))
  drag_in_large(tab, large_lens_center, vec2(150, 92))
  skip(tab, 200ms)

  // Each of the two Champignons has dead grass on both sides of its hollow.
  for place in [vec2(41.5, 47), vec2(73, 47), vec2(19, 63), vec2(43, 64)] {
    expect is_dead_in_large(tab, place)
  }

  plain = grass_color_where(tab, lawn, is_untouched, scale: large_scale)
  for species in Species.all {
    band = grass_color_where(
      tab,
      lawn,
      plot => is_feeding(plot) and plot.thread?.species == species and plot.bleaching == 0,
      scale: large_scale,
    )

    expect if species == :waxcap { band.r + 8 > plain.r } else { band.r + 15 < plain.r }
  }
}

test "a flower blooms on untouched ground, until it's dug up" {
  set_time_limit(5m)
  (tab, lawn) = (open_lawn(), twin_lawn())
  untouched = flowers.scatter(lawn.layout).filter(one => {
    lawn.layout.plots_within(one.at, 4).all(plot => is_untouched(lawn.soil.plots[plot]))
  })

  flower = untouched.sorted_by(one => (one.at - vec2(50, 20)).length())[0]
  eye = color_at(tab, flower.at + vec2(0.1, 0))
  expect eye.r > 170 and eye.r > eye.g - 8

  tab.click("Spade")
  drag(tab, [flower.at - vec2(2, 0), flower.at + vec2(2, 0)])
  skip(tab, 1s)
  expect is_bare_earth(color_at(tab, flower.at + vec2(0.1, 0)))
}

test "each species' mushrooms stand where the soil has them, in their own color" {
  set_time_limit(5m)
  (tab, lawn) = (open_lawn(), twin_lawn())
  for species in Species.all { expect count_oldest_caps(tab, lawn, species) >= 6 }
}

test "on a laptop, the page opens on dead grass, ten caps of each species and thread in the lens" {
  set_time_limit(20m)
  (width, height) = each((1536, 730), (1200, 640), (1280, 585))
  (tab, window) = (open_window(width, height), vec2(F32(width), F32(height)))
  lawn = opening.grow(Layout.fitting(window))
  scale = window / lawn.layout.size() / plot_pixels
  lens = opening.turned_to_fit(opening.meeting_place, window) / plot_pixels
  skip(tab, 200ms)
  expect colors_around(tab, lens, radius: 12, count: 64).count(is_bright) >= 3

  drag(tab, [lens, window / plot_pixels - 1])
  skip(tab, 200ms)
  dead = place_where(lawn, 1.5, plot => plot.has_dead_grass and plot.mushroom is none)
  expect is_dead_grass(mean_color(tab, dead * scale, radius: 0.7))
  for species in Species.all {
    oldest = oldest_first(lawn.mushrooms().filter(one => one.species == species))
    expect count_caps(tab, oldest[..min(oldest.size, 20)], scale: scale) >= 10
  }
}

test "below the grass, each species' thread glows in its own color, and spent ground is dark" {
  set_time_limit(5m)
  (tab, lawn) = (open_lawn(), twin_lawn())
  tab.click("Look below")
  skip(tab, 1400ms)
  [gold, red, violet, teal] = Species.all.map(species => {
    mean_color(
      tab,
      place_where(lawn, 1.5, plot => plot.thread?.species == species and is_feeding(plot)),
    )
  }) else panic("there are four species")

  expect gold.r > gold.g and gold.g > gold.b + 25
  expect red.r > red.g + 40 and red.r > red.b + 40
  expect violet.b > violet.r + 15 and violet.r > violet.g + 15
  expect teal.g > teal.r + 35 and teal.b > teal.r + 25

  // Thread that grew before the page opened is drawn as lines, and not just as a haze.
  old_mat = place_where(lawn, 2, plot => is_feeding(plot) and plot.mushroom is none)
  expect colors_around(tab, old_mat).count(is_bright) >= 3

  hollow = mean_color(tab, place_where(lawn, 3, is_spent))
  expect max(hollow.r, hollow.b) < 40
}

test "below the grass, a mushroom is a bright knot, and rain is a blue stain" {
  set_time_limit(5m)
  (tab, lawn) = (open_page(), twin_lawn())
  tab.click("Look below")
  drag(tab, [vec2(3, 62), vec2(20, 62)])
  skip(tab, 1400ms)
  for standing in oldest_first(lawn.mushrooms())[..5] {
    knot = color_at(tab, standing.at)
    expect min(knot.r, min(knot.g, knot.b)) > 150
  }

  expect mean_color(tab, vec2(15, 62)).b > mean_color(tab, vec2(85, 8)).b + 8
}

test "a shower comes by itself, and darkens the lawn as it passes" {
  set_time_limit(5m)
  (tab, lawn) = (open_lawn(), twin_lawn())
  place = place_where(lawn, 3, is_spent)
  skip(tab, 8s)
  dry = grass_color(tab, place)
  skip(tab, 14s)
  expect grass_color(tab, place).r + 20 < dry.r
}

test "a tap sends out threads of the chosen species, and a second tap there is refused" {
  set_time_limit(5m)
  tab = open_lawn()
  expect not colors_around(tab, clearing).any(is_violet)
  tab.click("Blewit")
  tap(tab, clearing)

  // The puff of dust flies out faster than the threads grow.
  skip(tab, 600ms)
  expect [-3, 3].any(x => colors_around(tab, clearing + vec2(F32(x), 0), radius: 1).any(is_violet))

  // By now the puff of dust has gone, and what shows is thread.
  skip(tab, 2200ms)
  expect colors_around(tab, clearing, radius: 3, count: 64).count(is_violet) >= 12
  tap(tab, clearing)
  skip(tab, 200ms)
  expect tab.is_visible("There's thread here already. Try a stroke of rain.")
}

test "a stroke brings raindrops, which leave the grass wet" {
  set_time_limit(5m)
  tab = open_lawn()
  dry = grass_color(tab, clearing)
  drag(tab, List.filled_by(12, k => clearing + vec2(F32(k % 2) * 10 - 5, 0)))
  skip(tab, 800ms)
  expect colors_around(tab, clearing, radius: 4).count(color => color.b > 90) >= 3

  skip(tab, 1s)
  expect grass_color(tab, clearing).r < dry.r
}

test "a stroke over a ring that a trench has stopped brings up a circle of caps" {
  set_time_limit(8m)
  (tab, spore) = (open_bare_lawn(["Speed up", "Waxcap", "Spade"]), vec2(35, 35))
  tap(tab, spore)
  drag(tab, List.filled_by(14, k => spore + direction(F32(k) / 2) * 11))
  wait(8s)
  tab.click("Rain")
  drag(tab, List.filled_by(14, k => spore + direction(F32(k) / 2) * 7))
  skip(tab, 2s)
  expect ledger_of(tab).mushrooms > 10 * mushroom_cost

  // A cap is seen above its foot.
  row = List.filled_by(25, k => spore - vec2(0, 1.7) + direction(F32(k) / 4) * 8.7)
  expect row.count(place => is_cap_of(:waxcap, color_at(tab, place))) >= 8
  expect not colors_around(tab, spore, radius: 4).any(color => is_cap_of(:waxcap, color))
}

test "bare earth shows where strangers have met, and where the spade has been" {
  set_time_limit(5m)
  (tab, lawn) = (open_lawn(), twin_lawn())
  border = place_in_view_where(lawn, plot => 0 < plot.barren_for < 700)
  expect is_bare_earth(mean_color(tab, border, radius: 0.4))
  expect not is_bare_earth(mean_color(tab, clearing, radius: 1))

  tab.click("Spade")
  drag(tab, [clearing - vec2(5, 0), clearing + vec2(5, 0)])
  skip(tab, 1s)
  expect is_bare_earth(mean_color(tab, clearing, radius: 1))
}

test "the ledger names each account, and they change but always add up to the lawn's supply" {
  set_time_limit(5m)
  (tab, lawn) = (open_page(), twin_lawn())
  expect tab.texts(css("dt")) == ["Litter", "Reserves", "Thread", "Mushrooms"]

  // The page is a few ticks ahead of its twin.
  (first, twin) = (ledger_of(tab), lawn.soil.accounts())
  for (shown, amount) in [
    (first.litter, twin.litter),
    (first.reserves, twin.reserves),
    (first.thread, twin.thread),
    (first.mushrooms, twin.mushrooms),
  ] {
    expect (shown - amount).abs() < amount / 20
  }

  wait(3s)
  later = ledger_of(tab)
  expect later != first and later.sum() == first.sum() == lawn.soil.supply
  expect tab.is_visible("{lawn.soil.supply.with_commas()} crumbs of food")
}

test "kin sown side by side fuse, and the page gives the sum and names the colony under the lens" {
  set_time_limit(5m)
  tab = open_page()
  tab.click("Waxcap")
  tap(tab, clearing - vec2(2, 0))
  tap(tab, clearing + vec2(2, 0))
  drag(tab, [first_lens_center, clearing + vec2(2.2, 0.2)])
  wait(3s)
  expect tab.texts(css(".news strong")) == ["Waxcap colonies fused"]
  expect numbers_in(tab.texts(css(".news span"))) is [first, second, pooled]
    and first + second == pooled
  expect tab.texts(css(".find strong")) == ["Waxcap colony"]
}

test "a wave of light spreads through the grass from where two colonies fuse, and then fades" {
  set_time_limit(8m)
  tab = open_bare_lawn(["Blewit"])
  for x in [20, 40] { tap(tab, vec2(F32(x), 30)) }
  wait(10s)
  expect becomes_true(20s, () => tab.is_visible("Blewit colonies fused"))

  skip(tab, 600ms)
  expect colors_around(tab, vec2(30, 30), radius: 8).count(is_violet) >= 4
  skip(tab, 5s)
  expect not colors_around(tab, vec2(30, 30), radius: 8).any(is_violet)
}

test "the wave from a fusion doesn't light up a stranger's ring" {
  set_time_limit(8m)
  tab = open_bare_lawn(["Look below", "Blewit"])
  for x in [20, 40] { tap(tab, vec2(F32(x), 30)) }
  tab.click("Waxcap")
  tap(tab, vec2(30, 47))
  wait(10s)
  expect becomes_true(20s, () => tab.is_visible("Blewit colonies fused"))

  // The wave has now gone about 14 plots, which takes it into all three rings.
  skip(tab, 2200ms)
  expect mean_color(tab, vec2(45, 30)).g > 120
  stranger = mean_color(tab, vec2(30, 43))
  expect stranger.r > stranger.b + 40
}

// Two blewits that have just fused, and a younger one below them that has joined nobody.
fn fuse_beside_a_third() -> BrowserTab {
  tab = open_bare_lawn(["Look below", "Blewit"])
  for x in [140, 280] { tap(tab, vec2(F32(x), 190) / plot_pixels) }
  wait(12s)
  tap(tab, vec2(210, 309) / plot_pixels)
  expect becomes_true(20s, () => tab.is_visible("Blewit colonies fused"))
  tab
}

// Threads are bright by themselves, but only a wave lights the ground between them.
fn shows_wave(tab: BrowserTab, place: Vec2) -> Bool {
  colors_around(tab, place, radius: 1).all(color => color.b > 130)
}

test "the wave from a fusion doesn't light up kin that took no part, however it's seen" {
  set_time_limit(8m)
  (tab, third) = (fuse_beside_a_third(), vec2(29.5, 38.7))
  skip(tab, 2s)
  tab.click("Pause")
  expect shows_wave(tab, vec2(19, 21.5)) and shows_wave(tab, vec2(42.5, 28))
  expect not shows_wave(tab, third)

  tab.click("Look below")
  skip(tab, 1400ms)
  expect shows_wave(tab, vec2(19, 21.5)) and shows_wave(tab, vec2(42.5, 28))
  expect not shows_wave(tab, third)

  drag(tab, [first_lens_center, third])
  skip(tab, 200ms)
  expect not shows_wave(tab, third)
}

test "when a third ring joins two that have fused, the wave shows on both sides of the meeting" {
  set_time_limit(8m)
  tab = fuse_beside_a_third()
  first_sum = tab.texts(css(".news span"))
  expect becomes_true(20s, () => tab.texts(css(".news span")) is [sum] and [sum] != first_sum)
  skip(tab, 1s)
  sides = [vec2(27, 29.5), vec2(27, 42.5)]
  expect sides.all(side => shows_wave(tab, side))
  skip(tab, 4s)
  expect not sides.any(side => shows_wave(tab, side))
}

test "the buttons pause the lawn, replace it, still its weather and speed it up" {
  set_time_limit(5m)
  tab = open_page()
  tab.click("Pause")
  wait(400ms)
  paused = ledger_of(tab)
  wait(1s)
  expect ledger_of(tab) == paused

  // A stroke sets it going again.
  drag(tab, [clearing, clearing + vec2(5, 0)])
  wait(1s)
  expect ledger_of(tab) != paused

  for label in ["Showers and wild spores", "New lawn", "Speed up"] { tab.click(label) }
  skip(tab, 3s)
  expect ledger_of(tab).is_all_litter()

  // A wild spore comes every eight seconds, which now pass in two.
  tab.click("Showers and wild spores")
  wait(3s)
  expect ledger_of(tab).thread > 0
}

test "the guide explains the rings, and closes again" {
  set_time_limit(5m)
  tab = open_page()
  tab.click("Why rings?")
  expect tab.is_visible("Why do mushrooms grow in rings?")
  tab.click("Keys")
  expect tab.is_visible("Look closer") and tab.is_visible("Move the view left")
  tab.click("Back to the lawn")
  expect not tab.is_visible("Why do mushrooms grow in rings?")
}

test "the guide tells the three kinds of ring apart, and lists the fork's key" {
  set_time_limit(5m)
  tab = open_page()
  tab.click("Why rings?")
  expect tab.is_visible("Which ring is in my lawn?")
  [dead, dark, plain] = tab.texts(css(".kind")) else panic("there are three kinds")
  expect ["dead grass", "Champignon", "sheds the rain", "Fork", "leaves the fungus alive"].all(
    words => dead.contains(words)
  )
  expect ["dark green", "Blewit", "Parasol", "nothing to do"].all(words => dark.contains(words))
  expect ["Just mushrooms", "Waxcap", "nothing to do"].all(words => plain.contains(words))
  tab.click("Keys")
  expect tab.is_visible("Fork under the lens")
}

test "after dark the grass is dim, and a colony's threads glimmer through it" {
  set_time_limit(8m)
  tab = open_bare_lawn(["Speed up", "Waxcap"])
  wait(21s)
  tap(tab, vec2(40, 30))
  skip(tab, 6s)
  expect grass_color(tab, vec2(15, 45)).g < 60
  expect colors_around(tab, vec2(40, 30), radius: 8).count(color => color.r > color.g) >= 10
}

fn brightness(color: Rgb) -> F32 { color.r + color.g + color.b }

test "after dark, spores shine in the air above ripe mushrooms" {
  set_time_limit(8m)
  tab = open_lawn()
  tab.click("Speed up")
  wait(26s)
  tab.click("Pause")
  skip(tab, 600ms)
  world = twin_world_at(ledger_of(tab).accounts())
  expect world.sight(490).night == 1

  // Caps and thread glow too, so these are the spores that have drifted clear of both.
  (lawn, standing) = (world.lawn, world.lawn.mushrooms())
  clear = motes.shed_by(standing, world.sight(490)).filter(mote => {
    around = lawn.layout.plots_within(mote.at, 1.5)
    brightness(mote.light) > 1
      and around.size > 6
      and around.all(plot => lawn.soil.plots[plot].thread is none)
      and standing.all(one => (one.at - vec2(0, 1.5) - mote.at).length() > 2.5)
      and (mote.at - vec2(99, 69)).length() > 14
  })

  expect clear.size >= 3
  for mote in clear {
    expect brightness(color_at(tab, mote.at))
      > brightness(mean_color(tab, mote.at, radius: 1.5)) + 120
  }
}

test "the fork's holes show from above and from below, until they close" {
  set_time_limit(8m)
  tab = open_bare_lawn(["Dismiss", "Fork"])
  places = fork_holes_at(Layout { columns: 100, rows: 70 }, vec2(40, 30))
  skip(tab, 200ms)
  expect places.size >= 6 and not shows_fork_holes(tab, places)
  drag(tab, [vec2(35, 30), vec2(45, 30)])
  skip(tab, 400ms)
  expect shows_fork_holes(tab, places)

  // From below, their lips are lit by the sky.
  tab.click("Look below")
  skip(tab, 1400ms)
  expect mean_color(tab, vec2(40, 30)).b > mean_color(tab, vec2(40, 40)).b + 15
  tab.click("Speed up")
  skip(tab, 8s)
  expect mean_color(tab, vec2(40, 30)).b < mean_color(tab, vec2(40, 40)).b + 8
}

test "M or Mow clears a wet lawn, sets it going, and leaves the tool and the spores chosen" {
  set_time_limit(5m)
  tab = open_page()
  for label in ["Showers and wild spores", "Waxcap", "Spade"] { tab.click(label) }
  pause(tab)
  before = ledger_of(tab)
  expect before.mushrooms > 50 * mushroom_cost
  if each(false, true) { tab.click("Mow") } else { tab.press("m") }
  wait(400ms)
  expect ledger_of(tab).mushrooms == 0 and ledger_of(tab).total == before.total == before.sum()
  expect ["Pause", "Waxcap", "Spade", "Mow"].map(label => pressed_state(tab, label))
    == ["false", "true", "true", none]

  wait(6s)
  expect ledger_of(tab).mushrooms == 0
  tab.click("Rain")
  drag(tab, [vec2(2, 36), vec2(55, 36)])
  wait(5s)
  expect ledger_of(tab).mushrooms > 3 * mushroom_cost
}

fn count_knots(tab: BrowserTab, lawn: Lawn) -> Int {
  oldest_first(lawn.mushrooms())[..8].count(one => {
    knot = color_at(tab, one.at)
    min(knot.r, min(knot.g, knot.b)) > 200
  })
}

test "mown mushrooms are gone from above and from below, without waiting for a tick" {
  set_time_limit(8m)
  (tab, lawn, is_below) = (open_lawn(), twin_lawn(), each(false, true))
  pause(tab)
  if is_below { tab.click("Look below") }
  skip(tab, 1400ms)
  expect (if is_below { count_knots(tab, lawn) } else { count_oldest_caps(tab, lawn, :waxcap) })
    >= 6

  // This draws just one frame, in which the lawn is still paused.
  tab.press("m")
  skip(tab, 200ms)
  expect (if is_below { count_knots(tab, lawn) } else { count_oldest_caps(tab, lawn, :waxcap) })
    == 0
}

// `boldness` is how much greener the mower's light stripes are than its dark ones, and `roughness`
// is how much the green varies from one blade to the next, which is less in short grass.
data Cut { boldness: F32, roughness: F32 }

// This looks at 60 by 15 plots, from their top left corner. It compares the two sides of each
// stripe's edge, which a cloud's shadow darkens alike.
fn cut_at(tab: BrowserTab, corner: Vec2, scale: F32 = 1) -> Cut {
  across = vec2(0.19, 0.085)
  places = List.filled_by(3600, k => corner + vec2(F32(k % 120), F32(k / 120)) / 2)
  edges = places.filter(place => place.dot(across).sin().abs() < 0.1)
  var boldness: F32 = 0, roughness: F32 = 0
  for edge in edges {
    step = across * edge.dot(across).cos() * 12
    [light, dark, beside] = [step, -step, vec2(0.5, 0) - step].map(offset => {
      color_at(tab, (edge + offset) * scale).g
    }) else panic("there are three")

    boldness += light - dark
    roughness += (beside - dark).abs()
  }

  Cut { boldness: boldness / F32(edges.size), roughness: roughness / F32(edges.size) }
}

test "mown grass is short and boldly striped, still shows its bands, and grows back in 20 seconds" {
  set_time_limit(20m)
  (tab, corner) = (open_window(1200, 750), vec2(60, 3))
  var lawn = opening.grow(Layout { columns: 155, rows: 97 })
  lawn.run(20)
  lawn.mow()
  for label in ["Showers and wild spores", "Waxcap", "Spade"] { tab.click(label) }
  wait(20s)
  pause(tab)
  expect ledger_of(tab).mushrooms > 0
  uncut = cut_at(tab, corner, scale: large_scale)

  tab.press("m")
  skip(tab, 400ms)
  expect ["Pause", "Waxcap", "Spade"].map(label => pressed_state(tab, label))
    == ["false", "true", "true"]
  expect ledger_of(tab).mushrooms == 0
  cut = cut_at(tab, corner, scale: large_scale)
  expect cut.boldness > uncut.boldness + 25 and cut.roughness < uncut.roughness * 0.7
  expect [vec2(13, 61), vec2(58, 29)].all(place => is_dead_in_large(tab, place))
  plain = grass_color_where(tab, lawn, is_untouched, scale: large_scale)
  band = grass_color_where(
    tab,
    lawn,
    plot => is_feeding(plot) and plot.thread?.species == :blewit,
    scale: large_scale,
  )

  expect band.r + 15 < plain.r

  skip(tab, 19600ms)
  grown = cut_at(tab, corner, scale: large_scale)
  expect grown.boldness < uncut.boldness + 10 and grown.roughness > uncut.roughness * 0.8
}

test "a bare lawn can be mown and mown again, and is brought back as freshly cut as it was" {
  set_time_limit(20m)
  (tab, corner) = (open_bare_lawn(["Dismiss"]), vec2(4, 8))
  skip(tab, 400ms)
  (ledger, uncut) = (ledger_of(tab), cut_at(tab, corner))
  tab.click("Mow")
  skip(tab, 400ms)
  cut = cut_at(tab, corner)
  expect cut.boldness > uncut.boldness + 25 and ledger_of(tab) == ledger

  wait(14600ms)
  tab.click(role(:button, "Mow"))
  skip(tab, 10s)
  half = cut_at(tab, corner)
  expect uncut.boldness + 10 < half.boldness < cut.boldness - 10

  tab.click("Pause")
  click_and_draw(tab, "New lawn")
  expect cut_at(tab, corner).boldness < half.boldness - 10
  wait(8s)
  click_and_draw(tab, offer)
  expect (cut_at(tab, corner).boldness - half.boldness).abs() < 8
}
