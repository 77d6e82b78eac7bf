// How the lawn looks when it's left alone: from above, from below and after dark.
import shading { Rgb, vec2 }
import test_tabs { wait }
import ../life/layout { Layout }
import ../life/opening
import ../picture/flowers
import ../picture/motes
import ../rules/species { Species }
import ./helpers/looking {
  color_at, colors_around, count_caps, count_oldest_caps, grass_color, grass_color_where,
  is_bare_earth, is_bright, is_dead_grass, is_dead_in_large, is_feeding, is_spent, is_untouched,
  mean_color, oldest_first, place_where,
}
import ./helpers/pointing { drag, drag_in_large, tap }
import ./helpers/reading { ledger_of }
import ./helpers/windows {
  large_lens_center, large_scale, open_bare_lawn, open_lawn, open_page, open_window, plot_pixels,
  skip, twin_lawn, twin_world_at,
}

with test_tabs

test "the grass is green, dark over a ring, and a little paler inside one" {
  set_time_limit(5m)
  (tab, lawn) = (open_lawn(), twin_lawn())
  plain = grass_color_where(tab, lawn, is_untouched)
  ring = grass_color_where(tab, lawn, plot => is_feeding(plot) and plot.thread?.species == :blewit)
  hollow = grass_color_where(tab, lawn, is_spent)
  expect plain.g > plain.r + 25 and plain.g > plain.b + 40
  expect ring.r + 12 < plain.r and plain.r + 12 < hollow.r < plain.r + 40
  expect hollow.g > hollow.r + 25 and hollow.g > hollow.b + 40
}

test "the opening lawn shows a dead band, two dark ones, and a ring that's just mushrooms" {
  set_time_limit(8m)
  (tab, lawn) = (open_window(1200, 750), opening.grow(Layout { columns: 155, rows: 97 }))
  drag_in_large(tab, large_lens_center, vec2(150, 92))
  skip(tab, 200ms)

  // Each of the two Champignons has dead grass on both sides of its hollow.
  for place in [vec2(41.5, 47), vec2(73, 47), vec2(19, 63), vec2(43, 64)] {
    expect is_dead_in_large(tab, place)
  }

  plain = grass_color_where(tab, lawn, is_untouched, scale: large_scale)
  for species in Species.all {
    band = grass_color_where(
      tab,
      lawn,
      plot => is_feeding(plot) and plot.thread?.species == species and plot.bleaching == 0,
      scale: large_scale,
    )

    expect if species == :waxcap { band.r + 8 > plain.r } else { band.r + 15 < plain.r }
  }
}

test "on a laptop, the page opens on dead grass, ten caps of each species and thread in the lens" {
  set_time_limit(20m)
  (width, height) = each((1536, 730), (1200, 640), (1280, 585))
  (tab, window) = (open_window(width, height), vec2(F32(width), F32(height)))
  lawn = opening.grow(Layout.fitting(window))
  scale = window / lawn.layout.size() / plot_pixels
  lens = opening.turned_to_fit(opening.meeting_place, window) / plot_pixels
  skip(tab, 200ms)
  expect colors_around(tab, lens, radius: 12, count: 64).count(is_bright) >= 3

  drag(tab, [lens, window / plot_pixels - 1])
  skip(tab, 200ms)
  dead = place_where(lawn, 1.5, plot => plot.has_dead_grass and plot.mushroom is none)
  expect is_dead_grass(mean_color(tab, dead * scale, radius: 0.7))
  for species in Species.all {
    oldest = oldest_first(lawn.mushrooms().filter(one => one.species == species))
    expect count_caps(tab, oldest[..min(oldest.size, 20)], scale: scale) >= 10
  }
}

test "each species' mushrooms stand where the soil has them, in their own color" {
  set_time_limit(5m)
  (tab, lawn) = (open_lawn(), twin_lawn())
  for species in Species.all { expect count_oldest_caps(tab, lawn, species) >= 6 }
}

test "a flower blooms on untouched ground, until it's dug up" {
  set_time_limit(5m)
  (tab, lawn) = (open_lawn(), twin_lawn())
  untouched = flowers.scatter(lawn.layout).filter(one => {
    lawn.layout.plots_within(one.at, 4).all(plot => is_untouched(lawn.soil.plots[plot]))
  })

  flower = untouched.sorted_by(one => (one.at - vec2(50, 20)).length())[0]
  eye = color_at(tab, flower.at + vec2(0.1, 0))
  expect eye.r > 170 and eye.r > eye.g - 8

  tab.click("Spade")
  drag(tab, [flower.at - vec2(2, 0), flower.at + vec2(2, 0)])
  skip(tab, 1s)
  expect is_bare_earth(color_at(tab, flower.at + vec2(0.1, 0)))
}

test "a shower comes by itself, and darkens the lawn as it passes" {
  set_time_limit(5m)
  (tab, lawn) = (open_lawn(), twin_lawn())
  place = place_where(lawn, 3, is_spent)
  skip(tab, 8s)
  dry = grass_color(tab, place)
  skip(tab, 14s)
  expect grass_color(tab, place).r + 20 < dry.r
}

test "below the grass, each species' thread glows in its own color, and spent ground is dark" {
  set_time_limit(5m)
  (tab, lawn) = (open_lawn(), twin_lawn())
  tab.click("Look below")
  skip(tab, 1400ms)
  [gold, red, violet, teal] = Species.all.map(species => {
    mean_color(
      tab,
      place_where(lawn, 1.5, plot => plot.thread?.species == species and is_feeding(plot)),
    )
  }) else panic("there are four species")

  expect gold.r > gold.g and gold.g > gold.b + 25
  expect red.r > red.g + 40 and red.r > red.b + 40
  expect violet.b > violet.r + 15 and violet.r > violet.g + 15
  expect teal.g > teal.r + 35 and teal.b > teal.r + 25

  // Thread that grew before the page opened is drawn as lines, and not just as a haze.
  old_mat = place_where(lawn, 2, plot => is_feeding(plot) and plot.mushroom is none)
  expect colors_around(tab, old_mat).count(is_bright) >= 3

  hollow = mean_color(tab, place_where(lawn, 3, is_spent))
  expect max(hollow.r, hollow.b) < 40
}

test "below the grass, a mushroom is a bright knot, and rain is a blue stain" {
  set_time_limit(5m)
  (tab, lawn) = (open_page(), twin_lawn())
  tab.click("Look below")
  drag(tab, [vec2(3, 62), vec2(20, 62)])
  skip(tab, 1400ms)
  for standing in oldest_first(lawn.mushrooms())[..5] {
    knot = color_at(tab, standing.at)
    expect min(knot.r, min(knot.g, knot.b)) > 150
  }

  expect mean_color(tab, vec2(15, 62)).b > mean_color(tab, vec2(85, 8)).b + 8
}

test "after dark the grass is dim, and a colony's threads glimmer through it" {
  set_time_limit(8m)
  tab = open_bare_lawn(["Speed up", "Waxcap"])
  wait(21s)
  tap(tab, vec2(40, 30))
  skip(tab, 6s)
  expect grass_color(tab, vec2(15, 45)).g < 60
  expect colors_around(tab, vec2(40, 30), radius: 8).count(color => color.r > color.g) >= 10
}

fn brightness(color: Rgb) -> F32 { color.r + color.g + color.b }

test "after dark, spores shine in the air above ripe mushrooms" {
  set_time_limit(8m)
  tab = open_lawn()
  tab.click("Speed up")
  wait(26s)
  tab.click("Pause")
  skip(tab, 600ms)
  world = twin_world_at(ledger_of(tab).accounts())
  expect world.sight(490).night == 1

  // Caps and thread glow too, so these are the spores that have drifted clear of both.
  (lawn, standing) = (world.garden.lawn, world.garden.lawn.mushrooms())
  clear = motes.shed_by(standing, world.sight(490)).filter(mote => {
    around = lawn.layout.plots_within(mote.at, 1.5)
    brightness(mote.light) > 1
      and around.size > 6
      and around.all(plot => lawn.soil.plots[plot].thread is none)
      and standing.all(one => (one.at - vec2(0, 1.5) - mote.at).length() > 2.5)
      and (mote.at - vec2(99, 69)).length() > 14
  })

  expect clear.size >= 3
  for mote in clear {
    expect brightness(color_at(tab, mote.at))
      > brightness(mean_color(tab, mote.at, radius: 1.5)) + 120
  }
}
