// Strokes of the rain, the spade and the fork.
import shading { direction, vec2 }
import test_tabs { wait }
import ../life/layout { Layout }
import ../rules/soil { mushroom_cost }
import ./helpers/looking {
  color_at, colors_around, fork_holes_at, grass_color, is_bare_earth, is_cap_of, mean_color,
  place_in_view_where, shows_fork_holes,
}
import ./helpers/pointing { drag, tap }
import ./helpers/reading { ledger_of }
import ./helpers/windows { clearing, open_bare_lawn, open_lawn, skip, twin_lawn }

with test_tabs

test "a stroke brings raindrops, which leave the grass wet" {
  set_time_limit(5m)
  tab = open_lawn()
  dry = grass_color(tab, clearing)
  drag(tab, List.filled_by(12, k => clearing + vec2(F32(k % 2) * 10 - 5, 0)))
  skip(tab, 800ms)
  expect colors_around(tab, clearing, radius: 4).count(color => color.b > 90) >= 3

  skip(tab, 1s)
  expect grass_color(tab, clearing).r < dry.r
}

test "a stroke over a ring that a trench has stopped brings up a circle of caps" {
  set_time_limit(8m)
  (tab, spore) = (open_bare_lawn(["Speed up", "Waxcap", "Spade"]), vec2(35, 35))
  tap(tab, spore)
  drag(tab, List.filled_by(14, k => spore + direction(F32(k) / 2) * 11))
  wait(8s)
  tab.click("Rain")
  drag(tab, List.filled_by(14, k => spore + direction(F32(k) / 2) * 7))
  skip(tab, 2s)
  expect ledger_of(tab).mushrooms > 10 * mushroom_cost

  // A cap is seen above its foot.
  row = List.filled_by(25, k => spore - vec2(0, 1.7) + direction(F32(k) / 4) * 8.7)
  expect row.count(place => is_cap_of(:waxcap, color_at(tab, place))) >= 8
  expect not colors_around(tab, spore, radius: 4).any(color => is_cap_of(:waxcap, color))
}

test "bare earth shows where strangers have met, and where the spade has been" {
  set_time_limit(5m)
  (tab, lawn) = (open_lawn(), twin_lawn())
  border = place_in_view_where(lawn, plot => 0 < plot.barren_for < 700)
  expect is_bare_earth(mean_color(tab, border, radius: 0.4))
  expect not is_bare_earth(mean_color(tab, clearing, radius: 1))

  tab.click("Spade")
  drag(tab, [clearing - vec2(5, 0), clearing + vec2(5, 0)])
  skip(tab, 1s)
  expect is_bare_earth(mean_color(tab, clearing, radius: 1))
}

test "the fork's holes show from above and from below, until they close" {
  set_time_limit(8m)
  tab = open_bare_lawn(["Dismiss", "Fork"])
  places = fork_holes_at(Layout { columns: 100, rows: 70 }, vec2(40, 30))
  skip(tab, 200ms)
  expect places.size >= 6 and not shows_fork_holes(tab, places)
  drag(tab, [vec2(35, 30), vec2(45, 30)])
  skip(tab, 400ms)
  expect shows_fork_holes(tab, places)

  // From below, their lips are lit by the sky.
  tab.click("Look below")
  skip(tab, 1400ms)
  expect mean_color(tab, vec2(40, 30)).b > mean_color(tab, vec2(40, 40)).b + 15
  tab.click("Speed up")
  skip(tab, 8s)
  expect mean_color(tab, vec2(40, 30)).b < mean_color(tab, vec2(40, 40)).b + 8
}
