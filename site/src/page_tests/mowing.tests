// Mowing, by its button and by its key, and how mown grass looks.
import shading { Vec2, direction, vec2 }
import test_tabs { BrowserTab, role, wait }
import ../life/lawn { Lawn }
import ../life/layout { Layout }
import ../life/opening
import ../rules/soil { mushroom_cost }
import ./helpers/looking {
  color_at, count_oldest_caps, grass_color_where, is_dead_in_large, is_feeding, is_untouched,
  oldest_first,
}
import ./helpers/pointing { drag, tap }
import ./helpers/reading { ledger_of, pressed_state }
import ./helpers/windows {
  click_and_draw, large_scale, offer, open_bare_lawn, open_lawn, open_page, open_window, pause,
  skip, twin_lawn,
}

with test_tabs

test "README.md's example grows a ring, mows it, and brings its mushrooms back" {
  set_time_limit(8m)
  (tab, spore) = (open_bare_lawn(["Blewit"]), vec2(30, 32))
  tap(tab, spore)
  wait(40s)
  expect ledger_of(tab).thread > 0 and ledger_of(tab).mushrooms == 0

  around = List.filled_by(14, k => spore + direction(F32(k) / 2) * 12)
  drag(tab, around)
  wait(5s)
  expect ledger_of(tab).mushrooms > 20 * mushroom_cost

  tab.press("m")
  wait(5s)
  expect ledger_of(tab).thread > 0 and ledger_of(tab).mushrooms == 0

  drag(tab, around)
  wait(5s)
  expect ledger_of(tab).mushrooms > 20 * mushroom_cost
}

test "M or Mow clears a wet lawn, sets it going, and leaves the tool and the spores chosen" {
  set_time_limit(5m)
  tab = open_page()
  for label in ["Showers and wild spores", "Waxcap", "Spade"] { tab.click(label) }
  pause(tab)
  before = ledger_of(tab)
  expect before.mushrooms > 50 * mushroom_cost
  if each(false, true) { tab.click("Mow") } else { tab.press("m") }
  wait(400ms)
  expect ledger_of(tab).mushrooms == 0 and ledger_of(tab).total == before.total == before.sum()
  expect ["Pause", "Waxcap", "Spade", "Mow"].map(label => pressed_state(tab, label))
    == ["false", "true", "true", none]

  wait(6s)
  expect ledger_of(tab).mushrooms == 0
  tab.click("Rain")
  drag(tab, [vec2(2, 36), vec2(55, 36)])
  wait(5s)
  expect ledger_of(tab).mushrooms > 3 * mushroom_cost
}

fn count_knots(tab: BrowserTab, lawn: Lawn) -> Int {
  oldest_first(lawn.mushrooms())[..8].count(one => {
    knot = color_at(tab, one.at)
    min(knot.r, min(knot.g, knot.b)) > 200
  })
}

test "mown mushrooms are gone from above and from below, without waiting for a tick" {
  set_time_limit(8m)
  (tab, lawn, is_below) = (open_lawn(), twin_lawn(), each(false, true))
  pause(tab)
  if is_below { tab.click("Look below") }
  skip(tab, 1400ms)
  expect (if is_below { count_knots(tab, lawn) } else { count_oldest_caps(tab, lawn, :waxcap) })
    >= 6

  // This draws just one frame, in which the lawn is still paused.
  tab.press("m")
  skip(tab, 200ms)
  expect (if is_below { count_knots(tab, lawn) } else { count_oldest_caps(tab, lawn, :waxcap) })
    == 0
}

// `boldness` is how much greener the mower's light stripes are than its dark ones, and `roughness`
// is how much the green varies from one blade to the next, which is less in short grass.
data Cut { boldness: F32, roughness: F32 }

// This looks at 60 by 15 plots, from their top left corner. It compares the two sides of each
// stripe's edge, which a cloud's shadow darkens alike.
fn cut_at(tab: BrowserTab, corner: Vec2, scale: F32 = 1) -> Cut {
  across = vec2(0.19, 0.085)
  places = List.filled_by(3600, k => corner + vec2(F32(k % 120), F32(k / 120)) / 2)
  edges = places.filter(place => place.dot(across).sin().abs() < 0.1)
  var boldness: F32 = 0, roughness: F32 = 0
  for edge in edges {
    step = across * edge.dot(across).cos() * 12
    [light, dark, beside] = [step, -step, vec2(0.5, 0) - step].map(offset => {
      color_at(tab, (edge + offset) * scale).g
    }) else panic("there are three")

    boldness += light - dark
    roughness += (beside - dark).abs()
  }

  Cut { boldness: boldness / F32(edges.size), roughness: roughness / F32(edges.size) }
}

test "mown grass is short and boldly striped, still shows its bands, and grows back in 20 seconds" {
  set_time_limit(20m)
  (tab, corner) = (open_window(1200, 750), vec2(60, 3))
  var lawn = opening.grow(Layout { columns: 155, rows: 97 })
  lawn.run(20)
  lawn.mow()
  for label in ["Showers and wild spores", "Waxcap", "Spade"] { tab.click(label) }
  wait(20s)
  pause(tab)
  expect ledger_of(tab).mushrooms > 0
  uncut = cut_at(tab, corner, scale: large_scale)

  tab.press("m")
  skip(tab, 400ms)
  expect ["Pause", "Waxcap", "Spade"].map(label => pressed_state(tab, label))
    == ["false", "true", "true"]
  expect ledger_of(tab).mushrooms == 0
  cut = cut_at(tab, corner, scale: large_scale)
  expect cut.boldness > uncut.boldness + 25 and cut.roughness < uncut.roughness * 0.7
  expect [vec2(13, 61), vec2(58, 29)].all(place => is_dead_in_large(tab, place))
  plain = grass_color_where(tab, lawn, is_untouched, scale: large_scale)
  band = grass_color_where(
    tab,
    lawn,
    plot => is_feeding(plot) and plot.thread?.species == :blewit,
    scale: large_scale,
  )

  expect band.r + 15 < plain.r

  skip(tab, 19600ms)
  grown = cut_at(tab, corner, scale: large_scale)
  expect grown.boldness < uncut.boldness + 10 and grown.roughness > uncut.roughness * 0.8
}

test "a bare lawn can be mown and mown again, and is brought back as freshly cut as it was" {
  set_time_limit(20m)
  (tab, corner) = (open_bare_lawn(["Dismiss"]), vec2(4, 8))
  skip(tab, 400ms)
  (ledger, uncut) = (ledger_of(tab), cut_at(tab, corner))
  tab.click("Mow")
  skip(tab, 400ms)
  cut = cut_at(tab, corner)
  expect cut.boldness > uncut.boldness + 25 and ledger_of(tab) == ledger

  wait(14600ms)
  tab.click(role(:button, "Mow"))
  skip(tab, 10s)
  half = cut_at(tab, corner)
  expect uncut.boldness + 10 < half.boldness < cut.boldness - 10

  tab.click("Pause")
  click_and_draw(tab, "New lawn")
  expect cut_at(tab, corner).boldness < half.boldness - 10
  wait(8s)
  click_and_draw(tab, offer)
  expect (cut_at(tab, corner).boldness - half.boldness).abs() < 8
}
