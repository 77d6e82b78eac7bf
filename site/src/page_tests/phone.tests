// Every test that opens the page on a touch screen: the panels, the toolbar, the lens, the offer of
// the old lawn and the guide. Pinches are in view.tests.
import shading { vec2 }
import test_tabs { BoundingBox, BrowserTab, css, wait }
import ../life/layout { Layout }
import ../life/opening
import ./helpers/looking { color_at, fork_holes_at, shows_fork_holes }
import ./helpers/pointing { put_finger, slide_finger }
import ./helpers/reading { ledger_of, pressed_state }
import ./helpers/windows { offer, open_bare_phone, open_phone, pixel, plot_pixels, skip }

with test_tabs

fn is_on_screen(box: BoundingBox, width: Int, height: Int) -> Bool {
  box.x >= 0.0
    and box.y >= 0.0
    and box.x + box.width <= F64(width)
    and box.y + box.height <= F64(height)
}

test "on a phone, upright or on its side, the panels fit and don't overlap" {
  set_time_limit(8m)
  (width, height) = each((320, 568), (390, 800), (568, 320), (740, 360))
  tab = open_phone(width, height)
  expect tab.bounding_box(css("canvas"))
    == BoundingBox { x: 0.0, y: 0.0, width: F64(width), height: F64(height) }

  buttons = tab.bounding_boxes(css(".toolbar button"))
  expect buttons.size == 14 and buttons.all(box => box.width >= 40.0 and box.height >= 40.0)

  boxes = buttons + [".title", ".ledger", ".find"].map(panel => tab.bounding_box(css(panel)))
  for k, box in boxes {
    expect is_on_screen(box, width, height)
    expect not boxes[..k].any(other => other.overlaps(box))
  }

  // The ledger's four figures stand in one row.
  figures = tab.bounding_boxes(css("dd"))
  expect figures.size == 4 and figures.all(box => box.y == figures[0].y)

  tab.tap("Why rings?")
  wait(1s)
  expect is_on_screen(tab.bounding_box(css("dialog")), width, height)
  tab.tap("Back to the lawn")
  expect not tab.is_visible("Why do mushrooms grow in rings?")
}

test "the toolbar keeps to one row on a phone's side, and to two when it's upright" {
  set_time_limit(8m)
  tab = open_phone(390, 780)
  for (width, height, rows) in [
    (280, 650, 3), (320, 568, 2), (390, 780, 2), (568, 320, 1), (619, 360, 1), (659, 375, 1),
    (780, 390, 1), (1191, 500, 1),
  ] {
    tab.resize(width, height)
    buttons = tab.bounding_boxes(css(".toolbar button"))
    expect buttons.all(box => is_on_screen(box, width, height) and box.width >= 40.0)
    expect Set.of(buttons.map(box => box.y.to_int())).size == rows
  }
}

test "on a phone, every button can be pressed, and the fork sets a paused lawn going" {
  set_time_limit(20m)
  (width, height) = each((390, 780), (780, 390))
  tab = open_phone(width, height)
  tab.tap("New lawn")
  for label in [
    "Waxcap", "Blewit", "Parasol", "Champignon", "Spade", "Rain", "Fork", "Look below", "Speed up",
    "Pause",
  ] {
    tab.tap(label)
    expect pressed_state(tab, label) == "true"
  }

  for label in ["Look below", "Speed up", "Showers and wild spores"] {
    tab.tap(label)
    expect pressed_state(tab, label) == "false"
  }

  // Mow doesn't stay down, but it shows by setting the lawn going.
  tab.tap("Mow")
  wait(400ms)
  expect pressed_state(tab, "Pause") == "false"
  tab.tap("Pause")

  expect tab.is_visible(offer)
  layout = Layout.fitting(vec2(F32(width), F32(height)))
  scale = max(F32(width) / F32(layout.columns), F32(height) / F32(layout.rows)) / plot_pixels
  put_finger(tab, 1, vec2(10, 25) * scale)
  slide_finger(tab, 1, vec2(20, 25) * scale)
  tab.finger_up()
  skip(tab, 1s)
  expect pressed_state(tab, "Pause") == "false"
  for x in [10, 20] {
    expect shows_fork_holes(tab, fork_holes_at(layout, vec2(F32(x), 25)), scale: scale)
  }

  expect not shows_fork_holes(tab, fork_holes_at(layout, vec2(15, 32)), scale: scale)
}

// Whether a finger that slides up from just above the toolbar takes the lens with it.
fn lifts_lens(tab: BrowserTab, x: F64) -> Bool {
  (label, y) = (tab.bounding_box(css(".find")), tab.bounding_box(css(".toolbar")).y - 20.0)
  tab.finger_down(css("canvas"), x, y)
  tab.finger_move(css("canvas"), x, y - 100.0)
  tab.finger_up()
  wait(400ms)
  tab.bounding_box(css(".find")).y != label.y
}

test "on a phone, a lens that's dragged under the toolbar can be picked up again" {
  set_time_limit(5m)
  tab = open_phone(390, 700)
  tab.finger_down(css("canvas"), 214.0, 490.0)
  tab.finger_move(css("canvas"), 195.0, 699.0)
  tab.finger_up()
  wait(400ms)
  expect lifts_lens(tab, 195.0)
}

test "wherever the lens is put, its label can be read, and it can be picked up again" {
  set_time_limit(8m)
  (width, height) = each((320, 568), (568, 320), (700, 490), (1100, 700))
  tab = open_phone(width, height)

  start = opening.turned_to_fit(opening.meeting_place, vec2(F32(width), F32(height)))
  var grip = (F64(start.x), F64(start.y))
  for x in [24.0, F64(width) / 2.0, F64(width) - 24.0] {
    tab.point_at(css("canvas"), grip.0, grip.1)
    tab.pointer_down()

    // The keys take the lens the rest of the way to the top, however high up it's held.
    tab.point_at(css("canvas"), x, 0.0)
    for _ in 0..5 { tab.press("up") }
    for y in 0..height + 48 by 48 {
      tab.point_at(css("canvas"), x, F64(min(y, height - 1)))
      wait(400ms)
      label = tab.bounding_box(css(".find"))
      expect is_on_screen(label, width, height)
      expect not tab.bounding_boxes(css(".title, .ledger, .toolbar"))
        .any(box => box.overlaps(label))
    }

    tab.pointer_up()
    expect lifts_lens(tab, x)
    grip = (x, tab.bounding_box(css(".toolbar")).y - 120.0)
  }
}

test "the lens's label gives its advice, and still keeps clear of the panels" {
  set_time_limit(20m)
  (width, height) = each((320, 568), (568, 320))
  tab = open_bare_phone(width, height, ["Dismiss", "Speed up"])
  for _ in 0..24 { tab.press("up") }

  // The lens is put near the top, the middle and the bottom.
  for steps in [1, height / 48 - 1, height / 48 - 2] {
    for _ in 0..steps { tab.press("down") }
    tab.press("s")

    // A mat has a few gaps, so the lens goes from side to side until it's over sealed ground.
    for k in 0..20 {
      tab.press(["left", "right", "right", "left"][k % 4])
      wait(400ms)
      if tab.is_visible(css(".advice")) { break }
    }

    expect tab.texts(css(".advice")) == ["Sheds the rain. Fork it, then water it."]
    expect tab.texts(css(".find strong")) == ["Champignon colony"]
    expect tab.has_text(css(".find"), "in reserve")
    label = tab.bounding_box(css(".find"))
    expect is_on_screen(label, width, height)
    expect not tab.bounding_boxes(css(".title, .ledger, .toolbar")).any(box => box.overlaps(label))

    tab.press("k")
    wait(400ms)
    expect tab.texts(css(".advice")) == ["Forked. Now water it."]
  }
}

fn expect_offer_clear_of(tab: BrowserTab, buttons: Str, width: Int, height: Int) {
  wait(400ms)
  notice = tab.bounding_box(css(".toasts"))
  for box in tab.bounding_boxes(css(".toast, .toast button")) {
    expect is_on_screen(box, width, height)
  }

  boxes = tab.bounding_boxes(css(buttons))
  expect boxes.size >= 2 and not boxes.any(box => box.overlaps(notice))
}

test "in any size of window, the offer covers no button of the toolbar or the guide" {
  set_time_limit(8m)
  (width, height) =
    each((280, 650), (313, 650), (320, 568), (390, 780), (780, 390), (568, 320), (700, 490))
  tab = open_phone(width, height)
  tab.tap("New lawn")
  expect_offer_clear_of(tab, ".toolbar button", width, height)
  tab.tap("Why rings?")
  expect_offer_clear_of(tab, ".guide summary, .guide footer button", width, height)
}

test "on a phone that's been turned, the old lawn fills the window, and a tap sows under it" {
  set_time_limit(8m)
  tab = open_phone(390, 780)
  for label in ["Showers and wild spores", "Blewit", "Look below", "New lawn"] { tab.tap(label) }
  figures = ledger_of(tab)
  wait(400ms)
  expect ledger_of(tab).sum() != figures.sum()
  tab.resize(780, 390)
  wait(400ms)
  tab.tap(offer)
  wait(400ms)
  expect ledger_of(tab).sum() == figures.sum()

  // If either corner were beyond the lawn, its spore would land somewhere else.
  corners = [pixel(20, 20), pixel(760, 370)]
  skip(tab, 200ms)
  expect corners.all(corner => color_at(tab, corner).b < 60)
  for corner in corners {
    put_finger(tab, 1, corner)
    tab.finger_up()
  }

  skip(tab, 3s)
  expect corners.all(corner => color_at(tab, corner).b > 200)
}

test "on a phone, the guide says to mow a ring and rain on it, and lists the mower's key" {
  set_time_limit(5m)
  (width, height) = each((390, 780), (780, 390))
  tab = open_phone(width, height)
  for label in ["Why rings?", "Keys"] { tab.tap(label) }
  expect tab.is_visible(
    "Mow a ring, then rain on it. The mushrooms come back, since the fungus lives below."
  )
  row = tab.texts(css(".guide dt")).find("Mow the whole lawn") else panic("the key is listed")
  expect tab.texts(css(".guide dd"))[row] == "M"
}

test "on a phone, upright or on its side, all of the guide can be scrolled into view" {
  set_time_limit(8m)
  (width, height) = each((390, 780), (780, 390))
  tab = open_phone(width, height)
  for label in ["Why rings?", "Keys"] { tab.tap(label) }
  tab.scroll_by(css("dialog"), 0.0, -5000.0)
  wait(400ms)
  frame = tab.bounding_box(css("dialog"))
  expect is_on_screen(frame, width, height) and not tab.overflows_horizontally(css("dialog"))

  parts = css(".guide :is(h2, h3, p, li, summary, dt, button)")
  var unread = List.filled_by(tab.count(parts), k => k)
  for _ in 0..20 {
    boxes = tab.bounding_boxes(parts)
    unread.retain(
      k => boxes[k].y < frame.y or boxes[k].y + boxes[k].height > frame.y + frame.height
    )
    if unread.is_empty() { break }
    tab.scroll_by(css("dialog"), 0.0, frame.height / 3.0)
  }

  expect unread.is_empty() and tab.count(parts) >= 13
}
