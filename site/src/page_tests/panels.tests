// The ledger, the toolbar and the guide. Their layout in small windows is in phone.tests.
import shading { vec2 }
import test_tabs { css, wait }
import ./helpers/pointing { drag }
import ./helpers/reading { ledger_of }
import ./helpers/windows { clearing, open_page, skip, twin_lawn }

with test_tabs

test "the ledger names each account, and they change but always add up to the lawn's supply" {
  set_time_limit(5m)
  (tab, lawn) = (open_page(), twin_lawn())
  expect tab.texts(css("dt")) == ["Litter", "Reserves", "Thread", "Mushrooms"]

  // The page is a few ticks ahead of its twin.
  (first, twin) = (ledger_of(tab), lawn.soil.accounts())
  for (shown, amount) in [
    (first.litter, twin.litter),
    (first.reserves, twin.reserves),
    (first.thread, twin.thread),
    (first.mushrooms, twin.mushrooms),
  ] {
    expect (shown - amount).abs() < amount / 20
  }

  wait(3s)
  later = ledger_of(tab)
  expect later != first and later.sum() == first.sum() == lawn.soil.supply
  expect tab.is_visible("{lawn.soil.supply.with_commas()} crumbs of food")
}

test "the buttons pause the lawn, replace it, still its weather and speed it up" {
  set_time_limit(5m)
  tab = open_page()
  tab.click("Pause")
  wait(400ms)
  paused = ledger_of(tab)
  wait(1s)
  expect ledger_of(tab) == paused

  // A stroke sets it going again.
  drag(tab, [clearing, clearing + vec2(5, 0)])
  wait(1s)
  expect ledger_of(tab) != paused

  for label in ["Showers and wild spores", "New lawn", "Speed up"] { tab.click(label) }
  skip(tab, 3s)
  expect ledger_of(tab).is_all_litter()

  // A wild spore comes every eight seconds, which now pass in two.
  tab.click("Showers and wild spores")
  wait(3s)
  expect ledger_of(tab).thread > 0
}

test "the guide explains the rings, and closes again" {
  set_time_limit(5m)
  tab = open_page()
  tab.click("Why rings?")
  expect tab.is_visible("Why do mushrooms grow in rings?")
  tab.click("Keys")
  expect tab.is_visible("Look closer") and tab.is_visible("Move the view left")
  tab.click("Back to the lawn")
  expect not tab.is_visible("Why do mushrooms grow in rings?")
}

test "the guide tells the three kinds of ring apart, and lists the fork's key" {
  set_time_limit(5m)
  tab = open_page()
  tab.click("Why rings?")
  expect tab.is_visible("Which ring is in my lawn?")
  [dead, dark, plain] = tab.texts(css(".kind")) else panic("there are three kinds")
  expect ["dead grass", "Champignon", "sheds the rain", "Fork", "leaves the fungus alive"].all(
    words => dead.contains(words)
  )
  expect ["dark green", "Blewit", "Parasol", "nothing to do"].all(words => dark.contains(words))
  expect ["Just mushrooms", "Waxcap", "nothing to do"].all(words => plain.contains(words))
  tab.click("Keys")
  expect tab.is_visible("Fork under the lens")
}
