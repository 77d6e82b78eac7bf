// The lawn that a large window grows by itself. As in life/ledgers.tests, the figures were recorded
// from the program, but these come from the page's JavaScript.
import test_tabs { wait }
import ../rules/soil { Accounts }
import ./helpers/reading { ledger_of }
import ./helpers/windows { open_window }

with test_tabs

test "a large lawn that's sped up has its recorded ledgers after 90 seconds and after 300" {
  set_time_limit(20m)
  tab = open_window(1920, 1000)
  tab.click("Speed up")
  wait(90s)
  expect ledger_of(tab).accounts()
    == Accounts { litter: 3_296_641, reserves: 501_216, thread: 194_831, mushrooms: 448_240 }

  wait(210s)
  expect ledger_of(tab).accounts()
    == Accounts { litter: 3_458_443, reserves: 535_751, thread: 157_926, mushrooms: 288_808 }
}
