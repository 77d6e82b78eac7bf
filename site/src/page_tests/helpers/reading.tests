// Reads the panels and the buttons that lie over the picture.
import test_tabs { BrowserTab, css, role }
import ../../rules/soil { Accounts }

// A phone has no room for the total.
pub data ShownLedger { total: Int?, litter: Int, reserves: Int, thread: Int, mushrooms: Int }

pub fn ShownLedger.sum(self) -> Int { @litter + @reserves + @thread + @mushrooms }

pub fn ShownLedger.is_all_litter(self) -> Bool {
  @reserves == 0 and @thread == 0 and @mushrooms == 0
}

pub fn ShownLedger.accounts(self) -> Accounts {
  Accounts { litter: @litter, reserves: @reserves, thread: @thread, mushrooms: @mushrooms }
}

pub fn ledger_of(tab: BrowserTab) -> ShownLedger {
  [litter, reserves, thread, mushrooms] =
    numbers_in(tab.texts(css(".ledger dd"))) else panic("the ledger has four figures")

  ShownLedger {
    total: numbers_in(tab.texts(css(".total"))).first(),
    litter,
    reserves,
    thread,
    mushrooms,
  }
}

pub fn numbers_in(texts: [Text]) -> List<Int> {
  texts.join(" ").replace(",", "").words().list().filter_map(word => word.to_int())
}

// This is none for a button that doesn't stay down. It goes by role, since a tooltip may have the
// same words as its button.
pub fn pressed_state(tab: BrowserTab, label: Str) -> Text? {
  tab.attribute(role(:button, label), "aria-pressed")
}
