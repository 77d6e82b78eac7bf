// Reads the panels and the buttons that lie over the picture.
import test_tabs { BoundingBox, BrowserTab, css, role }

// The total, and then the four figures.
pub fn ledger_of(tab: BrowserTab) -> List<Int> { numbers_in(tab.texts(css(".total, dd"))) }

pub fn numbers_in(texts: [Text]) -> List<Int> {
  texts.join(" ").replace(",", "").words().list().filter_map(word => word.to_int())
}

// A tooltip may have the same words as its button.
pub fn pressed_state(tab: BrowserTab, label: Str) -> Text? {
  tab.attribute(role(:button, label), "aria-pressed")
}

pub fn is_on_screen(box: BoundingBox, width: Int, height: Int) -> Bool {
  box.x >= 0.0
    and box.y >= 0.0
    and box.x + box.width <= F64(width)
    and box.y + box.height <= F64(height)
}
