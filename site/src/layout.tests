// Helpers for the tests that measure where things are on the page.
import test_tabs { BoundingBox, BrowserTab, css }

pub fn is_in_window(box: BoundingBox, width: Int, height: Int) -> Bool {
  // Scrolling goes by whole pixels, and layout doesn't.
  box.x > -1.0
    and box.y > -1.0
    and box.x + box.width < F64(width + 1)
    and box.y + box.height < F64(height + 1)
}

pub fn expect_nothing_cut_off(tab: BrowserTab) {
  card = tab.bounding_box(css(".dig"))
  for box in tab.bounding_boxes(css(".dig :is(h2, p, button)")) {
    expect card.x <= box.x and box.x + box.width <= card.x + card.width
  }

  expect not tab.overflows_horizontally(css("html, .dig, .dig :is(h2, p, button, .buttons)"))
}
