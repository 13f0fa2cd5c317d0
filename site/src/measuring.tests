// Helpers for the tests of where things lie on the screen.
import test_tabs { BoundingBox, BrowserTab, css, wait }
import ./game { Seat }
import ./pages { saved_game }

pub table Phone | width: Int | height: Int {
  sideways      | 740        | 360
  upright       | 360        | 640
}

pub fn window_of(width: Int, height: Int) -> BoundingBox {
  BoundingBox { x: 0.0, y: 0.0, width: F64(width), height: F64(height) }
}

fn is_within_width(inner: BoundingBox, outer: BoundingBox) -> Bool {
  outer.x <= inner.x and inner.x + inner.width <= outer.x + outer.width
}

pub fn is_inside(inner: BoundingBox, outer: BoundingBox) -> Bool {
  is_within_width(inner, outer)
    and outer.y <= inner.y
    and inner.y + inner.height <= outer.y + outer.height
}

// Each of these parts can be seen without scrolling.
pub fn expect_in_view(tab: BrowserTab, parts: Str, window: BoundingBox) {
  for box in tab.bounding_boxes(css(parts)) { expect is_inside(box, window) }
}

// Each of these parts can be seen by scrolling down.
pub fn expect_within_width(tab: BrowserTab, parts: Str, window: BoundingBox) {
  for box in tab.bounding_boxes(css(parts)) { expect is_within_width(box, window) }
}

fn are_apart(boxes: [BoundingBox]) -> Bool {
  boxes.all(box => boxes.count(other => other.overlaps(box)) == 1)
}

// A coop shows whole chicks, under the line below its score, until there's no room for another.
fn expect_chicks(tab: BrowserTab, seat: Seat) {
  coop = tab.bounding_box(css(".coop.{seat.name}"))
  expect coop.height - tab.bounding_box(css(".coop.{seat.name} header")).height > 24.0
  hatched = saved_game(tab).brood(seat).size
  if hatched == 0 { return }

  shown = tab.bounding_boxes(css(".coop.{seat.name} .chick")).filter(chick => chick.overlaps(coop))
  expect shown.all(chick => is_inside(chick, coop) and chick.width >= 18.0) and are_apart(shown)
  expect shown.size == hatched or F64(shown.size + 1) * shown[0].width > coop.width
}

// Nothing has to be scrolled to, nothing covers anything else, and a finger can press each control.
pub fn expect_fit(tab: BrowserTab, phone: Phone) {
  tab.resize(phone.width, phone.height)
  wait(600ms)
  window = window_of(phone.width, phone.height)
  expect tab.bounding_box(css(".farm")) == window
  parts = ".board button, .coop, .speech, .equation, .playing-card"
  expect_in_view(tab, parts, window)
  expect are_apart(tab.bounding_boxes(css(parts)))
  for control in tab.bounding_boxes(css(".board button")) {
    expect control.width >= 36.0 and control.height >= 36.0
  }

  for seat in Seat.all { expect_chicks(tab, seat) }
  expect not tab.overflows_horizontally(css(".coop header"))
}
