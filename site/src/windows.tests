// What the tests of the layout share.
import test_tabs { BoundingBox, BrowserTab, css, open_blank_tab }

// Layout is exact only to a fraction of a pixel.
pub const slack = 0.05

pub fn open_window(width: Int, height: Int) -> BrowserTab {
  tab = open_blank_tab()
  tab.resize(width, height)
  tab.visit("/")
  tab
}

pub fn type_keys(tab: BrowserTab, keys: Str) {
  for key in keys.chars { tab.press("{key}") }
}

pub fn scrolled(tab: BrowserTab) -> F64 { -tab.bounding_box(css(".masthead")).y }

pub fn is_in_window(box: BoundingBox, height: Int) -> Bool {
  box.y >= -slack and box.y + box.height <= F64(height) + slack
}

// Whether the box is wholly in the window, and under neither the pedals nor the advice.
pub fn is_in_sight(tab: BrowserTab, box: BoundingBox, height: Int) -> Bool {
  covers = tab.bounding_boxes(css(".controls, .advice"))
  is_in_window(box, height) and not covers.any(cover => cover.overlaps(box))
}

pub fn scroll_to(tab: BrowserTab, top: F64) {
  tab.scroll_by(css("html"), 0.0, top - scrolled(tab))
  expect scrolled(tab) == top
}

pub fn furthest(tab: BrowserTab, height: Int) -> F64 {
  tab.bounding_box(css("body")).height - F64(height)
}

// A test can't set the browser's font. But the page is laid out in rems, so 360 by 740 with a font
// of 24 pixels is this window, magnified.
pub const large_font_phone = (240, 493)
