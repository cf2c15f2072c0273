// A row that's woven has to be seen. These tests weave by the keys, since a test's click scrolls.
import test_tabs { BoundingBox, BrowserTab, css, open_blank_tab, wait }
import ./sound { Speaker }
import ./playing { Silence, cloth_in, load }

with test_tabs, Speaker = Silence {}

// Layout is exact only to a fraction of a pixel.
const slack = 0.05

fn open_window(width: Int, height: Int) -> BrowserTab {
  tab = open_blank_tab()
  tab.resize(width, height)
  tab.visit("/")
  tab
}

fn type_keys(tab: BrowserTab, keys: Str) {
  for key in keys.chars { tab.press("{key}") }
  wait(1s)
}

fn scrolled(tab: BrowserTab) -> F64 { -tab.bounding_box(css(".masthead")).y }

fn is_in_window(box: BoundingBox, height: Int) -> Bool {
  box.y >= -slack and box.y + box.height <= F64(height) + slack
}

fn are_pedals_in_sight(tab: BrowserTab, height: Int) -> Bool {
  tab.bounding_boxes(css(".treadle, #weave")).all(box => is_in_window(box, height))
}

// Whether a row is wholly in the window and under nothing, either on the loom, where `depth` newer
// rows lie before it, or on the paper, where it's the item that `on_paper` selects.
fn is_row_in_sight(tab: BrowserTab, height: Int, depth: Int, on_paper: Str) -> Bool {
  var copies: List<BoundingBox> = [tab.bounding_box(css("{on_paper} .cloth-shade"))]
  cloth = tab.bounding_box(css(".woven .cloth-shade"))
  pitch = cloth.height / F64(tab.count(css(".woven .weft")))
  on_loom = BoundingBox { ..cloth, y: cloth.y + pitch * F64(depth), height: pitch }
  beam = tab.bounding_box(css(".loom > rect[y='410']"))
  if on_loom.y + pitch <= beam.y + slack { copies.push(on_loom) }
  covers = tab.bounding_boxes(css(".controls, .advice"))
  copies.any(row => is_in_window(row, height) and not covers.any(cover => cover.overlaps(row)))
}

test "a row that's woven at the top of the last robe is in sight, and a laptop doesn't scroll" {
  set_time_limit(120s)
  (width, height, should_scroll) = each((360, 740, true), (1280, 800, false))
  tab = open_window(width, height)
  load(tab, 7, [])
  type_keys(tab, "abw")
  expect cloth_in(tab, ".woven") == ["#####.......#####"]
  expect is_row_in_sight(tab, height, 0, ".sampler li") and are_pedals_in_sight(tab, height)
  expect (scrolled(tab) != 0.0) == should_scroll
}
