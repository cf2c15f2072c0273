// A row that's woven has to be seen. These tests weave by the keys, since a test's click scrolls.
import test_tabs { BoundingBox, BrowserTab, css, wait }
import ./playing { Silence, cloth_in, uncover, weave_rows }
import ./saves { load, right_marks, samples, uncovering }
import ./solved { in_guild, in_town, renumbered_coat }
import ./sound { Speaker }
import ./windows {
  furthest, is_in_sight, is_in_window, open_window, scroll_to, scrolled, slack, type_keys,
}
import ./rules/town { town_robe }
import ./rules/moves { Move }

with test_tabs, Speaker = Silence {}

fn are_pedals_in_sight(tab: BrowserTab, height: Int) -> Bool {
  tab.bounding_boxes(css(".treadle, .shuttle-bar button")).all(box => is_in_window(box, height))
}

// Whether a row is wholly in the window and under nothing, either on the loom, where `depth` newer
// rows lie before it, or on the paper, where it's the item that `on_paper` selects.
fn is_row_in_sight(tab: BrowserTab, height: Int, depth: Int, on_paper: Str) -> Bool {
  var copies: List<BoundingBox> = [tab.bounding_box(css("{on_paper} .cloth-shade"))]
  cloth = tab.bounding_box(css(".woven .cloth-shade"))
  pitch = cloth.height / F64(tab.count(css(".woven .weft")))
  on_loom = BoundingBox { ..cloth, y: cloth.y + pitch * F64(depth), height: pitch }
  beam = tab.bounding_box(css(".loom > rect[y='410']"))
  if on_loom.y + pitch <= beam.y + slack { copies.push(on_loom) }
  copies.any(row => is_in_sight(tab, row, height))
}

test "a row that's woven at the top of the last robe is in sight, and a laptop doesn't scroll" {
  set_time_limit(120s)
  (width, height, should_scroll) = each((360, 740, true), (1280, 800, false))
  tab = open_window(width, height)
  load(tab, in_town(7), [])
  type_keys(tab, "abw")
  wait(1s)
  expect cloth_in(tab, ".woven") == ["#####.......#####"]
  expect is_row_in_sight(tab, height, 0, ".sampler li") and are_pedals_in_sight(tab, height)
  expect (scrolled(tab) != 0.0) == should_scroll
}

// Each way to weave a row on the last robe. A repeated row keeps its old place, which may be so far
// down the cloth that it's off the loom.
table Weaving | keys: Str | depth: Int | on_paper: Str {
  first_row   | "abw"     | 0          | ".sampler li"
  repeated    | "aw"      | 2          | ".sampler li:first-child"
  long_ago    | "cew"     | 8          | ".sampler li:nth-child(20)"
  spent       | ""        | 0          | ".sampler li"
  matched     | "abw"     | 0          | ".strip li:nth-child(2)"
  flawed      | "fw"      | 0          | ".flawed"
  last_row    | "dew"     | 0          | ".strip li:last-child"
}

fn moves_before(weaving: Weaving) -> List<Move> {
  accepted = uncovering(in_town(7))
  strip = town_robe(7).puzzle.treadling.map(pressed => Move.weave_strip(pressed))
  match weaving {
    :first_row => []
    :repeated => samples(3)
    :long_ago => samples(28)
    :spent => right_marks(in_town(7)) + [Move.set_frame(0, 1)]
    :matched | :flawed => accepted + strip[..1]
    :last_row => accepted + strip[..strip.size - 1]
  }
}

test "however a row is woven, the page moves just if it has to, and shows it with the pedals" {
  set_time_limit(300s)
  (width, height) = each((360, 740), (320, 568), (568, 320), (844, 340), (1280, 500))
  weaving = each(Weaving.all)
  tab = open_window(width, height)
  tab.set_reduced_motion(true)
  for quarter in 0..=4 {
    load(tab, in_town(7), moves_before(weaving))
    start = (furthest(tab, height) * F64(quarter) / 4.0).floor()
    scroll_to(tab, start)
    if weaving == :spent { tab.fire_event("Check my chart", "click") }
    type_keys(tab, weaving.keys)
    expect is_row_in_sight(tab, height, weaving.depth, weaving.on_paper)

    // A row can leave the paper shorter, and then a window at its foot has to follow it.
    unmoved = min(start, furthest(tab, height).round())
    if scrolled(tab) != unmoved {
      expect are_pedals_in_sight(tab, height)
      scroll_to(tab, unmoved)
      expect not is_row_in_sight(tab, height, weaving.depth, weaving.on_paper)
    }
  }
}

test "a double click on the last row leaves it in sight on a phone, unsewn, with the button to sew" {
  set_time_limit(120s)
  tab = open_window(360, 740)
  uncover(tab, renumbered_coat)
  weave_rows(tab, "AB A B C")
  scroll_to(tab, (furthest(tab, 740) * each(0.0, 0.5, 1.0)).floor())
  type_keys(tab, "bc")
  tab.double_click("Weave with B + C")
  wait(1s)
  expect tab.is_visible("5 of 5 rows woven") and tab.count(css("#weave")) == 0
  expect is_row_in_sight(tab, 740, 0, ".strip li:last-child")
  expect is_in_window(tab.bounding_box("Sew it into the robe"), 740)
  expect are_pedals_in_sight(tab, 740) and not tab.overflows_horizontally(css("html"))

  tab.click("Sew it into the robe")
  expect tab.texts(css("h2")) == ["The Ferryman’s Coat, mended"]
}

test "on a guild robe, the guild's answer is in sight, and so is a row wherever it's woven from" {
  set_time_limit(300s)
  (width, height) = each((360, 740), (844, 340), (1280, 500))
  tab = open_window(width, height)
  tab.set_reduced_motion(true)
  for quarter in 0..=4 {
    load(tab, in_guild(2), [])
    scroll_to(tab, (furthest(tab, height) * F64(quarter) / 4.0).floor())
    type_keys(tab, "aw")
    expect is_row_in_sight(tab, height, 0, ".sampler li")
  }

  tab.click("Ask the guild")
  tab.click("Yes, ask")
  expect is_in_window(tab.bounding_box(css(".advice", text: "Weave B + D.")), height)
}

test "a row that's repeated from under the guild's advice is brought out, in a wide window too" {
  set_time_limit(120s)
  tab = open_window(1280, 500)
  load(tab, in_guild(2), samples(28))
  scroll_to(tab, (scrolled(tab) + tab.bounding_box(css(".sampler")).y - 10.0).floor())
  expect not is_row_in_sight(tab, 500, 27, ".sampler li:first-child")
  type_keys(tab, "aw")
  expect is_row_in_sight(tab, 500, 27, ".sampler li:first-child")
}
