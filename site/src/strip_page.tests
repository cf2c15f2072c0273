// Weaving the missing strip, up to the button for sewing.
import test_tabs { css, open_tab, wait }
import ./playing { Silence, advice, cloth_in, uncover, weave, weave_rows }
import ./solved { coat, renumbered_coat }
import ./sound { Speaker }

with test_tabs, Speaker = Silence {}

test "the strip starts on an empty loom, with the robe's first row marked" {
  tab = open_tab("/")
  weave(tab, "A")
  tab.click("Pedal C")
  uncover(tab, renumbered_coat)
  expect cloth_in(tab, ".woven").is_empty() and tab.is_visible("Choose pedals")
  expect cloth_in(tab, ".strip [aria-current]") == ["####.####"]
  expect tab.count(css(".wanted")) == 5 and tab.is_visible("0 of 5 rows woven")
}

test "a flawed row is shown beside the robe's, and is unpicked by the next try" {
  tab = open_tab("/")
  uncover(tab, renumbered_coat)
  weave_rows(tab, "AB B")
  expect cloth_in(tab, ".strip [aria-current]") == ["###...###"]
  expect tab.name_of(css(".flawed svg")) == "threads up: 1, 3, 4, 6, 7, 9; wrong at 2, 4, 6, 8"
  expect cloth_in(tab, ".woven") == ["#.##.##.#", "####.####"]
  expect tab.is_visible("1 of 5 rows woven")

  weave(tab, "A")
  expect cloth_in(tab, ".woven") == ["###...###", "####.####"]
  expect tab.count(css(".flawed")) == 0 and tab.texts(css(".kept b")) == ["A", "B", "A"]
  expect advice(tab).starts_with("A match, and 3 rows to go.")
}

test "the strip can be woven after all the yarn has been spent" {
  tab = open_tab("/")
  weave_rows(tab, "A B C AB AC BC ABC")
  uncover(tab, renumbered_coat)
  weave_rows(tab, coat.treadling)
  expect tab.is_visible("5 of 5 rows woven") and tab.is_disabled("Pedal A")
}

test "the cloth comes off for a chart that fits, and the frames have the player's numbers" {
  tab = open_tab("/")
  expect tab.count(css(".frame")) == 0 and tab.count(css(".cover.lifted")) == 0
  uncover(tab, renumbered_coat)
  expect tab.count(css(".cover.lifted")) == 1
  expect tab.texts(css(".frame-number")) == ["4", "1", "2", "3"]
  expect tab.texts(css(".frame-pedals")) == ["A", "AB", "BC", "C"]

  weave(tab, "C")
  expect tab.texts(css(".raised .frame-number")) == ["2", "3"]
  expect tab.count(css(".raised circle")) == 3

  // The last frame has only the middle thread, so its eye is in the middle of the picture.
  expect tab.attribute(css(".frame circle:only-of-type"), "cx")?.to_float() == 210.0
}

test "the strip shows each of the robe's rows in its place, woven or not" {
  tab = open_tab("/")
  uncover(tab, renumbered_coat)
  weave_rows(tab, "AB A")
  rows = List.filled_by(5, at => cloth_in(tab, ".strip li:nth-child({at + 1})").join(""))
  expect rows == ["####.####", "###...###", "#.##.##.#", "...###...", "#.#####.#"]
  expect tab.count(css(".kept")) == 2 and tab.count(css(".wanted")) == 3
}

test "the focus goes to Sew after the last row, and again after a reload" {
  tab = open_tab("/")
  uncover(tab, renumbered_coat)
  weave_rows(tab, coat.treadling)
  expect tab.is_focused("Sew it into the robe")
  tab.reload()
  expect tab.is_focused("Sew it into the robe")
}

// Stet itself drops a second click for half a second, but a person's double click may be slower.
test "a slow double click on the last row doesn't sew" {
  tab = open_tab("/")
  uncover(tab, renumbered_coat)
  weave_rows(tab, coat.treadling)
  expect tab.texts(css(".shuttle-bar button")) == ["Sew it into the robe"]
  wait(900ms)
  tab.fire_event("Sew it into the robe", "click", detail: "2")
  expect tab.texts(css("h2")) == ["The Ferryman’s Coat"]
  tab.fire_event("Sew it into the robe", "click", detail: "1")
  expect tab.texts(css("h2")) == ["The Ferryman’s Coat, mended"]
}

test "a whole strip stays on the open loom, which takes no more keys" {
  tab = open_tab("/")
  uncover(tab, renumbered_coat)
  weave_rows(tab, coat.treadling)
  tab.press("a")
  expect tab.count(css(".treadle[aria-pressed=true]")) == 0 and tab.count(css(".frame")) == 4
  expect cloth_in(tab, ".woven").reversed() == cloth_in(tab, "#old-0")[..5]
}
