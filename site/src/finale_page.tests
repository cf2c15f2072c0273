// The mended robe and its seals.
import test_tabs { css, open_tab, wait }
import ./playing {
  Silence, cloth_in, earned_seals, fill_in, finish, mend, open_robe, uncover, weave, weave_rows,
}
import ./solved { coat, in_town, renumbered_coat, solution_of }
import ./sound { Speaker }

with test_tabs, Speaker = Silence {}

test "the new strip is sewn in, and matches its neighbors" {
  tab = open_tab("/")
  weave_rows(tab, "A B C")
  mend(tab, renumbered_coat)
  expected = "####.#### ###...### #.##.##.# ...###... #.#####.# ...###... #.##.##.# ###...###"
  for drawing in [".new-strip", ".left-neighbor", ".right-neighbor", ".mend", "#old-0"] {
    expect cloth_in(tab, drawing).join(" ") == expected
  }

  expect tab.is_focused(css("h2", text: "The Ferryman’s Coat, mended"))
  expect earned_seals(tab) == ["Thrift", "Insight", "Care"]
}

test "the new strip fills the gap, with the colors of its neighbors" {
  tab = open_tab("/")
  mend(tab, renumbered_coat)
  expect tab.attribute(css(".mend > rect"), "fill") == "url(#new-0)"
  for name in ["x", "width", "height"] {
    expect tab.attribute(css(".mend > rect"), name) == tab.attribute(css(".gap"), name)
  }

  // The pattern has five rows, and its first and last are in the second color.
  for drawing in ["#new-0", "#old-0"] {
    for at in 0..8 {
      yarn = if at == 0 or at == 4 { "accent" } else { "dyed" }
      expect tab.count(css("{drawing} .weft-{yarn}[y='{at}.06']")) == 1
    }
  }
}

test "the owner gives thanks, and each seal says whether it was earned" {
  tab = open_tab("/")
  uncover(tab, renumbered_coat)
  weave(tab, "C")
  finish(tab, coat)
  expect tab.has_text(css("blockquote"), "Thirty years I’ve worn it")
  expect tab.texts(css(".seals .sr-only")) == [", earned:", ", earned:", ", missed:"]
}

test "borrowing yarn loses only the seal for thrift" {
  tab = open_tab("/")
  weave_rows(tab, "A B C AB")
  mend(tab, renumbered_coat)
  expect earned_seals(tab) == ["Insight", "Care"]
}

test "a chart that the loom proves wrong loses only the seal for insight" {
  tab = open_tab("/")
  fill_in(tab, coat.threading, "AC AB BC C")
  tab.click("Check my chart")
  tab.click("Pedal C lifts frame 1")
  tab.click("Check my chart")
  finish(tab, coat)
  expect earned_seals(tab) == ["Thrift", "Care"]
}

test "a flawed row loses only the seal for care, and isn't in the robe" {
  tab = open_tab("/")
  uncover(tab, renumbered_coat)
  weave(tab, "C")
  finish(tab, coat)
  expect earned_seals(tab) == ["Thrift", "Insight"]
  expect cloth_in(tab, ".mend") == cloth_in(tab, "#old-0")
}

// On this robe and in this window, "Next robe" appears right where the button for sewing was.
test "a double click on Sew doesn't skip the mended robe" {
  set_time_limit(120s)
  tab = open_tab("/")
  tab.resize(360, 740)
  open_robe(tab, 3)
  mantle = solution_of(in_town(3))
  uncover(tab, mantle)
  weave_rows(tab, mantle.treadling)
  sew = tab.bounding_box("Sew it into the robe")
  tab.double_click("Sew it into the robe")
  expect tab.texts(css("h2")) == ["The Goatherd’s Mantle, mended"]

  // If the layout moves and the second click misses, find another robe or window where it doesn't.
  next = tab.bounding_box("Next robe")
  expect next.x < sew.x + sew.width / 2.0 < next.x + next.width
  expect next.y < sew.y + sew.height / 2.0 < next.y + next.height

  tab.click("Next robe")
  expect tab.texts(css("h2")) == ["The Midwife’s Gown"]
}

// Stet itself drops a second click for half a second, which is what the test above meets. But a
// person can set their double click to be slower, and a click's `detail` then still counts it.
test "a slow double click on Sew doesn't skip it either" {
  tab = open_tab("/")
  mend(tab, renumbered_coat)
  wait(900ms)
  tab.fire_event("Next robe", "click", detail: "2")
  expect tab.texts(css("h2")) == ["The Ferryman’s Coat, mended"]
  tab.fire_event("Next robe", "click", detail: "1")
  expect tab.texts(css("h2")) == ["The Baker’s Wrap"]
}
