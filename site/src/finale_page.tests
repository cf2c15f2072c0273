import test_tabs { css, open_tab }
import ./sound { Speaker }
import ./playing { Silence, chart_the_coat, cloth_in, fill_in, finish, weave }

with test_tabs, Speaker = Silence {}

const coat = "AB A B C BC"

test "the new strip is sewn in, and matches its neighbors" {
  tab = open_tab("/")
  for letters in ["A", "B", "C"] { weave(tab, letters) }
  chart_the_coat(tab)
  finish(tab, coat)
  expected = "####.#### ###...### #.##.##.# ...###... #.#####.# ...###... #.##.##.# ###...###"
  for drawing in [".new-strip", ".left-neighbor", ".right-neighbor", ".mend", "#old-0"] {
    expect cloth_in(tab, drawing).join(" ") == expected
  }

  expect tab.is_focused(css("h2", text: "The Ferryman’s Coat, mended"))
  expect tab.texts(css(".earned b")) == ["Thrift", "Insight", "Care"]
}

test "borrowing yarn loses only the seal for thrift" {
  tab = open_tab("/")
  for letters in ["A", "B", "C", "AB"] { weave(tab, letters) }
  chart_the_coat(tab)
  finish(tab, coat)
  expect tab.texts(css(".earned b")) == ["Insight", "Care"]
}

test "a chart that the loom proves wrong loses only the seal for insight" {
  tab = open_tab("/")
  fill_in(tab, "212343212", "A AB B C")
  tab.click("Check my chart")
  tab.click("Pedal C lifts frame 3")
  tab.click("Check my chart")
  finish(tab, coat)
  expect tab.texts(css(".earned b")) == ["Thrift", "Care"]
}

test "a flawed row loses only the seal for care, and isn't in the robe" {
  tab = open_tab("/")
  chart_the_coat(tab)
  finish(tab, "C {coat}")
  expect tab.texts(css(".earned b")) == ["Thrift", "Insight"]
  expect cloth_in(tab, ".mend") == cloth_in(tab, "#old-0")
}
