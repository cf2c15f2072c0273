// README.md's first game, step by step. If this has to change, so does that.
import test_tabs { BrowserTab, css, open_tab }
import ./playing { Silence, advice, cloth_in, earned_seals, fill_in, weave_rows }
import ./sound { Speaker }

with test_tabs, Speaker = Silence {}

fn rows_in(tab: BrowserTab, list: Str) -> List<Text> {
  List.filled_by(
    tab.count(css("{list} li")),
    at => cloth_in(tab, "{list} li:nth-child({at + 1})").join(""),
  )
}

test "the README's first game plays exactly as shown" {
  set_time_limit(120s)
  tab = open_tab("/")
  expect tab.is_visible("The Ferryman’s Coat") and tab.is_visible("Yarn for 3 rows")
  for pedal in ["A", "B", "C"] {
    tab.click("Pedal {pedal}")
    tab.click("Weave with {pedal}")
  }

  expect rows_in(tab, ".sampler") == ["###...###", "#.##.##.#", "...###..."]
  fill_in(tab, "121343121", "")
  expect tab.is_visible("Lifted by")
  fill_in(tab, "", "AB A B -")
  tab.click("Check my chart")
  expect advice(tab) == "Your chart wouldn’t weave the row that C wove. The crosses show where."
  fill_in(tab, "", "- - C C")
  tab.click("Check my chart")
  expect advice(tab)
    == "Your chart is right, and off comes the cloth! Now find pedals for the robe’s marked row."
  weave_rows(tab, "AB A B C BC")
  expect rows_in(tab, ".strip") == ["####.####", "###...###", "#.##.##.#", "...###...", "#.#####.#"]
  tab.click("Sew it into the robe")
  expect tab.is_visible("The Ferryman’s Coat, mended")
  expect earned_seals(tab) == ["Thrift", "Insight", "Care"]
}
