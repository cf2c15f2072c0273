// Asking the guild loses the seal for insight, so it takes a yes.
import test_tabs { BrowserTab, css, open_tab }
import ./sound { Speaker }
import ./playing { Silence, advice, fill_in, finish, open_guild_robe, weave }

with test_tabs, Speaker = Silence {}

fn open_smock() -> BrowserTab {
  tab = open_tab("/")
  open_guild_robe(tab, 1)
  tab
}

fn is_asking(tab: BrowserTab) -> Bool { tab.is_visible("Ask the guild for the next row?") }

test "a no or Escape shows no answer, and leaves the robe untouched with every seal to earn" {
  set_time_limit(120s)
  tab = open_smock()
  before = advice(tab)
  tab.click("Ask the guild")
  expect is_asking(tab) and tab.has_text(css("dialog"), "lose this robe’s seal for insight")
  expect advice(tab) == before
  tab.click("Cancel")
  tab.click("Ask the guild")
  tab.press("escape")
  expect not is_asking(tab) and advice(tab) == before
  tab.click("Robes")
  expect tab.texts(css(".series-guild small")) == ["New from the guild", "New from the guild"]
  tab.click("Close")

  weave(tab, "AC")
  fill_in(tab, "21234543212", "AC A AD BD BC")
  tab.click("Check my chart")
  finish(tab, "D A C BC B BD")
  expect tab.texts(css(".earned b")) == ["Thrift", "Insight", "Care"]
}

test "the guild answers after a yes, and at once when the seal has been lost either way" {
  set_time_limit(120s)
  tab = open_smock()
  tab.click("Ask the guild")
  tab.click("Yes, ask")
  expect advice(tab) == "Weave A + C."
  weave(tab, "A")
  expect tab.is_visible("Possible looms: 2")
  tab.click("Ask the guild")
  expect not is_asking(tab) and advice(tab) == "Weave C."

  tab.click("Start over")
  tab.click("Yes, start over")
  fill_in(tab, "21234543212", "AD A AC BC BD")
  tab.click("Check my chart")
  expect advice(tab).contains("spent a row on pedal C")
  tab.click("Ask the guild")
  expect not is_asking(tab) and advice(tab) == "Weave A."
}
