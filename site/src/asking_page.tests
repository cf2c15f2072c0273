// Asking the guild loses the seal for insight, so it takes a yes.
import test_tabs { BrowserTab, css, open_blank_tab, open_tab, wait }
import ./playing {
  Silence, advice, earned_seals, fill_in, mend, open_guild_robe, open_smock, start_over, weave,
}
import ./saves { load }
import ./solved { in_guild, smock }
import ./sound { Speaker }

with test_tabs, Speaker = Silence {}

fn is_asking(tab: BrowserTab) -> Bool { tab.is_visible("Ask the guild for the next row?") }

test "a no or Escape shows no answer, and leaves the robe untouched with every seal to earn" {
  set_time_limit(120s)
  tab = open_smock()
  before = advice(tab)
  tab.click("Ask the guild")
  expect is_asking(tab) and tab.has_text(css("dialog"), "lose this robe’s seal for insight")
  expect advice(tab) == before
  tab.click("Cancel")
  tab.click("Ask the guild")
  tab.press("escape")
  expect not is_asking(tab) and advice(tab) == before
  tab.click("Robes")
  expect tab.texts(css(".series-guild small")) == ["New from the guild", "New from the guild"]
  tab.click("Close")

  weave(tab, "AC")
  mend(tab, smock)
  expect earned_seals(tab) == ["Thrift", "Insight", "Care"]
}

test "the guild answers after a yes, and at once when the seal has been lost either way" {
  set_time_limit(120s)
  tab = open_smock()
  tab.click("Ask the guild")
  tab.click("Yes, ask")
  expect advice(tab) == "Weave A + C."
  weave(tab, "A")
  expect tab.is_visible("Possible looms: 2")
  tab.click("Ask the guild")
  expect not is_asking(tab) and advice(tab) == "Weave C."

  start_over(tab)
  fill_in(tab, smock.threading, "AD A AC BC BD")
  tab.click("Check my chart")
  expect advice(tab).contains("spent a row on pedal C")
  tab.click("Ask the guild")
  expect not is_asking(tab) and advice(tab) == "Weave A."
}

test "a second Enter or Space says no, and the keys do nothing from behind the question" {
  tab = open_smock()
  before = advice(tab)
  key = each("enter", "space")
  tab.press_in("Ask the guild", key)
  expect is_asking(tab)
  wait(1s)
  for next in ["a", "w", key] { tab.press(next) }
  expect not is_asking(tab) and advice(tab) == before and tab.is_disabled("Start over")
}

test "a double click doesn't say yes, even if that's where the question puts its button" {
  set_time_limit(120s)
  tab = open_blank_tab()
  tab.resize(360, 740)
  tab.visit("/")
  load(tab, in_guild(3), [])
  tab.click("Ask the guild")
  wait(1s)
  yes = tab.bounding_box("Yes, ask")
  tab.click("Cancel")
  tab.scroll_by(css("html"), 0.0, (tab.bounding_box("Ask the guild").y - yes.y).round())
  button = tab.bounding_box("Ask the guild")
  tab.point_at("Ask the guild", yes.x + 10.0 - button.x, yes.y + 10.0 - button.y)
  tab.double_click("Ask the guild")
  wait(1s)
  expect is_asking(tab) and advice(tab).starts_with("Read the robe before you weave.")
}

test "a yes isn't spent on a robe that another tab has opened since" {
  (first, second) = (open_smock(), open_tab("/"))
  first.click("Ask the guild")
  open_guild_robe(second, 2)
  if is_asking(first) { first.click("Yes, ask") }
  expect second.is_visible("The Journeyman’s Cloak") and second.is_disabled("Start over")
}

test "a tab that has missed a start over still asks first" {
  tab = open_tab("/")
  load(tab, smock.id, [:ask_guild])
  tab.store(:local, "covered-loom", `{"series":"guild"}`, is_heard: false)
  tab.click("Ask the guild")
  expect is_asking(tab)
}

test "a yes costs nothing if another tab has left one loom since" {
  set_time_limit(120s)
  (first, second) = (open_smock(), open_tab("/"))
  first.click("Ask the guild")
  weave(second, "BC")
  first.click("Yes, ask")
  expect first.is_visible("Possible looms: 1") and not advice(first).starts_with("Weave")
  mend(first, smock)
  expect earned_seals(first) == ["Thrift", "Insight", "Care"]
}
