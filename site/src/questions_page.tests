// Starting over, rubbing out and asking the guild each take a yes. So does bringing back a save,
// which is in kept_page.tests.
import test_tabs { BrowserTab, css, open_blank_tab, open_tab, wait }
import ./playing {
  Silence, advice, earned_seals, fill_in, has_marks, marks, mend, open_guild_robe, open_robe,
  open_smock, rub_out, start_over, weave,
}
import ./saves { load }
import ./solved { coat, in_guild, smock }
import ./sound { Speaker }

with test_tabs, Speaker = Silence {}

test "starting over asks first, and touches only the robe that's open" {
  tab = open_tab("/")
  expect tab.is_disabled("Start over")
  weave(tab, "A")
  open_robe(tab, 2)
  weave(tab, "B")
  tab.click("Start over")
  tab.press("escape")
  expect tab.is_visible("Yarn for 1 row")
  start_over(tab)
  expect tab.is_visible("Yarn for 2 rows") and tab.count(css(".lift.up")) == 0
  open_robe(tab, 1)
  expect tab.count(css(".sampler li")) == 1
}

test "rubbing out asks first, and keeps the rows" {
  tab = open_tab("/")
  weave(tab, "A")
  fill_in(tab, "12", "A")
  tab.click("Rub out")
  tab.press("escape")
  expect marks(tab) == 3
  rub_out(tab)
  expect marks(tab) == 0 and tab.count(css(".sampler li")) == 1
}

test "a question says what a yes will throw away" {
  (ask, question, detail) = each(
    ("Rub out", "Rub out the whole chart?", "The rows that you’ve woven will stay."),
    (
      "Start over",
      "Start The Baker’s Wrap over?",
      "Its rows, its chart and its seals will be lost.",
    ),
  )
  tab = open_tab("/")
  open_robe(tab, 2)
  weave(tab, "A")
  fill_in(tab, "1", "")
  tab.click(ask)
  expect tab.is_visible(question) and tab.is_visible(detail)
}

test "a question that's left open can't wipe a robe that another tab has opened since" {
  (ask, agree) = each(("Rub out", "Rub it out"), ("Start over", "Yes, start over"))
  (first, second) = (open_tab("/"), open_tab("/"))
  weave(first, "A")
  fill_in(first, "1", "")
  first.click(ask)
  open_robe(second, 2)
  fill_in(second, "1", "")
  first.click(agree)
  expect marks(second) == 1
}

test "after another tab opens robe 2, a yes starts robe 1 over, but rubs out neither" {
  (ask, agree, marks_left, yarn) = each(
    ("Start over", "Yes, start over", 0, "Yarn for 3 rows"),
    ("Rub out", "Rub it out", 1, "Yarn for 2 rows"),
  )
  (first, second) = (open_tab("/"), open_tab("/"))
  weave(first, "A")
  fill_in(first, "1", "")
  first.click(ask)
  open_robe(second, 2)
  fill_in(second, ".2", "")
  first.click(agree)
  for tab in [first, second] {
    expect tab.texts(css("h2")) == ["The Baker’s Wrap"] and has_marks(tab, ["Thread 2 in frame 2"])
  }

  open_robe(first, 1)
  expect marks(first) == marks_left and first.is_visible(yarn)
  expect first.is_disabled("Start over") == (marks_left == 0)
}

test "a yes doesn't rub out a chart that's been accepted in another tab since" {
  (first, second) = (open_tab("/"), open_tab("/"))
  fill_in(first, coat.threading, coat.ties)
  first.click("Rub out")
  second.click("Check my chart")
  first.click("Rub it out")
  expect marks(first) == 15 and first.is_visible("0 of 5 rows woven")
}

test "a question that's left open on robe 1 can't wipe G1, which another tab has opened since" {
  (ask, agree) = each(("Rub out", "Rub it out"), ("Start over", "Yes, start over"))
  (first, second) = (open_tab("/"), open_tab("/"))
  weave(first, "A")
  fill_in(first, "1", "")
  first.click(ask)
  open_guild_robe(second, 1)
  fill_in(second, "1", "")
  first.click(agree)
  expect marks(second) == 1
  expect first.texts(css("h2")) == ["The Apprentice’s Smock"] and first.count(css(".lift.up")) == 0
}

fn is_asking(tab: BrowserTab) -> Bool { tab.is_visible("Ask the guild for the next row?") }

test "a no or Escape shows no answer, and leaves the robe untouched with every seal to earn" {
  set_time_limit(120s)
  tab = open_smock()
  before = advice(tab)
  tab.click("Ask the guild")
  expect is_asking(tab) and tab.has_text(css("dialog"), "lose this robe’s seal for insight")
  expect advice(tab) == before
  tab.click("Cancel")
  tab.click("Ask the guild")
  tab.press("escape")
  expect not is_asking(tab) and advice(tab) == before
  tab.click("Robes")
  expect tab.texts(css(".series-guild small")) == ["New from the guild", "New from the guild"]
  tab.click("Close")

  weave(tab, "AC")
  mend(tab, smock)
  expect earned_seals(tab) == ["Thrift", "Insight", "Care"]
}

test "the guild answers after a yes, and at once when the seal has been lost either way" {
  set_time_limit(120s)
  tab = open_smock()
  tab.click("Ask the guild")
  tab.click("Yes, ask")
  expect advice(tab) == "Weave A + C."
  weave(tab, "A")
  expect tab.is_visible("Possible looms: 2")
  tab.click("Ask the guild")
  expect not is_asking(tab) and advice(tab) == "Weave C."

  start_over(tab)
  fill_in(tab, smock.threading, "AD A AC BC BD")
  tab.click("Check my chart")
  expect advice(tab).contains("spent a row on pedal C")
  tab.click("Ask the guild")
  expect not is_asking(tab) and advice(tab) == "Weave A."
}

test "a second Enter or Space says no, and the keys do nothing from behind the question" {
  tab = open_smock()
  before = advice(tab)
  key = each("enter", "space")
  tab.press_in("Ask the guild", key)
  expect is_asking(tab)
  wait(1s)
  for next in ["a", "w", key] { tab.press(next) }
  expect not is_asking(tab) and advice(tab) == before and tab.is_disabled("Start over")
}

test "a double click doesn't say yes, even if that's where the question puts its button" {
  set_time_limit(120s)
  tab = open_blank_tab()
  tab.resize(360, 740)
  tab.visit("/")
  load(tab, in_guild(3), [])
  tab.click("Ask the guild")
  wait(1s)
  yes = tab.bounding_box("Yes, ask")
  tab.click("Cancel")
  tab.scroll_by(css("html"), 0.0, (tab.bounding_box("Ask the guild").y - yes.y).round())
  button = tab.bounding_box("Ask the guild")
  tab.point_at("Ask the guild", yes.x + 10.0 - button.x, yes.y + 10.0 - button.y)
  tab.double_click("Ask the guild")
  wait(1s)
  expect is_asking(tab) and advice(tab).starts_with("Read the robe before you weave.")
}

test "a yes isn't spent on a robe that another tab has opened since" {
  (first, second) = (open_smock(), open_tab("/"))
  first.click("Ask the guild")
  open_guild_robe(second, 2)
  if is_asking(first) { first.click("Yes, ask") }
  expect second.is_visible("The Journeyman’s Cloak") and second.is_disabled("Start over")
}

test "a tab that has missed a start over still asks first" {
  tab = open_tab("/")
  load(tab, smock.id, [:ask_guild])
  tab.store(:local, "covered-loom", `{"series":"guild"}`, is_heard: false)
  tab.click("Ask the guild")
  expect is_asking(tab)
}

test "a yes costs nothing if another tab has left one loom since" {
  set_time_limit(120s)
  (first, second) = (open_smock(), open_tab("/"))
  first.click("Ask the guild")
  weave(second, "BC")
  first.click("Yes, ask")
  expect first.is_visible("Possible looms: 1") and not advice(first).starts_with("Weave")
  mend(first, smock)
  expect earned_seals(first) == ["Thrift", "Insight", "Care"]
}
