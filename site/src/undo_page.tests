// Undoing a step, by the button or the keys.
import test_tabs { css, open_tab }
import ./playing {
  Silence, advice, earned_seals, fill_in, finish, has_marks, is_marked, marks, open_guild_robe,
  open_robe, rub_out, start_over, ticked, uncover, weave,
}
import ./saves { before_undo, reload_with }
import ./solved { coat, renumbered_coat, smock }
import ./sound { Speaker }

with test_tabs, Speaker = Silence {}

test "each press takes back one more step, until the chart is blank" {
  tab = open_tab("/")
  expect tab.is_disabled("Undo")
  fill_in(tab, "2", "")
  fill_in(tab, "3", "A")
  tab.click("Undo")
  expect has_marks(tab, ["Thread 1 in frame 3"])
  tab.click("Undo")
  expect has_marks(tab, ["Thread 1 in frame 2"])
  tab.click("Undo")
  expect marks(tab) == 0 and tab.is_disabled("Undo")
}

test "the ticks, the crosses and the advice follow, and the pedals and the seals are left alone" {
  tab = open_tab("/")
  weave(tab, "A")
  fill_in(tab, coat.threading, coat.ties)
  expect tab.is_visible("✓")
  tab.click("Pedal A lifts frame 4")
  expect not tab.is_visible("✓") and tab.name_of(css(".sampler svg")).ends_with("wrong at 5")
  expect advice(tab).starts_with("Now mark which pedals")
  tab.click("Pedal B")
  tab.press("ctrl+z")
  expect tab.count(css(".cross")) == 0 and tab.is_visible("✓") and tab.is_visible("Weave with B")
  expect advice(tab).starts_with("Your chart explains every row so far.")
  tab.click("Check my chart")
  finish(tab, coat)
  expect earned_seals(tab) == ["Thrift", "Insight", "Care"]
}

test "a chart that was rubbed out comes back in one step, after a reload" {
  tab = open_tab("/")
  fill_in(tab, coat.threading, coat.ties)
  rub_out(tab)
  tab.reload()
  expect marks(tab) == 0
  tab.click("Undo")
  expect marks(tab) == 15 and is_marked(tab, "Pedal C lifts frame 4")
  tab.click("Undo")
  expect marks(tab) == 14 and not is_marked(tab, "Pedal C lifts frame 4")
}

test "a guild robe's ticks follow, and the keys do nothing from behind the help" {
  set_time_limit(120s)
  tab = open_tab("/")
  open_guild_robe(tab, 1)
  fill_in(tab, smock.threading, smock.ties)
  tab.click("Pedal C lifts frame 2")
  expect ticked(tab) == "1256"
  tab.click("How to play")
  tab.press("ctrl+z")
  tab.click("Close")
  expect ticked(tab) == "1256" and marks(tab) == 21
  tab.press("meta+z")
  expect ticked(tab) == "123456" and marks(tab) == 20
}

test "the keys do nothing from behind any dialog, even after a click on its words" {
  tab = open_tab("/")
  fill_in(tab, "1", "")
  tab.click(each("Robes", "How to play", "Rub out", "Start over"))
  if each(false, true) { tab.click(css("dialog h2")) }
  for key in ["ctrl+z", "meta+z", "escape"] { tab.press(key) }
  expect marks(tab) == 1
  tab.press("ctrl+z")
  expect marks(tab) == 0
}

test "a double click takes back two steps, and never brings back one that was undone" {
  tab = open_tab("/")
  open_robe(tab, 2)
  fill_in(tab, "12", "")
  tab.click("Undo")
  tab.click("Thread 3 in frame 3")
  expect has_marks(tab, ["Thread 1 in frame 1", "Thread 3 in frame 3"])
  tab.double_click("Undo")
  expect marks(tab) == 0 and tab.is_disabled("Undo")
}

test "each robe has its own steps, and starting over wipes them" {
  tab = open_tab("/")
  fill_in(tab, "1", "")
  open_guild_robe(tab, 1)
  fill_in(tab, ".2", "")
  open_robe(tab, 1)
  tab.click("Undo")
  expect marks(tab) == 0 and tab.is_disabled("Undo")
  open_guild_robe(tab, 1)
  expect has_marks(tab, ["Thread 2 in frame 2"]) and not tab.is_disabled("Undo")
  start_over(tab)
  tab.press("ctrl+z")
  expect marks(tab) == 0 and tab.is_disabled("Undo") and tab.is_disabled("Start over")
}

test "the steps in a save from before Undo count, and an undo lasts through a reload" {
  tab = open_tab("/")
  reload_with(tab, before_undo)
  expect tab.is_visible("The Baker’s Wrap") and has_marks(tab, ["Thread 1 in frame 4"])
  tab.click("Undo")
  tab.reload()
  expect has_marks(tab, ["Thread 1 in frame 3"])
}

test "a row that was woven since the step stays, and so does what it cost" {
  tab = open_tab("/")
  weave(tab, "A")
  expect tab.is_disabled("Undo")
  fill_in(tab, coat.threading, "AC AB B C")
  tab.click("Check my chart")
  tab.click("Undo")
  expect marks(tab) == 14 and not is_marked(tab, "Pedal C lifts frame 4")
  expect tab.texts(css(".sampler b")) == ["A", "C"] and tab.is_visible("Yarn for 1 row")
  fill_in(tab, "", "C - C C")
  tab.click("Check my chart")
  finish(tab, coat)
  expect earned_seals(tab) == ["Thrift", "Care"]
}

test "an accepted chart and its strip can't be undone" {
  tab = open_tab("/")
  uncover(tab, renumbered_coat)
  weave(tab, "AB")
  tab.press("ctrl+z")
  expect marks(tab) == 15 and tab.is_visible("1 of 5 rows woven") and not tab.is_visible("Undo")
}

test "held keys take back one step, and Z alone or with Shift takes back none" {
  tab = open_tab("/")
  fill_in(tab, "123", "")
  for key in ["z", "ctrl+shift+z", "meta+shift+z"] { tab.press(key) }
  expect marks(tab) == 3
  for key in ["ctrl", "z"] { tab.key_down(key) }
  tab.key_repeat("z")
  expect marks(tab) == 2
}

test "the keys still work after the button has turned itself off" {
  tab = open_tab("/")
  fill_in(tab, "1", "")
  tab.click("Undo")

  // Only a real browser has a layout, or drops the keys.
  expect tab.bounding_box("Undo").width > 0.0
  for key in ["a", "w"] { tab.press(key) }
  expect tab.texts(css(".sampler b")) == ["A"]
}

test "two tabs share a robe's steps" {
  (first, second) = (open_tab("/"), open_tab("/"))
  fill_in(first, "1", "")
  fill_in(second, ".2", "")
  first.click("Undo")
  for tab in [first, second] { expect has_marks(tab, ["Thread 1 in frame 1"]) }
  second.click("Undo")
  for tab in [first, second] { expect marks(tab) == 0 and tab.is_disabled("Undo") }
}

test "the help mentions the button and its keys" {
  tab = open_tab("/")
  tab.click("How to play")
  expect tab.has_text(css(".help"), "“Undo”, Ctrl+Z or Cmd+Z takes back your latest change")
  expect tab.has_text(css(".help .shortcuts"), "Undo")
}
