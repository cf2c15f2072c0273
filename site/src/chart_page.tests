// Marking the chart and checking it, with the rows, the notes and the advice that go with it.
import test_tabs { css, open_tab }
import ./playing {
  Silence, advice, cloth_in, earned_seals, fill_in, finish, has_marks, is_marked, marks, open_robe,
  rub_out, uncover, weave, weave_rows,
}
import ./saves { reload_with }
import ./solved { coat, renumbered_coat, wrap }
import ./sound { Speaker }

with test_tabs, Speaker = Silence {}

test "the chart's headings number its threads and frames as its squares and the advice do" {
  tab = open_tab("/")
  expect tab.texts(css("#threading .headings span:not(.gutter)")).join("") == "123456789"
  expect tab.texts(css("#ties .headings span:not(.gutter)")) == ["A", "B", "C"]
  expect tab.texts(css("#ties .line:not(.headings) .gutter")) == ["1", "2", "3", "4"]
  expect tab.name_of(css("#threading .line:last-child button:last-child")) == "Thread 9 in frame 4"
  expect tab.name_of(css("#ties .line:last-child button:last-child")) == "Pedal C lifts frame 4"
}

test "no thread is crossed until a pedal is charted" {
  tab = open_tab("/")
  weave(tab, "C")
  fill_in(tab, "...111...", "")
  expect tab.count(css(".cross")) == 0
  fill_in(tab, "", "A")
  expect tab.count(css(".cross")) == 3
}

test "a note's hint says which rows to weave" {
  tab = open_tab("/")
  open_robe(tab, 3)
  tab.click(css(".note summary"))
  expect tab.has_text(css(".note"), "Weave A, then B. The threads that rise both times are C’s.")
}

test "each note has its own hint" {
  tab = open_tab("/")
  open_robe(tab, 2)
  tab.click(css(".note + .note summary"))
  expect tab.has_text(css(".note + .note"), "Weave B. The threads that stay down are D’s.")
}

test "each row is copied to the chart, beside its pedals" {
  tab = open_tab("/")
  weave_rows(tab, "C AB")
  expect cloth_in(tab, ".sampler li:first-child") == ["...###..."]
  expect cloth_in(tab, ".sampler li:last-child") == ["####.####"]
  expect tab.texts(css(".sampler li:last-child b")) == ["A", "B"]
}

test "a thread has one frame at a time, and a second click rubs its mark out" {
  tab = open_tab("/")
  tab.click("Thread 2 in frame 1")
  tab.click("Thread 2 in frame 3")
  expect has_marks(tab, ["Thread 2 in frame 3"])
  tab.click("Thread 2 in frame 3")
  expect marks(tab) == 0
}

test "a row has crosses where the chart gets it wrong, and a tick once it's right" {
  tab = open_tab("/")
  weave(tab, "C")
  fill_in(tab, "1..21....", "C")
  expect tab.name_of(css(".sampler svg")) == "threads up: 4, 5, 6; wrong at 1, 4"
  expect tab.attribute(css(".cross:last-child"), "transform") == "translate(3.5 .5)"
  expect not tab.is_visible("✓")
  fill_in(tab, "2..1.1...", "")
  expect tab.count(css(".cross")) == 0 and tab.is_visible("✓")
}

test "each row is ticked or crossed by itself" {
  tab = open_tab("/")
  weave_rows(tab, "A B C")
  fill_in(tab, coat.threading, "A AB C C")
  expect tab.texts(css(".sampler .tick")) == ["✓", "", "✓"]
  expect tab.count(css(".cross")) == 2 and tab.count(css(".sampler li:nth-child(2) .cross")) == 2
}

test "an unfinished chart, or one that goes against a row, costs nothing to check" {
  tab = open_tab("/")
  weave(tab, "A")
  fill_in(tab, "1111111..", "")
  tab.click("Check my chart")
  expect advice(tab) == "The chart isn’t finished: 2 threads have no frame yet."
  fill_in(tab, ".......11", "")
  tab.click("Check my chart")
  expect advice(tab).contains("the row that A wove") and tab.count(css(".cross")) == 6
  expect tab.is_visible("Yarn for 2 rows")
}

test "checking a blank chart costs nothing and is no step, but begins the robe" {
  tab = open_tab("/")
  tab.click("Check my chart")
  expect advice(tab) == "The chart isn’t finished: 9 threads have no frame yet."
  expect tab.is_visible("Yarn for 3 rows") and tab.is_enabled("Start over")
  expect tab.is_disabled("Undo") and tab.is_disabled("Rub out")
  tab.click("Robes")
  expect tab.texts(css(".hanger[aria-current=true] small")) == ["Begun"]
}

test "a pedal that's been forgotten, or marked only once, costs nothing to check" {
  tab = open_tab("/")
  weave_rows(tab, "A B")
  fill_in(tab, coat.threading, "A AB B -")
  tab.click("Check my chart")
  expect advice(tab) == "Pedal C lifts no frame in your chart, but each pedal lifts several."
  expect tab.count(css(".sampler li")) == 2 and tab.is_visible("Yarn for 1 row")

  tab.click("Pedal C lifts frame 3")
  tab.click("Check my chart")
  expect advice(tab) == "Pedal C lifts only one frame in your chart, but each pedal lifts several."
  expect tab.count(css(".sampler li")) == 2 and tab.is_visible("Yarn for 1 row")

  tab.click("Pedal C lifts frame 4")
  tab.click("Check my chart")
  finish(tab, coat)
  expect earned_seals(tab) == ["Thrift", "Insight", "Care"]
  tab.reload()
  expect earned_seals(tab) == ["Thrift", "Insight", "Care"]
}

test "a wrong guess costs one row, however often it's checked" {
  tab = open_tab("/")
  fill_in(tab, coat.threading, "AC AB B C")
  tab.click("Check my chart")
  expect advice(tab).contains("a row on pedal C") and tab.texts(css(".treadle.down")) == ["C"]
  expect tab.name_of(css(".sampler svg")) == "threads up: 4, 5, 6; wrong at 2, 4, 6, 8"
  tab.click("Check my chart")
  expect tab.is_visible("Yarn for 2 rows")
}

test "a pedal with too few marks is looked for after an unfinished chart and a woven row" {
  tab = open_tab("/")
  fill_in(tab, "21234321.", "")
  tab.click("Check my chart")
  expect advice(tab) == "The chart isn’t finished: 1 thread has no frame yet."
  tab.click("Thread 9 in frame 2")
  tab.click("Check my chart")
  expect advice(tab).starts_with("Pedal A lifts no frame") and tab.is_visible("Yarn for 3 rows")
  weave(tab, "A")
  tab.click("Check my chart")
  expect advice(tab).starts_with("Your chart wouldn’t weave the row that A wove.")
  expect tab.name_of(css(".sampler svg")).ends_with("wrong at 1, 2, 3, 7, 8, 9")
}

test "a pedal with too few marks is looked for after the notes" {
  tab = open_tab("/")
  open_robe(tab, 3)
  weave_rows(tab, "A B")
  fill_in(tab, "2123456543212", "A A ABC ABC B B")
  tab.click("Check my chart")
  expect advice(tab).starts_with("Pedal D lifts no frame") and tab.is_visible("Yarn for 1 row")
  tab.click("Pedal C lifts frame 3")
  tab.click("Check my chart")
  expect advice(tab).starts_with("Frame 3 goes against a note") and tab.is_visible("Yarn for 1 row")
}

test "a mark on a frame with no threads counts toward a pedal's two" {
  tab = open_tab("/")
  weave(tab, "A")
  fill_in(tab, "212333212", "A AB BC C")
  tab.click("Check my chart")
  expect advice(tab).contains("a row on pedal B") and tab.is_visible("Yarn for 1 row")
  tab.click("Thread 5 in frame 4")
  tab.click("Check my chart")
  finish(tab, coat)
  expect earned_seals(tab) == ["Thrift", "Care"]
}

test "the help lists the checks that are free" {
  tab = open_tab("/")
  tab.click("How to play")
  expect tab.has_text(
    css(".help"),
    "Checking is free if a thread has no frame, the chart goes against a row or a note, or a pedal has fewer than two marks.",
  )
}

// Only the first version charged for such a chart, so this is from one of its saves.
test "a row that the loom spent has its crosses, even if no pedal is charted" {
  tab = open_tab("/")
  fill_in(tab, coat.threading, "")
  tab.click("Check my chart")
  saved = tab.stored(:local, "covered-loom") else ""
  reload_with(tab, saved.replace("check_chart", "present_chart"))
  expect advice(tab).ends_with("a row on pedal A to show you where you’re wrong.")
  expect tab.name_of(css(".sampler svg"))
    == "threads up: 1, 2, 3, 7, 8, 9; wrong at 1, 2, 3, 7, 8, 9"
  expect tab.count(css(".cross")) == 6
}

test "a chart with its frames in another order is accepted, and then stays as it is" {
  tab = open_tab("/")
  uncover(tab, renumbered_coat)
  expect advice(tab).starts_with("Your chart is right")
  expect tab.is_disabled("Thread 1 in frame 2") and tab.is_disabled("Pedal A lifts frame 2")
}

test "rubbing out is off while the chart is blank, and the keys still work once it's gone off" {
  tab = open_tab("/")
  expect tab.is_disabled("Rub out")
  (threading, ties) = each(("", "A"), ("1", ""))
  fill_in(tab, threading, ties)
  rub_out(tab)
  expect tab.is_disabled("Rub out") and tab.is_enabled("Undo")

  // Only a real browser has a layout, or drops the keys.
  expect tab.bounding_box("Rub out").width > 0.0
  tab.press("ctrl+z")
  expect marks(tab) == 1 and tab.is_enabled("Rub out")
}

test "the arrow keys move about the chart, and stop at its edges" {
  tab = open_tab("/")
  tab.focus("Thread 1 in frame 1")
  for key in ["left", "up", "right", "right", "down", "space"] { tab.press(key) }
  expect is_marked(tab, "Thread 3 in frame 2")
  tab.press("tab")
  expect tab.is_focused("Pedal A lifts frame 1")
}

test "the Tab key still reaches the chart after a wider robe's last square was used" {
  tab = open_tab("/")
  open_robe(tab, 2)
  tab.focus("Thread 13 in frame 4")
  open_robe(tab, 1)
  expect tab.count(css("#threading .square[tabindex='0']")) == 1
}

test "the advice leads through a loom with notes, and names a frame that goes against one" {
  tab = open_tab("/")
  open_robe(tab, 2)
  expect advice(tab).ends_with("Read the notes before you weave.")
  weave(tab, "A")
  expect advice(tab).contains("Weave another row")
  weave(tab, "B")
  expect advice(tab).starts_with("Read down each thread’s column.")
  fill_in(tab, wrap.threading, "")
  expect advice(tab).starts_with("Now mark which pedals")
  fill_in(tab, "", "AD AB B CD")
  expect advice(tab).contains("use the notes")
  tab.click("Check my chart")
  expect advice(tab) == "Frame 3 goes against a note: “C lifts just the frames that A leaves down.”"
  expect tab.count(css(".sampler li")) == 2
  tab.click("Pedal C lifts frame 3")
  expect advice(tab).contains("Check it when you’re sure")
}
