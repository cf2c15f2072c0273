// What an undo changes may be off the screen, so a line by the button says what it was.
import test_tabs { BrowserTab, css, open_tab }
import ./sound { Speaker }
import ./playing { Silence, fill_in, load_guild, marks }
import ./windows { furthest, is_in_window, open_window, scroll_to }

with test_tabs, Speaker = Silence {}

fn line(tab: BrowserTab) -> Text { tab.texts(css(".undone")).join("") }

fn is_line_in_sight(tab: BrowserTab, height: Int) -> Bool {
  box = tab.bounding_box(css(".undone"))
  covers = tab.bounding_boxes(css(".controls, .advice, .paper button:not(.square)"))
  is_in_window(box, height)
    and not covers.any(cover => cover.overlaps(box))
    and not tab.overflows_horizontally(css("html, .undone"))
}

test "on a phone, four taps on one spot each say what they undid" {
  set_time_limit(120s)
  tab = open_window(360, 740)
  load_guild(tab, 3, [])
  fill_in(tab, ".1", "")
  fill_in(tab, ".3", "AA")
  scroll_to(tab, furthest(tab, 740).floor())
  spot = tab.bounding_box("Undo")
  for said in [
    "Pedal A lifts frame 1 again.",
    "Pedal A no longer lifts frame 1.",
    "Thread 2 is back in frame 1.",
    "Thread 2 has no frame now.",
  ] {
    tab.tap("Undo")
    expect line(tab) == said and is_line_in_sight(tab, 740) and tab.bounding_box("Undo") == spot
  }

  fill_in(tab, "1", "")
  expect line(tab) == ""
}

test "the keys bring back a rubbed-out chart and say so, even of one mark, until a reload" {
  tab = open_tab("/")
  fill_in(tab, "", "A")
  tab.click("Rub out")
  tab.click("Rub it out")
  if each(false, true) { tab.reload() }
  tab.press("ctrl+z")
  expect marks(tab) == 1 and line(tab) == "The rubbed-out chart is back."
  tab.reload()
  expect marks(tab) == 1 and line(tab) == ""
}
