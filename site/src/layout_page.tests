// The page has to fit a phone, a tablet and a laptop.
import test_tabs { css, open_tab }
import ./playing { Silence, open_robe, rub_out, weave }
import ./saves { load, samples }
import ./solved { in_guild, smock }
import ./sound { Speaker }
import ./windows { furthest, is_in_sight, open_window, scroll_to, scrolled, type_keys }
import ./rules/guild { guild_robe }
import ./rules/robe { RobeNumber }

with test_tabs, Speaker = Silence {}

test "the widest loom fits a phone, a tablet and a laptop, with its pedals on the screen" {
  set_time_limit(120s)
  (width, height) = each((360, 740), (800, 1100), (1280, 720))
  tab = open_tab("/")
  tab.resize(width, height)
  open_robe(tab, 7)
  weave(tab, "ABCDEF")
  expect not tab.overflows_horizontally(css("html"))
    and not tab.overflows_horizontally(css(".paper"))
  button = tab.bounding_box(css("#weave"))
  expect button.y + button.height <= F64(height)

  // The last thread's squares stand over its place in the row.
  (square, row) = (tab.bounding_box("Thread 17 in frame 1"), tab.bounding_box(css(".sampler svg")))
  expect (square.x + square.width - (row.x + row.width)).abs() < 1.0
}

test "on a phone, the three buttons under the chart can be in sight together, in one line" {
  set_time_limit(120s)
  (width, height) = each((360, 740), (320, 568))
  tab = open_window(width, height)
  load(tab, smock.id, [])
  scroll_to(tab, furthest(tab, height).floor())
  [undo, rub_out, check] = ["Undo", "Rub out", "Check my chart"].map(it => tab.bounding_box(it))
    else panic("three buttons")
  for box in [undo, rub_out, check] { expect is_in_sight(tab, box, height) }

  expect undo.y == rub_out.y
    and undo.x + undo.width <= rub_out.x
    and rub_out.x + rub_out.width <= check.x
  expect not tab.overflows_horizontally(css("html, .paper"))
}

// The first guild robe that's as tall as any: it has two notes of two lines each, the most rows,
// and the fewest threads, which makes the rows thickest.
fn tallest_guild_robe() -> RobeNumber {
  var number: RobeNumber = 3
  loop {
    puzzle = guild_robe(number).puzzle
    long_notes = puzzle.notes.count(note => note is not :opposite(..))
    if (long_notes, puzzle.pattern.size, puzzle.loom.width()) == (2, 8, 13) { return number }
    number += 1
  }
}

test "on a phone, a guild robe's notes and all of its rows can be in sight together" {
  set_time_limit(120s)
  (number, notes, rows) = each((RobeNumber(2), 2, 7), (tallest_guild_robe(), 3, 8))
  tab = open_window(360, 740)
  load(tab, in_guild(number), samples(each(0, 5)))
  type_keys(tab, "abcde")
  top = tab.bounding_box(css(".robe-rows")).y - tab.bounding_box(css(".advice")).height
  scroll_to(tab, (scrolled(tab) + top).floor())
  boxes = tab.bounding_boxes(css(".robe-rows li, .paper .note"))
  expect boxes.size == notes + rows and boxes.all(box => box.height > 0.0)
  expect boxes.all(box => is_in_sight(tab, box, 740))
  expect not tab.overflows_horizontally(css("html"))
}

test "a guild robe's notes show once, and its rows line up with the chart's threads" {
  set_time_limit(120s)
  (width, height) = each((360, 740), (800, 1100), (1280, 720))
  tab = open_window(width, height)
  load(tab, in_guild(3), [])
  expect tab.is_visible(css(".paper .notes")) != tab.is_visible(css(".commission .notes"))
  first = tab.bounding_box("Thread 1 in frame 1")
  last = tab.bounding_box("Thread 17 in frame 1")
  for row in tab.bounding_boxes(css(".robe-rows svg")) {
    expect (row.x - first.x).abs() < 1.0 and (row.x + row.width - (last.x + last.width)).abs() < 1.0
  }

  type_keys(tab, "abcdef")
  expect not tab.overflows_horizontally(css(".paper"))
    and not tab.overflows_horizontally(css(".controls"))
}
