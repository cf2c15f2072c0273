// What an undo changes may be off the screen, so a line by the button says what it was.
import random { Rng }
import test_tabs { BrowserTab, css, open_tab }
import ./playing { Silence, advice, fill_in, marks, open_robe, rub_out, start_over, weave }
import ./saves { load, right_marks }
import ./solved { in_guild, smock }
import ./sound { Speaker }
import ./windows { furthest, is_in_window, large_font_phone, open_window, scroll_to }
import ./rules/moves { Move, replay }
import ./rules/puzzle { Puzzle }
import ./rules/series { RobeId, Series }

with test_tabs, Speaker = Silence {}

fn line(tab: BrowserTab) -> Text { tab.texts(css(".undone")).join("") }

fn is_line_in_sight(tab: BrowserTab, height: Int) -> Bool {
  box = tab.bounding_box(css(".undone"))
  covers = tab.bounding_boxes(css(".controls, .advice, .paper button:not(.square)"))
  is_in_window(box, height)
    and not covers.any(cover => cover.overlaps(box))
    and not tab.overflows_horizontally(css("html, .undone"))
}

test "on a phone, four taps on one spot each say what they undid" {
  set_time_limit(120s)
  tab = open_window(360, 740)
  load(tab, in_guild(3), [])
  fill_in(tab, ".1", "")
  fill_in(tab, ".3", "AA")
  scroll_to(tab, furthest(tab, 740).floor())
  spot = tab.bounding_box("Undo")
  for said in [
    "Pedal A lifts frame 1 again.",
    "Pedal A no longer lifts frame 1.",
    "Thread 2 is back in frame 1.",
    "Thread 2 has no frame now.",
  ] {
    tab.tap("Undo")
    expect line(tab) == said and is_line_in_sight(tab, 740) and tab.bounding_box("Undo") == spot
  }

  fill_in(tab, "1", "")
  expect line(tab) == ""
}

test "the keys bring back a rubbed-out chart and say so, even of one mark, until a reload" {
  tab = open_tab("/")
  fill_in(tab, "", "A")
  rub_out(tab)
  if each(false, true) { tab.reload() }
  tab.press("ctrl+z")
  expect marks(tab) == 1 and line(tab) == "The rubbed-out chart is back."
  tab.reload()
  expect marks(tab) == 1 and line(tab) == ""
}

// A few steps of any kind, each with the words for undoing it. They follow the right chart, and a
// row, so that the advice changes too.
fn any_steps(edit rng: Rng, puzzle: Puzzle, edit played: List<Move>) -> List<Text> {
  var words = List<Text>()
  while words.size < 5 {
    chart = replay(puzzle, played).chart
    (thread, frame) = (rng.below(chart.width()), rng.below(chart.ties.size))
    pedal = puzzle.pedals.list()[rng.below(puzzle.pedals.list().size)]
    (move, said): (Move, Text) = match rng.below(7) {
      0 => (:clear_chart, "The rubbed-out chart is back.")
      1..=3 => (
        :set_frame(thread, if rng.below(2) == 0 { frame } else { none }),
        if chart.threading[thread] is some(was) {
          "Thread {thread + 1} is back in frame {was + 1}."
        } else {
          "Thread {thread + 1} has no frame now."
        },
      )
      else => (
        :toggle_tie(frame, pedal),
        if chart.ties[frame].has(pedal) {
          "Pedal {pedal.letter} lifts frame {frame + 1} again."
        } else {
          "Pedal {pedal.letter} no longer lifts frame {frame + 1}."
        },
      )
    }

    played.push(move)
    if replay(puzzle, played).chart != chart { words.push(said) }
  }

  words
}

test "whatever is undone, in any window, it's named in sight and the button stays put" {
  set_time_limit(300s)
  (width, height) = each((360, 740), (320, 568), large_font_phone, (768, 400), (1280, 800))
  id = RobeId { series: each(Series.all), number: 7 }
  puzzle = id.robe().puzzle
  tab = open_window(width, height)
  var rng = random.new(width + Int(id.series))
  for _ in 0..3 {
    var played = right_marks(id) + [Move.weave_sample(puzzle.treadling[0])]
    words = any_steps(edit rng, puzzle, edit played)
    load(tab, id, played)
    scroll_to(tab, max(0.0, furthest(tab, height).floor()))
    spot = tab.bounding_box("Undo")
    for said in reverse words {
      if rng.below(2) == 0 { tab.tap("Undo") } else { tab.press("ctrl+z") }
      expect line(tab) == said and is_line_in_sight(tab, height)
      expect (tab.bounding_box("Undo").y - spot.y).abs() < 1.0
    }
  }
}

test "the line goes at the next move or change of robe, here or in another tab, and not before" {
  (tab, other) = (open_tab("/"), open_tab("/"))
  fill_in(tab, "1", "")
  before = advice(tab)
  fill_in(tab, ".2", "")
  tab.click("Undo")
  for key in ["a", "a"] { tab.press(key) }
  tab.click("Rub out")
  tab.press("escape")
  expect line(tab) == "Thread 2 has no frame now." and advice(tab) == before and line(other) == ""

  mover = if each(true, false) { tab } else { other }
  match each("mark", "weave", "check", "start over", "leave and return") {
    "mark" => fill_in(mover, "", "B")
    "weave" => weave(mover, "B")
    "check" => mover.click("Check my chart")
    "start over" => start_over(mover)
    else => for number in [2, 1] { open_robe(mover, number) }
  }

  expect line(tab) == ""
}

test "an undo takes the guild's answer off the paper, and asking again takes the line off" {
  tab = open_tab("/")
  load(tab, smock.id, [])
  fill_in(tab, "2", "")
  tab.click("Ask the guild")
  tab.click("Yes, ask")
  expect advice(tab) == "Weave A + C."
  tab.click("Undo")
  expect line(tab) == "Thread 1 has no frame now."
  expect advice(tab).starts_with("Read the robe before you weave.")
  tab.click("Ask the guild")
  expect tab.count(css("dialog")) == 0 and advice(tab) == "Weave A + C." and line(tab) == ""
}
