// The loom, its yarn and its keys, and the page as a whole.
import test_tabs { BrowserTab, css, open_tab }
import ./playing { Silence, cloth_in, earned_seals, mend, open_robe, weave }
import ./solved { Solved, in_town, solution_of }

with test_tabs, Speaker = Silence {}

// Reads which threads are standing up on the loom.
fn shed(tab: BrowserTab) -> Text {
  var row = ""
  for thread in 1..=tab.count(css(".lift")) {
    row.add(if tab.count(css(".lift.up:nth-of-type({thread})")) == 1 { "#" } else { "." })
  }

  row
}

test "choosing pedals gives nothing away, and weaving raises their threads" {
  tab = open_tab("/")
  tab.click("Pedal A")
  expect shed(tab) == "........."
  expect tab.texts(css(".treadle.down")).is_empty()
  tab.click("Weave with A")
  expect shed(tab) == "###...###" and tab.texts(css(".treadle.down")) == ["A"]
  tab.click("Pedal C")
  expect shed(tab) == "........."
  tab.click("Pedal B")
  tab.click("Weave with B + C")
  expect shed(tab) == "#.#####.#"
  expect cloth_in(tab, ".woven") == ["#.#####.#", "###...###"]
}

test "each raised thread is drawn over its own place in the warp" {
  tab = open_tab("/")
  weave(tab, "C")

  // Nine threads lie 24 apart, with the fifth in the middle of a picture that's 420 wide.
  for (thread, x) in [(4, 186), (5, 210), (6, 234)] {
    expect tab.attribute(css(".lift.up:nth-of-type({thread})"), "transform") == "translate({x})"
    expect tab.count(css(".thread[d^='M{x} ']")) == 1
  }
}

test "yarn is spent once on each choice of pedals, and then borrowed" {
  tab = open_tab("/")
  expect tab.texts(css(".yarn p")) == ["Yarn for 3 rows"]
  for letters in ["A", "", "A", "BB", "AB"] { weave(tab, letters) }
  expect tab.texts(css(".yarn p")) == ["Yarn for 1 row"] and tab.count(css(".bobbin.full")) == 1
  weave(tab, "B")
  expect tab.texts(css(".yarn p")) == ["No yarn left, but you can borrow"]
  weave(tab, "C")
  expect tab.texts(css(".yarn p")) == ["1 row of yarn borrowed"]
  expect tab.count(css(".woven .weft-borrowed")) == 1
}

test "the robe shows its pattern there and back, with a gap for the missing strip" {
  tab = open_tab("/")
  there: List<Text> = ["####.####", "###...###", "#.##.##.#", "...###...", "#.#####.#"]
  expect cloth_in(tab, "#old-0") == there + [there[3], there[2], there[1]]
  expect tab.count(css(".gap")) == 1 and tab.count(css(".mend")) == 0
}

test "letters choose pedals and W weaves, but not for a pedal that isn't there" {
  tab = open_tab("/")
  for key in ["a", "d", "b", "c", "c", "w", "w"] { tab.press(key) }
  expect cloth_in(tab, ".woven") == ["####.####"] and tab.is_visible("Yarn for 2 rows")
}

test "holding a key chooses its pedal once" {
  tab = open_tab("/")
  tab.key_down("a")
  tab.key_repeat("a")
  tab.key_up("a")
  expect tab.is_visible("Weave with A")
}

test "the keys don't reach the loom from behind the help" {
  tab = open_tab("/")
  tab.click("Pedal A")
  tab.click("How to play")
  expect tab.has_text(css(".help"), "Choose pedal C")
  tab.press("w")
  tab.press("escape")
  expect tab.is_visible("Yarn for 3 rows") and tab.is_visible("Weave with A")
}

test "the village's robes and the first from the market can be mended with every seal" {
  set_time_limit(120s)
  id = in_town(each(1..=8))
  puzzle = id.robe().puzzle
  tab = open_tab("/")
  open_robe(tab, id.number)
  for pressed in puzzle.thrifty_rows() { weave(tab, pressed.letters()) }
  expect tab.is_visible("No yarn left, but you can borrow")

  // The chart numbers the frames from the other end.
  threading = puzzle.loom.threading.map(frame => "{puzzle.loom.ties.size - frame}").join("")
  ties = puzzle.loom.ties.reversed().map(tied => tied.letters()).join(" ")
  mend(tab, Solved { ..solution_of(id), threading, ties })
  expect earned_seals(tab) == ["Thrift", "Insight", "Care"]
  expect cloth_in(tab, ".mend") == cloth_in(tab, "#old-0")
}

test "nothing that's done at random breaks the page" {
  set_time_limit(120s)
  tab = open_tab("/")
  tab.run_random_steps(150)
}
