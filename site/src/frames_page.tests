// Once the cloth is off, a player reads each frame's pedals from its label to weave the strip.
import test_tabs { BrowserTab, css, open_tab }
import ./saves { load, uncovering }
import ./solved { in_town }
import ./rules/pedals { Pedal }
import ./rules/robe { RobeNumber }
import ./rules/town { town_robe }

with test_tabs

// Opens a robe whose chart has been accepted.
fn uncovered(number: RobeNumber) -> BrowserTab {
  tab = open_tab("/")
  load(tab, in_town(number), uncovering(in_town(number)))
  tab
}

test "a frame that all six pedals lift has room for the last letter" {
  set_time_limit(120s)
  tab = uncovered(284)
  label = tab.bounding_box(css(".frame-pedals", text: "ABCDEF"))
  bar = tab.bounding_boxes(css(".frame rect"))[6]
  expect label.x + label.width <= bar.x + bar.width
}

// The first of the widest looms in which this many pedals lift some frame.
fn widest_with_label_of(letters: Int) -> RobeNumber {
  for number in 1..=1000 {
    loom = town_robe(number).puzzle.loom
    if loom.width() == 17 and loom.ties.any(tied => tied.list().size == letters) { return number }
  }

  panic("no robe has a frame with {letters} pedals")
}

// Any frame may hold an outermost thread, so a label has to clear every frame's eyes.
test "a label of any length lies on its frame, and to one side of the threads" {
  set_time_limit(120s)
  tab = uncovered(widest_with_label_of(each(1..=Pedal.all.size)))
  bar = tab.bounding_boxes(css(".frame rect"))[0]
  eyes = tab.bounding_boxes(css(".frame circle"))
  labels = tab.bounding_boxes(css(".frame text"))
  expect eyes.size == 17 and labels.size == 2 * tab.count(css(".frame"))
  for label in labels {
    expect bar.x <= label.x and label.x + label.width <= bar.x + bar.width
    expect eyes.all(eye => eye.x + eye.width <= label.x)
      or eyes.all(eye => label.x + label.width <= eye.x)
  }
}
