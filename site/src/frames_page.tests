// Once the cloth is off, a player reads each frame's pedals from its label to weave the strip.
import json
import test_tabs { BrowserTab, css, open_tab }
import ./rules/market { RobeNumber, robe_numbered }
import ./rules/moves { Move }

with test_tabs

// Opens a robe whose chart has been accepted.
fn uncovered(number: RobeNumber) -> BrowserTab {
  loom = robe_numbered(number).puzzle.loom
  var played = List<Move>()
  for thread, frame in loom.threading { played.push(:set_frame(thread, frame)) }
  for frame, tied in loom.ties {
    for pedal in tied.list() { played.push(:toggle_tie(frame, pedal)) }
  }

  played.push(:present_chart)
  tab = open_tab("/")
  tab.store(
    :local,
    "covered-loom",
    "\{\"open\":{number},\"moves\":[[{number},{json.encode(played)}]]}",
  )
  tab.reload()
  tab
}

test "a frame that all six pedals lift has room for the last letter" {
  set_time_limit(120s)
  tab = uncovered(284)
  label = tab.bounding_box(css(".frame-pedals", text: "ABCDEF"))
  bar = tab.bounding_boxes(css(".frame rect"))[6]
  expect label.x + label.width <= bar.x + bar.width
}
