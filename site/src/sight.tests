// sight_page.tests tries all of this in a browser.
fn scroll_for(rooms: [(F64, F64)], controls_below: F64? = none) -> F64? {
  choose_scroll(rooms.map(((above, below)) => Room { above, below }), controls_below)
}

test "the page doesn't move if either copy is in sight, even if the pedals aren't" {
  expect scroll_for([(-10.0, 500.0), (490.0, 0.0)], controls_below: -50.0) is none
}

test "otherwise it goes to the nearer copy, and leaves a gap" {
  expect scroll_for([(-10.0, 500.0), (600.0, -110.0)]) == -42.0
  expect scroll_for([(-200.0, 690.0), (600.0, -110.0)]) == 142.0
}

test "it goes far enough to bring the pedals too, and passes over a copy that can't have them" {
  expect scroll_for([(500.0, -10.0)], controls_below: -100.0) == 132.0
  expect scroll_for([(-10.0, 500.0), (600.0, -110.0)], controls_below: -20.0) == 142.0
}

test "in a window that's too short for both, the row comes first" {
  expect scroll_for([(-10.0, 100.0)], controls_below: -20.0) == -10.0
}
