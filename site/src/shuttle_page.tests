// The button for weaving has to fit its room, whichever pedals it names.
import test_tabs { BrowserTab, css }
import ./sound { Speaker }
import ./playing { Silence, load }
import ./windows { is_in_window, large_font_phone, open_window, slack, type_keys }

with test_tabs, Speaker = Silence {}

fn expect_room(tab: BrowserTab, width: Int, height: Int) {
  (button, yarn) = (tab.bounding_box(css("#weave")), tab.bounding_box(css(".yarn")))
  expect button.x >= 0.0 and button.x + button.width <= F64(width) + slack
  expect not tab.overflows_horizontally(css("html, #weave, .yarn"))
  expect not tab.bounding_boxes(css(".yarn, .treadle")).any(box => box.overlaps(button))

  // In one column, the paper scrolls by under the pedals.
  if width < 768 {
    expect is_in_window(button, height) and is_in_window(yarn, height)
  } else {
    expect not button.overlaps(tab.bounding_box(css(".paper")))
  }
}

test "on robe 6, the button has room for each of its pedals in turn" {
  set_time_limit(120s)
  (width, height) =
    each((320, 568), (360, 740), (768, 1024), (844, 390), (1280, 800), large_font_phone)
  tab = open_window(width, height)
  load(tab, 6, [])
  var chosen = List<Text>()
  for (key, letter) in [("a", "A"), ("b", "B"), ("c", "C"), ("d", "D"), ("e", "E"), ("f", "F")] {
    type_keys(tab, key)
    chosen.push(letter)
    expect tab.texts(css("#weave")) == ["Weave with {chosen.join(" + ")}"]
    expect_room(tab, width, height)
  }

  tab.click(css("#weave"))
  expect tab.is_visible("Yarn for 3 rows")
}
