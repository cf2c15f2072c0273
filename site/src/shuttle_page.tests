// The button for weaving has to fit its room, whichever pedals it names.
import random { Rng }
import test_tabs { BrowserTab, css }
import ./playing { Silence, weave }
import ./saves { load, uncovering }
import ./solved { in_town }
import ./sound { Speaker }
import ./windows { is_in_window, large_font_phone, open_window, slack, type_keys }
import ./rules/moves { Move }
import ./rules/pedals { Pedals }
import ./rules/series { RobeId, Series }

with test_tabs, Speaker = Silence {}

fn expect_room(tab: BrowserTab, width: Int, height: Int) {
  (button, yarn) = (tab.bounding_box(css("#weave")), tab.bounding_box(css(".yarn")))
  expect button.x >= 0.0 and button.x + button.width <= F64(width) + slack
  expect not tab.overflows_horizontally(css("html, #weave, .yarn"))
  expect not tab.bounding_boxes(css(".yarn, .treadle")).any(box => box.overlaps(button))

  // In one column, the paper scrolls by under the pedals.
  if width < 768 {
    expect is_in_window(button, height) and is_in_window(yarn, height)
  } else {
    expect not button.overlaps(tab.bounding_box(css(".paper")))
  }
}

test "on robe 6, the button has room for each of its pedals in turn" {
  set_time_limit(120s)
  (width, height) =
    each((320, 568), (360, 740), (768, 1024), (844, 390), (1280, 800), large_font_phone)
  tab = open_window(width, height)
  load(tab, in_town(6), [])
  var chosen = List<Text>()
  for (key, letter) in [("a", "A"), ("b", "B"), ("c", "C"), ("d", "D"), ("e", "E"), ("f", "F")] {
    type_keys(tab, key)
    chosen.push(letter)
    expect tab.texts(css("#weave")) == ["Weave with {chosen.join(" + ")}"]
    expect_room(tab, width, height)
  }

  tab.click(css("#weave"))
  expect tab.is_visible("Yarn for 3 rows")
}

// The yarn has different words with some left, none left and some borrowed, and in the strip.
fn any_start(edit rng: Rng, id: RobeId) -> List<Move> {
  if rng.below(4) == 0 { return uncovering(id) }
  rows = ["A", "B", "C", "AB", "AC", "BC", "ABC"][..rng.below(id.robe().puzzle.yarn() + 2)]
  rows.map(letters => Move.weave_sample(Pedals.named(letters)))
}

test "on any robe and in any window, choosing pedals leaves the button room, and moves nothing" {
  set_time_limit(300s)
  (series, width) = (each(Series.all), each(large_font_phone.0, 290, 320, 360, 767, 768, 1152))
  tab = open_window(width, 568)
  var rng = random.new(width)
  for _ in 0..5 {
    id = RobeId { series, number: 1 + rng.below(20) }
    load(tab, id, any_start(edit rng, id))
    at_rest = tab.bounding_boxes(css(".treadle, .yarn, #weave"))
    var pedals = id.robe().puzzle.pedals.list()
    rng.shuffle(edit pedals)
    for at, pedal in pedals {
      type_keys(tab, pedal.name)
      expect tab.texts(css("#weave")) == ["Weave with {Pedals.of(pedals[..at + 1]).label()}"]
      expect_room(tab, width, 568)
      expect tab.bounding_boxes(css(".treadle, .yarn, #weave")) == at_rest
    }
  }
}
