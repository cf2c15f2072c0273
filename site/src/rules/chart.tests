import ./helpers { charted, picture, strung }

const hidden = "1234321"
const tied = "A AB BC C"

test "a chart fits however its frames are numbered" {
  expect charted("1234321", "A AB BC C").fits(strung(hidden, tied))
  expect charted("3142413", "AB C A BC").fits(strung(hidden, tied))
}

test "a chart fits if it splits a frame in two, or ties up a frame that has no threads" {
  expect charted("1234325", "A AB BC C A").fits(strung(hidden, tied))
  expect charted("1234321", "A AB BC C ABC").fits(strung(hidden, tied))
}

test "one wrong thread or tie is caught, by a pedal that shows it" {
  expect charted("1234322", "A AB BC C").first_slip(strung(hidden, tied)) == :b
  expect charted("1234321", "AC AB BC C").first_slip(strung(hidden, tied)) == :c
  expect not charted("1234321", "AC AB BC C").fits(strung(hidden, tied))
}

test "a thread with no frame never rises, and the chart isn't finished" {
  chart = charted("1.3", "A - B")
  expect picture(chart.weave(Pedals.named("AB"))) == "#.#"
  expect chart.loose_threads() == 1
  expect not chart.fits(strung("123", "A - B"))
}
