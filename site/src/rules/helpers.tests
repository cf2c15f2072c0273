import ./chart { Chart }
import ./loom { Loom, Row }
import ./pedals { Pedals }

pub fn strung(threading: Str, ties: Str) -> Loom {
  Loom.drafted(threading, ties) else panic("a thread has no frame")
}

// Draws a row with # for a thread that rose.
pub fn picture(row: Row) -> Text {
  row.map(is_up => if is_up { "#" } else { "." }).join("")
}

// Fills in a chart from the same shorthand, with a dot for a thread that has no frame.
pub fn charted(threading: Str, ties: Str) -> Chart {
  words = ties.words().list()
  var chart = Chart.blank(threading.size, words.size)
  for thread, digit in threading.bytes { chart.set_frame(thread, Size.of(Int(digit) - '1')) }
  for frame, word in words {
    for pedal in Pedals.named(word).list() { chart.toggle_tie(frame, pedal) }
  }

  chart
}
