import ./loom { Loom, Row }

pub fn strung(threading: Str, ties: Str) -> Loom {
  Loom.drafted(threading, ties) else panic("a thread has no frame")
}

// Draws a row with # for a thread that rose.
pub fn picture(row: Row) -> Text {
  row.map(is_up => if is_up { "#" } else { "." }).join("")
}
