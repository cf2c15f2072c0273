// A slow model of the guild's rules, written from their words and sharing no code with them. A row
// is a number with a bit for each thread, and a loom is a list with each pedal's row.
import ./clues { Clues }
import ./loom { Row }
import ./notes { Note }
import ./pedals { Pedal, Pedals }
import ./stringing { Stringing }

pub type SlowLoom = List<Int>

pub fn bits(row: Row) -> Int {
  List.filled_by(row.size, thread => if row[thread] { 1 << thread } else { 0 }).sum()
}

pub fn as_slow(loom: Stringing, pedals: Int) -> SlowLoom {
  List.filled_by(pedals, at => bits(loom.raisers.map(tied => tied.has(Pedal.all[at]))))
}

// Bit 0 of `pressed` is pedal A.
fn woven(loom: SlowLoom, pressed: Int) -> Int {
  var row = 0
  for pedal, own in loom {
    if (pressed >> pedal) % 2 == 1 { row |= own }
  }

  row
}

fn holds(note: Note, loom: SlowLoom, all_up: Int) -> Bool {
  match note {
    :opposite(p, q) => loom[Int(q)] == all_up - loom[Int(p)]
    :overlap(p, q, r) => loom[Int(r)] == (loom[Int(p)] & loom[Int(q)])
    :difference(p, q, r) => loom[Int(r)] == (loom[Int(p)] ^ loom[Int(q)])
    :apart(p, q, r) => are_apart([p, q, r].map(pedal => loom[Int(pedal)]))
    :shared_out(p, q, r, s) => {
      rows = [p, q, r, s].map(pedal => loom[Int(pedal)])
      are_apart(rows) and rows.sum() == all_up
    }
  }
}

fn are_apart(rows: [Int]) -> Bool {
  every later in 0..rows.size {
    every earlier in 0..later { (rows[earlier] & rows[later]) == 0 }
  }
}

// Tries every way to give each pedal one of the robe's rows.
pub fn slow_looms(clues: Clues) -> List<SlowLoom> {
  rows = clues.rows.map(bits)
  var loom = List.filled(clues.pedals.list().size, 0), found = List<SlowLoom>()
  for way in 0..Int(rows.size).pow(loom.size) {
    var digits = way
    for edit own in loom {
      own = rows[digits % rows.size]
      digits /= rows.size
    }

    is_possible = clues.notes.all(note => holds(note, loom, (1 << clues.width) - 1))
      and rows.all(row => any pressed in 1..(1 << loom.size) { woven(loom, pressed) == row })
    if is_possible and not found.has(loom) { found.push(loom) }
  }

  found.sorted()
}

// The fewest rows that are sure to leave one loom, and the letters of the first.
pub fn slow_plan(looms: [SlowLoom]) -> (Size, Text) {
  if looms.size == 1 { return (0, "") }
  var rows: Size = 1
  loop {
    openings = List
      .filled_by(1 << looms[0].size, pressed => pressed)
      .filter(pressed => pressed > 0 and is_sure(looms, pressed, rows))
      .map(letters)
    if openings.min_by(word => (word.size, word)) is some(best) { return (rows, best) }
    rows += 1
  }
}

fn is_sure(looms: [SlowLoom], pressed: Int, rows: Int) -> Bool {
  var by_row = Map<Int, List<SlowLoom>>()
  for loom in looms { by_row.get_or_insert(woven(loom, pressed), []).push(loom) }
  by_row.all(
    (_, left) => left.size == 1
      or (rows > 1 and any next in 1..(1 << left[0].size) { is_sure(left, next, rows - 1) })
  )
}

fn letters(pressed: Int) -> Text {
  var word = ""
  for at, letter in "ABCDEF".bytes {
    if (pressed >> at) % 2 == 1 { word.push_char(Char(letter)) }
  }

  word
}
