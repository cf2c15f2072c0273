// What a guild robe tells about its loom before any row is woven. Nothing here is given the hidden
// loom, so nothing here can give it away.
import ./loom { Row }
import ./notes { Note, all_allow }
import ./pedals { Pedal, Pedals }
import ./stringing { Stringing }

// `rows` are the robe's, and `width` is how many threads they have.
pub data Clues { pedals: Pedals, notes: List<Note>, width: Size, rows: List<Row> }

// Whether this is a possible loom: each pedal has one of the robe's rows, the notes hold, and every
// row of the robe can be woven.
pub fn Clues.allow(self, loom: Stringing) -> Bool {
  claim result
    == (loom.raisers.size == @width
      and (every tied in loom.raisers { @pedals.includes(tied) and all_allow(@notes, tied) })
      and (every pedal in @pedals.list() { @rows.has(loom.weave(Pedals.of([pedal]))) })
      and every row in @rows { loom.can_weave(@pedals, row) })

  loom.raisers.size == @width
    and loom.raisers.all(tied => @pedals.includes(tied) and all_allow(@notes, tied))
    and @stray_pedal(loom) is none
    and @unwoven_row(loom) is none
}

// The first pedal that, pressed alone, weaves none of the robe's rows.
pub fn Clues.stray_pedal(self, loom: Stringing) -> Pedal? {
  Pedal.all.first_where(it => @pedals.has(it) and not @rows.has(loom.weave(Pedals.of([it]))))
}

// The place of the first of the robe's rows that no pedals would weave.
pub fn Clues.unwoven_row(self, loom: Stringing) -> Size? {
  @rows.find_where(row => not loom.can_weave(@pedals, row))
}

pub fn Clues.possible_looms(self) -> List<Stringing> {
  require every row in @rows { row.size == @width }
  claim every loom: Stringing { result.has(loom) == @allow(loom) }
  claim result.all_distinct(loom => loom)

  // The notes' pedals go first, since a note can't rule anything out until they all have rows.
  order = @pedals.list().sorted_by(pedal => not @notes.any(note => note.pedals().has(pedal)))
  blank = Stringing { raisers: List.filled(@width, Pedals {}) }
  owed = without_repeats(@rows.filter(row => @takes_one_pedal(row)))
  proof own_rows_are_paid(self, order, owed)
  without_repeats(@completions(blank, order, owed))
}

// Whether the row raises a thread that none of the robe's rows within it does. Then it can't be put
// together from those, and so it's some pedal's own.
fn Clues.takes_one_pedal(self, row: Row) -> Bool {
  require row.size == @width and every other in @rows { other.size == @width }

  any thread in 0..@width {
    row[thread] and not @rows.any(other => other[thread] and other != row and is_within(other, row))
  }
}

fn is_within(inner: Row, outer: Row) -> Bool {
  require inner.size == outer.size

  every thread in 0..inner.size { outer[thread] or not inner[thread] }
}

// The possible looms that come of giving a row to each pedal that's `left`. The `owed` rows have to
// be among those, which spares nearly all of the 8^6 ways that there can be.
fn Clues.completions(self, begun: Stringing, left: [Pedal], owed: [Row]) -> List<Stringing> {
  require begun.raisers.size == @width and every row in @rows { row.size == @width }
  proved require owed.all_distinct(row => row) and every pedal in left { @pedals.has(pedal) }
  claim every loom in result { @allow(loom) }
  claim every loom: Stringing {
    if @is_sought(loom, begun, left, owed) { result.has(loom) }
  }

  unsettled = Pedals.of(left)
  settled_notes = @notes.filter(note => not note.pedals().overlaps(unsettled))
  proof settled_notes_hold(self, begun, left, settled_notes)
  if not begun.raisers.all(tied => all_allow(settled_notes, tied)) { return [] }
  pedal = left.first() else return if @allow(begun) { [begun] } else { [] }

  var found = List<Stringing>()
  for at, row in @rows {
    invariant every loom: Stringing {
      is_tried = @rows[..at].has(loom.weave(Pedals.of([pedal])))
      if is_tried and @is_sought(loom, begun, left, owed) { found.has(loom) }
    }

    still_owed = owed.filter(other => other != row)
    proof the_rest_pay_the_rest(left, row, owed, still_owed)
    if still_owed.size >= left.size { continue }
    found.append(@completions(begun.with_row(pedal, row), left[1..], still_owed))
  }

  found
}

fn without_repeats<T: Equal + Copy>(items: [T]) -> List<T> {
  claim every item: T { result.has(item) == items.has(item) }
  claim result.all_distinct(item => item)

  var kept = List<T>()
  for item in items {
    if not kept.has(item) { kept.push(item) }
  }

  kept
}

// The rest of this file proves that the search skips no possible loom.

spec fn Clues.is_sought(
  self,
  loom: Stringing,
  begun: Stringing,
  left: [Pedal],
  owed: [Row],
) -> Bool {
  @allow(loom) and grows_into(begun, left, loom) and pays(loom, left, owed)
}

// Whether two looms differ only in the pedals that are left.
spec fn grows_into(begun: Stringing, left: [Pedal], loom: Stringing) -> Bool {
  loom.raisers.size == begun.raisers.size and every thread, tied in loom.raisers {
    every pedal: Pedal {
      left.has(pedal) or tied.has(pedal) == begun.raisers[thread].has(pedal)
    }
  }
}

// Whether each of these rows is the own row of one of these pedals.
spec fn pays(loom: Stringing, pedals: [Pedal], owed: [Row]) -> Bool {
  every row in owed {
    any pedal in pedals { loom.weave(Pedals.of([pedal])) == row }
  }
}

proof fn settled_notes_hold(clues: Clues, begun: Stringing, left: [Pedal], settled: [Note]) {
  require every note in settled {
    clues.notes.has(note) and not note.pedals().overlaps(Pedals.of(left))
  }

  claim every loom: Stringing {
    if clues.allow(loom) and grows_into(begun, left, loom) {
      every tied in begun.raisers { all_allow(settled, tied) }
    }
  } by {
    prove every thread, tied in begun.raisers {
      every note in settled { note.allows(tied) }
    } by {
      other_pedals_are_ignored(note, tied, loom.raisers[thread])
    }
  }
}

proof fn other_pedals_are_ignored(note: Note, one: Pedals, other: Pedals) {
  require every pedal: Pedal {
    if note.pedals().has(pedal) { one.has(pedal) == other.has(pedal) }
  }

  claim note.allows(one) == note.allows(other)
}

// Once the first pedal has this row, there has to be a pedal left for each row that's still owed.
proof fn the_rest_pay_the_rest(left: [Pedal], row: Row, owed: [Row], still_owed: [Row]) {
  require left.size > 0 and still_owed.all_distinct(it => it)
  require every other in still_owed { owed.has(other) and other != row }
  claim every loom: Stringing {
    if pays(loom, left, owed) and loom.weave(Pedals.of([left[0]])) == row {
      pays(loom, left[1..], still_owed) and still_owed.size < left.size
    }
  } by {
    prove pays(loom, left[1..], still_owed)
    pigeonhole(still_owed, it => it, left[1..].map(pedal => loom.weave(Pedals.of([pedal]))))
  }
}

proof fn own_rows_are_paid(clues: Clues, order: [Pedal], owed: [Row]) {
  require every row in clues.rows { row.size == clues.width }
  require every pedal: Pedal { order.has(pedal) == clues.pedals.has(pedal) }
  require every row in owed { clues.rows.has(row) and clues.takes_one_pedal(row) }
  claim every loom: Stringing {
    if clues.allow(loom) { pays(loom, order, owed) }
  } by {
    prove every row in owed {
      any pedal in order { loom.weave(Pedals.of([pedal])) == row }
    } by {
      own_row_is_given(clues, loom, row)
    }
  }
}

proof fn own_row_is_given(clues: Clues, loom: Stringing, row: Row) {
  require clues.allow(loom) and every other in clues.rows { other.size == clues.width }
  require clues.rows.has(row) and clues.takes_one_pedal(row)
  claim any pedal: Pedal {
    clues.pedals.has(pedal) and loom.weave(Pedals.of([pedal])) == row
  }

  prove every pressed: Pedals {
    every pedal: Pedal {
      if clues.pedals.includes(pressed) and pressed.has(pedal) and loom.weave(pressed) == row {
        own = loom.weave(Pedals.of([pedal]))
        clues.rows.has(own)
          and is_within(own, row)
          and every thread, tied in loom.raisers { own[thread] == tied.has(pedal) }
      }
    }
  }
}
