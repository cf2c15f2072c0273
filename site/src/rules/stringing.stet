// A loom with its frames left out, which is all of it that shows in the cloth.
import ./loom { Row }
import ./pedals { Pedal, Pedals, can_press }

// `raisers` has the pedals that raise each thread.
pub data Stringing { raisers: List<Pedals> }

pub fn Stringing.weave(self, pressed: Pedals) -> Row {
  claim result.size == @raisers.size
  claim every thread, tied in @raisers { result[thread] == tied.overlaps(pressed) }

  @raisers.map(tied => tied.overlaps(pressed))
}

// Compares two looms' rows without making either, since planning does so many thousands of times.
pub fn Stringing.weaves_like(self, other: Stringing, pressed: Pedals) -> Bool {
  claim result == (@weave(pressed) == other.weave(pressed))

  @raisers.size == other.raisers.size and every thread, tied in @raisers {
    tied.overlaps(pressed) == other.raisers[thread].overlaps(pressed)
  }
}

// Whether some of these pedals would weave the row.
pub fn Stringing.can_weave(self, pedals: Pedals, row: Row) -> Bool {
  claim result == any pressed: Pedals { can_press(pedals, pressed) and @weave(pressed) == row }

  if row.size != @raisers.size { return false }

  // If any will, then all of those that raise no wrong thread will.
  harmless = Pedals.of(Pedal.all.filter(pedal => pedals.has(pedal) and @keeps_within(pedal, row)))
  prove every pedal: Pedal {
    harmless.has(pedal) == (pedals.has(pedal) and @keeps_within(pedal, row))
  }

  prove every pressed: Pedals {
    if can_press(pedals, pressed) and @weave(pressed) == row { harmless.includes(pressed) }
  }

  prove every thread, tied in @raisers { row[thread] or not tied.overlaps(harmless) }
  prove every pressed: Pedals {
    if can_press(pedals, pressed) and @weave(pressed) == row { @weave(harmless) == row }
  }

  can_press(pedals, harmless) and @weave(harmless) == row
}

// Whether the pedal raises only threads that are up in the row.
fn Stringing.keeps_within(self, pedal: Pedal, row: Row) -> Bool {
  require row.size == @raisers.size

  every thread, tied in @raisers { row[thread] or not tied.has(pedal) }
}

// The same loom, except that this pedal alone weaves this row.
pub fn Stringing.with_row(self, pedal: Pedal, row: Row) -> Stringing {
  require row.size == @raisers.size
  claim result.raisers.size == @raisers.size
  claim every thread, tied in result.raisers {
    every other: Pedal {
      tied.has(other) == if other == pedal { row[thread] } else { @raisers[thread].has(other) }
    }
  }

  Stringing {
    raisers: List.filled_by(row.size, thread => {
      var tied = @raisers[thread]
      if tied.has(pedal) != row[thread] { tied.toggle(pedal) }
      tied
    }),
  }
}
