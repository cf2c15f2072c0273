// Finding the fault that a check points out for free.
part of game

pub fn Game.free_fault(self, terms: Terms) -> Fault? {
  claim (result is not none) == @shows_free_fault(terms)
  claim if result is some(fault) { @has_fault(fault) and @comes_first(fault) }

  if not @chart.is_complete() { return :unfinished }
  if @sampler.first_where(pressed => @chart.weave(pressed) != @row(pressed)) is some(pressed) {
    return :against_row(pressed)
  }

  if @broken_note() is some((note, frame)) { return :against_note(note, frame) }
  if terms == :first_version { return none }
  if Pedal.all.first_where(it => @puzzle.pedals.has(it) and @chart.marks(it) < 2) is some(pedal) {
    return :short_of_marks(pedal, @chart.marks(pedal))
  }

  evidence = try @puzzle.evidence
  charted = @chart.stringing()
  if evidence.clues.stray_pedal(charted) is some(pedal) { return :stray_pedal(pedal) }
  :against_robe(try evidence.clues.unwoven_row(charted))
}

// The first note that the chart goes against, and where. A frame with no threads doesn't count.
pub fn Game.broken_note(self) -> (Note, Size)? {
  claim if result is some((note, frame)) {
    @puzzle.notes.has(note) and @chart.threading.has(frame) and not note.allows(@chart.ties[frame])
  } else {
    every entry in @chart.threading {
      if entry is some(frame) { all_allow(@puzzle.notes, @chart.ties[frame]) }
    }
  }

  for frame, tied in @chart.ties {
    if not @chart.threading.has(frame) { continue }
    if @puzzle.notes.first_where(note => not note.allows(tied)) is some(note) {
      return (note, frame)
    }
  }

  none
}

// Whether some pedals would weave this row of the robe on the chart.
pub fn Game.is_ticked(self, at: Size) -> Bool {
  require at < @puzzle.pattern.size
  claim result == any pressed: Pedals {
    can_press(@puzzle.pedals, pressed) and @chart.weave(pressed) == @puzzle.pattern[at]
  }

  @chart.stringing().can_weave(@puzzle.pedals, @puzzle.pattern[at])
}

// The rest of this file says what the faults are, for the claims.

pub spec fn Game.shows_free_fault(self, terms: Terms) -> Bool {
  any kind: FaultKind { terms.is_free(kind) and @shows(kind) }
}

// Whether the player could tell, without weaving any more, that the chart is wrong in this way.
pub spec fn Game.shows(self, kind: FaultKind) -> Bool {
  match kind {
    :unfinished => @chart.threading.has(none)
    :against_row => any pressed in @sampler { @chart.weave(pressed) != @puzzle.loom.weave(pressed) }
    :against_note => any thread in 0..@chart.width() {
      any note in @puzzle.notes { not note.allows(@chart.raisers(thread)) }
    }
    :short_of_marks => any pedal in @puzzle.pedals.list() { @chart.marks(pedal) < 2 }
    :stray_pedal => @puzzle.is_guilds() and any pedal: Pedal { @is_stray(pedal) }
    :against_robe => @puzzle.is_guilds()
      and any at in 0..@puzzle.pattern.size { not @is_ticked(at) }
  }
}

// Whether the fault is really there, at the row, frame or pedal that it names.
spec fn Game.has_fault(self, fault: Fault) -> Bool {
  match fault {
    :unfinished => @chart.threading.has(none)
    :against_row(pressed) =>
      @sampler.has(pressed) and @chart.weave(pressed) != @puzzle.loom.weave(pressed)
    :against_note(note, frame) => @puzzle.notes.has(note)
      and @chart.threading.has(frame)
      and not note.allows(@chart.ties[frame])
    :short_of_marks(pedal, marks) => @puzzle.pedals.has(pedal)
      and marks == @chart.ties.count(tied => tied.has(pedal))
      and marks < 2
    :stray_pedal(pedal) => @puzzle.is_guilds() and @is_stray(pedal)
    :against_robe(at) => @puzzle.is_guilds() and at < @puzzle.pattern.size and not @is_ticked(at)
  }
}

// Whether the chart shows no fault of an earlier kind, and no earlier pedal or row of the robe has
// this one.
spec fn Game.comes_first(self, fault: Fault) -> Bool {
  (every earlier: FaultKind { Int(earlier) >= Int(fault.kind()) or not @shows(earlier) })
    and match fault {
      :unfinished | :against_row(_) | :against_note(_, _) => true
      :short_of_marks(pedal, _) => every earlier in @puzzle.pedals.list() {
        Int(earlier) >= Int(pedal) or @chart.marks(earlier) >= 2
      }
      :stray_pedal(pedal) => every earlier: Pedal {
        Int(earlier) >= Int(pedal) or not @is_stray(earlier)
      }
      :against_robe(at) => every earlier in 0..at { @is_ticked(earlier) }
    }
}

// Whether, in the chart, this pedal alone weaves none of the robe's rows.
spec fn Game.is_stray(self, pedal: Pedal) -> Bool {
  @puzzle.pedals.has(pedal) and not @puzzle.pattern.has(@chart.weave(Pedals.of([pedal])))
}
