// Checking the chart, and the faults that are pointed out for free.
part of game

// Tries the chart against the loom. A fault that the player could have seen is pointed out for
// free. Any other costs a row, in which the loom shows where the chart is wrong.
pub fn Game.check_chart(edit self, terms: Terms = :current) {
  claim if old @stage == :studying { (@stage == :weaving) == old @chart.fits(old @puzzle.loom) }
  claim identical(@chart, old @chart) and @was_row_flawed == old @was_row_flawed
  claim @was_guild_asked == old @was_guild_asked and @steps == old @steps
  claim if old @stage != :studying { identical(self, old self) }

  // A wrong chart costs a row and the seal for insight, unless its fault could have been seen.
  spec is_charged =
    old (@stage == :studying and not @chart.fits(@puzzle.loom) and not @shows_fault(terms))
  claim @sampler.size == old @sampler.size + if is_charged { 1 } else { 0 }
  claim @was_chart_returned == (old @was_chart_returned or is_charged)

  // Nobody pays to learn what they've been told, which is that each pedal lifts several frames.
  claim if terms == :current and is_charged {
    every pedal in @puzzle.pedals.list() { @chart.ties.count(tied => tied.has(pedal)) >= 2 }
  }

  // The player is told which it was, and a chart that fits is never told of a fault. A pedal with
  // too few marks, a stray pedal and a row of the robe are each named only if there's no fault to
  // see of an earlier kind, and none of the same kind before it.
  claim if old @stage == :studying {
    match @news {
      :chart_accepted => @stage == :weaving
      :chart_returned(_) => is_charged
      :chart_unfinished | :chart_against_row(_) | :chart_against_note(_, _) =>
        @stage == :studying and not is_charged
      :chart_short_of_marks(pedal, _) => @stage == :studying
        and not is_charged
        and not @shows_fault(:first_version)
        and every earlier in @puzzle.pedals.list() {
          Int(earlier) >= Int(pedal) or @chart.marks(earlier) >= 2
        }
      :chart_with_stray_pedal(pedal) => @stage == :studying
        and not is_charged
        and @has_only_guild_faults()
        and every earlier: Pedal { Int(earlier) >= Int(pedal) or not @is_stray(earlier) }
      :chart_against_robe(at) => @stage == :studying
        and not is_charged
        and @has_only_guild_faults()
        and (every pedal: Pedal { not @is_stray(pedal) })
        and every earlier in 0..at { @is_ticked(earlier) }
      else => false
    }
  }

  // What's pointed out for free is what could be seen, whatever the hidden loom.
  claim if old @stage == :studying and @stage == :studying and not is_charged {
    old @visible_fault(terms) == @news
  }

  // A row is only charged for if it proves the chart wrong.
  claim @sampler == old @sampler or any pressed: Pedals {
    @sampler == old @sampler + [pressed] and @chart.weave(pressed) != @row(pressed)
  }

  if @stage != :studying { return }
  if @chart.fits(@puzzle.loom) {
    @stage = :weaving
    @news = :chart_accepted
  } else if @visible_fault(terms) is some(fault) {
    @news = fault
  } else if @chart.first_slip(@puzzle.loom) is some(pedal) {
    @sampler.push(Pedals.of([pedal]))
    @was_chart_returned = true
    @news = :chart_returned(pedal)
  }
}

// Whether the player could tell that the chart is wrong without weaving any more: a thread has no
// frame, a row that they've woven would come out otherwise, a thread's pedals go against a note, or
// a pedal has fewer than two marks. On a guild robe, a stray pedal or a row of the robe with no
// tick shows it too.
pub spec fn Game.shows_fault(self, terms: Terms) -> Bool {
  @chart.threading.has(none)
    or (any pressed in @sampler { @chart.weave(pressed) != @puzzle.loom.weave(pressed) })
    or (any thread in 0..@chart.width() {
      any note in @puzzle.notes { not note.allows(@chart.raisers(thread)) }
    })
    or (terms == :current and any pedal in @puzzle.pedals.list() { @chart.marks(pedal) < 2 })
    or (terms == :current and @puzzle.is_guilds() and @goes_against_robe())
}

spec fn Game.goes_against_robe(self) -> Bool {
  (any pedal: Pedal { @is_stray(pedal) })
    or any at in 0..@puzzle.pattern.size { not @is_ticked(at) }
}

spec fn Game.has_only_guild_faults(self) -> Bool {
  @puzzle.is_guilds()
    and not @shows_fault(:first_version)
    and every pedal in @puzzle.pedals.list() { @chart.marks(pedal) >= 2 }
}

// Whether, in the chart, this pedal alone weaves none of the robe's rows.
spec fn Game.is_stray(self, pedal: Pedal) -> Bool {
  @puzzle.pedals.has(pedal) and not @puzzle.pattern.has(@chart.weave(Pedals.of([pedal])))
}

// Whether some pedals would weave this row of the robe on the chart.
pub fn Game.is_ticked(self, at: Size) -> Bool {
  require at < @puzzle.pattern.size
  claim result == any pressed: Pedals {
    can_press(@puzzle.pedals, pressed) and @chart.weave(pressed) == @puzzle.pattern[at]
  }

  @chart.stringing().can_weave(@puzzle.pedals, @puzzle.pattern[at])
}

pub fn Game.visible_fault(self, terms: Terms) -> News? {
  claim (result is not none) == @shows_fault(terms)
  claim if result is some(:chart_with_stray_pedal(_) | :chart_against_robe(_)) {
    @has_only_guild_faults()
  }

  claim if result is some(:chart_with_stray_pedal(pedal)) {
    every earlier: Pedal { Int(earlier) >= Int(pedal) or not @is_stray(earlier) }
  }

  claim if result is some(:chart_against_robe(at)) {
    (every pedal: Pedal { not @is_stray(pedal) }) and every earlier in 0..at { @is_ticked(earlier) }
  }

  if not @chart.is_complete() { return :chart_unfinished }
  if @sampler.first_where(pressed => @chart.weave(pressed) != @row(pressed)) is some(pressed) {
    return :chart_against_row(pressed)
  }

  if @broken_note() is some((note, frame)) { return :chart_against_note(note, frame) }
  if terms == :first_version { return none }
  if Pedal.all.first_where(it => @puzzle.pedals.has(it) and @chart.marks(it) < 2) is some(pedal) {
    return :chart_short_of_marks(pedal, @chart.marks(pedal))
  }

  evidence = try @puzzle.evidence
  charted = @chart.stringing()
  if evidence.clues.stray_pedal(charted) is some(pedal) { return :chart_with_stray_pedal(pedal) }
  :chart_against_robe(try evidence.clues.unwoven_row(charted))
}

// The first note that the chart goes against, and where. A frame with no threads doesn't count.
pub fn Game.broken_note(self) -> (Note, Size)? {
  claim if result is some((note, frame)) {
    @puzzle.notes.has(note) and @chart.threading.has(frame) and not note.allows(@chart.ties[frame])
  } else {
    every entry in @chart.threading {
      if entry is some(frame) { all_allow(@puzzle.notes, @chart.ties[frame]) }
    }
  }

  for frame, tied in @chart.ties {
    if not @chart.threading.has(frame) { continue }
    if @puzzle.notes.first_where(note => not note.allows(tied)) is some(note) {
      return (note, frame)
    }
  }

  none
}
