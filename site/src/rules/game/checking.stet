// Checking the chart, and what that costs.
part of game

// Tries the chart against the loom. A fault that the player could have seen is pointed out for
// free. Any other costs a row, in which the loom shows where the chart is wrong.
pub fn Game.check_chart(edit self, terms: Terms = :current) {
  claim if old @stage == :studying { (@stage == :weaving) == old @chart.fits(old @puzzle.loom) }
  claim identical(@chart, old @chart) and @was_row_flawed == old @was_row_flawed
  claim @was_guild_asked == old @was_guild_asked and @steps == old @steps
  claim if old @stage != :studying { identical(self, old self) }

  // A wrong chart costs a row and the seal for insight, unless its fault could have been seen.
  spec is_charged =
    old (@stage == :studying and not @chart.fits(@puzzle.loom) and not @shows_free_fault(terms))
  claim @sampler.size == old @sampler.size + if is_charged { 1 } else { 0 }
  claim @was_chart_returned == (old @was_chart_returned or is_charged)

  // Nobody pays to learn what they've been told, which is that each pedal lifts several frames.
  claim if terms == :current and is_charged {
    every pedal in @puzzle.pedals.list() { @chart.ties.count(tied => tied.has(pedal)) >= 2 }
  }

  // The player is told which it was, and a chart that fits is never told of a fault. The one that's
  // pointed out is the first that could be seen, whatever the hidden loom.
  claim if old @stage == :studying {
    match @news {
      :chart_accepted => @stage == :weaving
      :chart_returned(_) => is_charged
      :chart_faulted(fault) => @stage == :studying
        and not is_charged
        and old @free_fault(terms) == fault
        and (old self).comes_first(fault)
      else => false
    }
  }

  // A row is only charged for if it proves the chart wrong.
  claim @sampler == old @sampler or any pressed: Pedals {
    @sampler == old @sampler + [pressed] and @chart.weave(pressed) != @row(pressed)
  }

  if @stage != :studying { return }
  if @chart.fits(@puzzle.loom) {
    @stage = :weaving
    @news = :chart_accepted
  } else if @free_fault(terms) is some(fault) {
    @news = :chart_faulted(fault)
  } else if @chart.first_slip(@puzzle.loom) is some(pedal) {
    @sampler.push(Pedals.of([pedal]))
    @was_chart_returned = true
    @news = :chart_returned(pedal)
  }
}
