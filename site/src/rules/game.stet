// The mending of one robe, from the first row that's tried to the last stitch. This file has the
// game's state and what's always true of it, and its parts have the moves.
import ./chart { Chart }
import ./fault { Fault, FaultKind, Terms }
import ./loom { Row }
import ./notes { Note, all_allow }
import ./pedals { Pedal, Pedals, can_press }
import ./plan { enough_for_fewer, is_enough, more_rows_are_enough, opens_plan, shortest_plan }
import ./puzzle { Puzzle }
import ./step { Change, Step }
import ./stringing { Stringing }

part game/sampler, game/marking, game/checking, game/faults, game/asking, game/strip

pub type Stage = studying | weaving | woven | sewn

// What came of the latest move, for the page to tell the player.
pub type News =
  | nothing
  | sampled(pressed: Pedals)
  | sampled_before(pressed: Pedals)
  | guild_asked
  | undone(change: Change)
  | chart_faulted(fault: Fault)
  | chart_returned(pedal: Pedal)
  | chart_accepted
  | row_matched(pressed: Pedals)
  | row_flawed(pressed: Pedals)

// `sampler` and `strip` hold the pedals that were pressed for each of their rows. The strip has
// yarn of its own, so only the sampler's rows count as spent. A step is a change to the chart, and
// `steps` has those that haven't been undone, oldest first.
pub type Game {
  pub readonly puzzle: Puzzle,
  pub readonly chart: Chart,
  pub readonly steps: List<Step> = [],
  pub readonly stage: Stage = :studying,
  pub readonly sampler: List<Pedals> = [],
  pub readonly strip: List<Pedals> = [],
  pub readonly news: News = :nothing,
  pub readonly was_chart_returned: Bool = false,
  pub readonly was_guild_asked: Bool = false,
  pub readonly was_row_flawed: Bool = false,
}
  claim @chart.width() == @puzzle.loom.width() and @chart.ties.size == @puzzle.loom.ties.size

  // The chart and the rows use only pedals that the loom has.
  claim every tied in @chart.ties { @puzzle.pedals.includes(tied) }
  claim every pressed in @sampler { can_press(@puzzle.pedals, pressed) }
  claim every pressed in @strip { can_press(@puzzle.pedals, pressed) }

  // Any earlier chart could be put back.
  claim every step in @steps {
    step.before.width() == @chart.width()
      and step.before.ties.size == @chart.ties.size
      and every tied in step.before.ties { @puzzle.pedals.includes(tied) }
  }

  // Each step changed the chart, in the way that it says.
  claim if @steps.last() is some(latest) { latest.leads_to(@chart) }
  claim every at in 1..@steps.size { @steps[at - 1].leads_to(@steps[at].before) }

  // Nobody pays twice for the same pedals.
  claim every later in 0..@sampler.size {
    every earlier in 0..later { @sampler[earlier] != @sampler[later] }
  }

  // Only a chart that fits gets the player to the strip.
  claim if @stage == :studying { @strip.is_empty() } else { @chart.fits(@puzzle.loom) }

  // Each row that's kept matches the robe, and the strip is done just when it has all of them.
  claim @strip.size <= @puzzle.pattern.size
  claim every at, pressed in @strip { @puzzle.loom.weave(pressed) == @puzzle.pattern[at] }
  claim (@strip.size == @puzzle.pattern.size) == (@stage == :woven or @stage == :sewn)

  // Only a guild robe can lose a seal by asking.
  claim if @was_guild_asked { @puzzle.is_guilds() }

  // What the player is told about their latest move is true.
  claim match @news {
    :nothing | :undone(_) => @stage == :studying
    :sampled(pressed) | :sampled_before(pressed) => @stage == :studying and @sampler.has(pressed)
    :guild_asked => @was_guild_asked and @can_ask_guild()
    :chart_faulted(fault) => @has_fault(fault)
    :chart_returned(pedal) => @sampler.last() == Pedals.of([pedal])
      and @chart.weave(Pedals.of([pedal])) != @puzzle.loom.weave(Pedals.of([pedal]))
    :chart_accepted => @stage == :weaving and @strip.is_empty()
    :row_matched(pressed) => @strip.last() == pressed
    :row_flawed(pressed) =>
      @stage == :weaving and @puzzle.loom.weave(pressed) != @puzzle.pattern[@strip.size]
  }

  // A row is only held against a chart that's finished.
  claim if @news is :chart_faulted(:against_row(_)) | :chart_returned(_) { @chart.is_complete() }

  // No move changes the puzzle.
  claim every method { identical(@puzzle, old @puzzle) }

  // No move takes back a row, a stage, or a slip that has lost a seal.
  claim every method {
    @sampler.starts_with(old @sampler)
      and @strip.starts_with(old @strip)
      and Int(@stage) >= Int(old @stage)
      and (@was_chart_returned or not old @was_chart_returned)
      and (@was_guild_asked or not old @was_guild_asked)
      and (@was_row_flawed or not old @was_row_flawed)
  }

  // Once the cloth is off, the chart stays as it was accepted, and nothing more is charged.
  claim every method {
    if old @stage != :studying { identical(@chart, old @chart) and @sampler == old @sampler }
  }

pub fn Game.new(take puzzle: Puzzle) -> Game {
  claim identical(result.puzzle, puzzle)
  claim result.stage == :studying and result.sampler.is_empty() and result.chart.is_blank()
  claim result.steps.is_empty()
  claim not result.was_chart_returned and not result.was_guild_asked and not result.was_row_flawed

  chart = Chart.blank(puzzle.loom.width(), puzzle.loom.ties.size)
  Game { puzzle, chart }
}

// The row that the hidden loom weaves with these pedals.
pub fn Game.row(self, pressed: Pedals) -> Row { @puzzle.loom.weave(pressed) }

// Whether the seal for insight is still there to earn.
pub fn Game.has_insight(self) -> Bool { not @was_chart_returned and not @was_guild_asked }
