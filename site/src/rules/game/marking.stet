// Marking the chart, a step at a time, and taking steps back.
part of game

pub fn Game.set_frame(edit self, thread: Size, frame: Size?) {
  spec is_on_chart = thread < old @chart.width()
    and if frame is some(chosen) { chosen < old @chart.ties.size }
  claim if old @stage == :studying and is_on_chart {
    @chart.threading[thread] == frame
  } else {
    identical(self, old self)
  }

  claim every other in 0..@chart.width() {
    other == thread or @chart.threading[other] == (old @chart).threading[other]
  }

  claim @chart.ties == old @chart.ties
  claim is_step(old self, self, :thread(thread))

  if @stage != :studying or thread >= @chart.width() { return }
  if frame is some(chosen) and chosen >= @chart.ties.size { return }
  var marked = @chart
  marked.set_frame(thread, frame)
  @step_to(marked, :thread(thread))
}

pub fn Game.toggle_tie(edit self, frame: Size, pedal: Pedal) {
  spec is_allowed = old (@stage == :studying and @puzzle.pedals.has(pedal))
  claim every at, tied in @chart.ties {
    every other: Pedal {
      is_toggled = is_allowed and at == frame and other == pedal
      tied.has(other) == ((old @chart).ties[at].has(other) != is_toggled)
    }
  }

  claim @chart.threading == old @chart.threading
  claim is_step(old self, self, :tie(frame, pedal))

  if @stage != :studying or frame >= @chart.ties.size or not @puzzle.pedals.has(pedal) { return }
  var marked = @chart
  marked.toggle_tie(frame, pedal)
  @step_to(marked, :tie(frame, pedal))
}

pub fn Game.can_clear_chart(self) -> Bool { @stage == :studying and not @chart.is_blank() }

pub fn Game.clear_chart(edit self) {
  claim if @stage == :studying { @chart.is_blank() }
  claim is_step(old self, self, :rub_out)

  // Rubbing out is on offer just when it would change the chart.
  claim old @can_clear_chart() == (@chart != old @chart)

  if @stage != :studying { return }
  @step_to(Chart.blank(@chart.width(), @chart.ties.size), :rub_out)
}

// A chart that's the same makes no step, since undoing it would seem to do nothing.
fn Game.step_to(edit self, take chart: Chart, change: Change) {
  proved require @stage == :studying
  proved require chart.width() == @chart.width() and chart.ties.size == @chart.ties.size
  proved require every tied in chart.ties { @puzzle.pedals.includes(tied) }
  proved require chart == @chart or Step { before: @chart, change }.leads_to(chart)

  if chart != @chart {
    @steps.push(Step { before: replace(edit @chart, chart), change })
  }

  @news = :nothing
}

// Whether a move cost nothing, and kept the chart for undoing just if it changed it.
spec fn is_step(before: Game, after: Game, change: Change) -> Bool {
  (chart, steps, news) = (after.chart, after.steps, after.news)
  identical(after, Game { ..before, chart, steps, news })
    and steps
      == if chart == before.chart {
        before.steps
      } else {
        before.steps + [Step { before: before.chart, change }]
      }
}

pub fn Game.can_undo(self) -> Bool { @stage == :studying and not @steps.is_empty() }

// Takes back the latest step. The rows that have been woven since then stay, and stay paid for.
pub fn Game.undo(edit self) {
  claim if old (@stage == :studying and @steps.size > 0) {
    @news is :undone(change)
      and @steps + [Step { before: @chart, change }] == old @steps
      and identical(self, Game { ..old self, chart: @chart, steps: @steps, news: @news })
  } else {
    identical(self, old self)
  }

  // What the player is told was undone is all that has changed.
  claim if old @can_undo() and @news is :undone(change) {
    Step { before: @chart, change }.leads_to(old @chart)
  }

  // Undoing is never on offer only to do nothing, and never off when it could do something.
  claim old @can_undo() == (@chart != old @chart)

  if @stage != :studying { return }
  Step { before, change } = @steps.pop() else return
  @chart = before
  @news = :undone(change)
}
