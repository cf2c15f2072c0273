// The mending of one robe, from the first row that's tried to the last stitch.
import ./chart { Chart }
import ./loom { Row }
import ./notes { Note, all_allow }
import ./pedals { Pedal, Pedals }
import ./plan { enough_for_fewer, is_enough, more_rows_are_enough, opens_plan, shortest_plan }
import ./puzzle { Puzzle, can_press, yarn_is_enough }
import ./step { Change, Step }
import ./stringing { Stringing }

pub type Stage = studying | weaving | woven | sewn

// What a check charges for. On the first version's terms, a pedal with too few marks wasn't a fault
// that could be seen. A saved check keeps the terms that it was made on.
pub type Terms = first_version | current

// What came of the latest move, for the page to tell the player.
pub type News =
  | nothing
  | sampled(pressed: Pedals)
  | sampled_before(pressed: Pedals)
  | guild_asked
  | undone(change: Change)
  | chart_unfinished
  | chart_against_row(pressed: Pedals)
  | chart_against_note(note: Note, frame: Size)
  | chart_short_of_marks(pedal: Pedal, marks: Size)
  | chart_with_stray_pedal(pedal: Pedal)
  | chart_against_robe(row: Size)
  | chart_returned(pedal: Pedal)
  | chart_accepted
  | row_matched(pressed: Pedals)
  | row_flawed(pressed: Pedals)

// `sampler` and `strip` hold the pedals that were pressed for each of their rows. The strip has
// yarn of its own, so only the sampler's rows count as spent. A step is a change to the chart, and
// `steps` has those that haven't been undone, oldest first.
pub type Game {
  pub readonly puzzle: Puzzle,
  pub readonly chart: Chart,
  pub readonly steps: List<Step> = [],
  pub readonly stage: Stage = :studying,
  pub readonly sampler: List<Pedals> = [],
  pub readonly strip: List<Pedals> = [],
  pub readonly news: News = :nothing,
  pub readonly was_chart_returned: Bool = false,
  pub readonly was_guild_asked: Bool = false,
  pub readonly was_row_flawed: Bool = false,
}
  claim @chart.width() == @puzzle.loom.width() and @chart.ties.size == @puzzle.loom.ties.size

  // The chart and the rows use only pedals that the loom has.
  claim every tied in @chart.ties { @puzzle.pedals.includes(tied) }
  claim every pressed in @sampler { can_press(@puzzle.pedals, pressed) }
  claim every pressed in @strip { can_press(@puzzle.pedals, pressed) }

  // Any earlier chart could be put back.
  claim every step in @steps {
    step.before.width() == @chart.width()
      and step.before.ties.size == @chart.ties.size
      and every tied in step.before.ties { @puzzle.pedals.includes(tied) }
  }

  // Each step changed the chart, in the way that it says.
  claim if @steps.last() is some(latest) { latest.leads_to(@chart) }
  claim every at in 1..@steps.size { @steps[at - 1].leads_to(@steps[at].before) }

  // Nobody pays twice for the same pedals.
  claim every later in 0..@sampler.size {
    every earlier in 0..later { @sampler[earlier] != @sampler[later] }
  }

  // Only a chart that fits gets the player to the strip.
  claim if @stage == :studying { @strip.is_empty() } else { @chart.fits(@puzzle.loom) }

  // Each row that's kept matches the robe, and the strip is done just when it has all of them.
  claim @strip.size <= @puzzle.pattern.size
  claim every at, pressed in @strip { @puzzle.loom.weave(pressed) == @puzzle.pattern[at] }
  claim (@strip.size == @puzzle.pattern.size) == (@stage == :woven or @stage == :sewn)

  // Only a guild robe can lose a seal by asking.
  claim if @was_guild_asked { @puzzle.is_guilds() }

  // What the player is told about their latest move is true.
  claim match @news {
    :nothing | :undone(_) => @stage == :studying
    :sampled(pressed) | :sampled_before(pressed) => @stage == :studying and @sampler.has(pressed)
    :guild_asked => @was_guild_asked and @can_ask_guild()
    :chart_unfinished => @chart.threading.has(none)
    :chart_against_row(pressed) =>
      @sampler.has(pressed) and @chart.weave(pressed) != @puzzle.loom.weave(pressed)
    :chart_against_note(note, frame) => @puzzle.notes.has(note)
      and @chart.threading.has(frame)
      and not note.allows(@chart.ties[frame])
    :chart_short_of_marks(pedal, marks) => @puzzle.pedals.has(pedal)
      and marks == @chart.ties.count(tied => tied.has(pedal))
      and marks < 2
    :chart_with_stray_pedal(pedal) => @is_stray(pedal)
    :chart_against_robe(at) => at < @puzzle.pattern.size and not @is_ticked(at)
    :chart_returned(pedal) => @sampler.last() == Pedals.of([pedal])
      and @chart.weave(Pedals.of([pedal])) != @puzzle.loom.weave(Pedals.of([pedal]))
    :chart_accepted => @stage == :weaving and @strip.is_empty()
    :row_matched(pressed) => @strip.last() == pressed
    :row_flawed(pressed) =>
      @stage == :weaving and @puzzle.loom.weave(pressed) != @puzzle.pattern[@strip.size]
  }

  // A row is only held against a chart that's finished.
  claim if @news is :chart_against_row(_) | :chart_returned(_) { @chart.is_complete() }

  // No move changes the puzzle.
  claim every method { identical(@puzzle, old @puzzle) }

  // No move takes back a row, a stage, or a slip that has lost a seal.
  claim every method {
    @sampler.starts_with(old @sampler)
      and @strip.starts_with(old @strip)
      and Int(@stage) >= Int(old @stage)
      and (@was_chart_returned or not old @was_chart_returned)
      and (@was_guild_asked or not old @was_guild_asked)
      and (@was_row_flawed or not old @was_row_flawed)
  }

  // Once the cloth is off, the chart stays as it was accepted, and nothing more is charged.
  claim every method {
    if old @stage != :studying { identical(@chart, old @chart) and @sampler == old @sampler }
  }

pub fn Game.new(take puzzle: Puzzle) -> Game {
  claim identical(result.puzzle, puzzle)
  claim result.stage == :studying and result.sampler.is_empty() and result.chart.is_blank()
  claim result.steps.is_empty()
  claim not result.was_chart_returned and not result.was_guild_asked and not result.was_row_flawed

  chart = Chart.blank(puzzle.loom.width(), puzzle.loom.ties.size)
  Game { puzzle, chart }
}

// The row that the hidden loom weaves with these pedals.
pub fn Game.row(self, pressed: Pedals) -> Row { @puzzle.loom.weave(pressed) }

// The new strip, as the loom weaves it from the pedals that the player pressed.
pub fn Game.strip_rows(self) -> List<Row> {
  // What's sewn into the robe matches its neighbors.
  claim if @stage == :sewn { result == @puzzle.pattern }

  @strip.map(pressed => @row(pressed))
}

pub fn Game.yarn_left(self) -> Int {
  // Each row of the sampler is paid for once, and nothing is borrowed while there's yarn left.
  claim @sampler.size + result == @puzzle.yarn() + @yarn_borrowed()
  claim min(result, @yarn_borrowed()) == 0

  max(@puzzle.yarn() - @sampler.size, 0)
}

// An empty bobbin doesn't stop the player, who borrows more.
pub fn Game.yarn_borrowed(self) -> Int { max(@sampler.size - @puzzle.yarn(), 0) }

pub fn Game.weave_sample(edit self, pressed: Pedals) {
  spec is_tried = old @stage == :studying and can_press(old @puzzle.pedals, pressed)
  spec is_paid_for = is_tried and not old @sampler.has(pressed)
  claim @sampler == if is_paid_for { old @sampler + [pressed] } else { old @sampler }
  claim if is_tried {
    @news == if is_paid_for { News.sampled(pressed) } else { :sampled_before(pressed) }
  }

  claim identical(self, Game { ..old self, sampler: @sampler, news: @news })

  if @stage != :studying or not can_press(@puzzle.pedals, pressed) { return }
  if @sampler.has(pressed) {
    @news = :sampled_before(pressed)
    return
  }

  @sampler.push(pressed)
  @news = :sampled(pressed)
}

// The looms that are still possible. Only a guild robe has any.
pub fn Game.possible_looms(self) -> List<Stringing> {
  claim result.all_distinct(loom => loom)
  claim every loom: Stringing {
    result.has(loom)
      == (@puzzle.evidence is some(evidence)
        and evidence.clues.allow(loom)
        and every pressed in @sampler { loom.weave(pressed) == @row(pressed) })
  }

  evidence = @puzzle.evidence else return []
  hidden = @puzzle.loom.stringing()
  evidence.looms.filter(loom => @sampler.all(pressed => loom.weaves_like(hidden, pressed)))
}

// Whether the seal for insight is still there to earn.
pub fn Game.has_insight(self) -> Bool { not @was_chart_returned and not @was_guild_asked }

pub fn Game.can_ask_guild(self) -> Bool { @stage == :studying and @possible_looms().size > 1 }

// The news leaves out the answer, so that replaying a save doesn't plan again for each question.
pub fn Game.ask_guild(edit self) {
  claim if old @can_ask_guild() {
    identical(self, Game { ..old self, was_guild_asked: true, news: :guild_asked })
  } else {
    identical(self, old self)
  }

  if not @can_ask_guild() { return }
  @was_guild_asked = true
  @news = :guild_asked
}

// The first row of a shortest plan from here, however much yarn is left.
pub fn Game.guild_answer(self) -> Pedals {
  proved require @can_ask_guild()
  claim never panics except ["deep recursion"]
  claim every rows: Int {
    if is_enough(rows, @possible_looms(), @puzzle.pedals) {
      opens_plan(result, rows, @possible_looms(), @puzzle.pedals)
    }
  }

  looms = @possible_looms()
  evidence = @puzzle.evidence else panic("only a guild robe has possible looms")
  proof enough_for_fewer(evidence.yarn, looms, evidence.looms, @puzzle.pedals)
  plan = shortest_plan(looms, @puzzle.pedals, evidence.yarn)
    else panic("the yarn was enough for all of the looms")
  opening = plan.opening else panic("several looms take a row")
  prove every rows: Int {
    if is_enough(rows, looms, @puzzle.pedals) { opens_plan(opening, rows, looms, @puzzle.pedals) }
  } by {
    if rows >= plan.rows { more_rows_are_enough(plan.rows, rows, looms, @puzzle.pedals) }
  }

  opening
}

pub fn Game.set_frame(edit self, thread: Size, frame: Size?) {
  spec is_on_chart = thread < old @chart.width()
    and if frame is some(chosen) { chosen < old @chart.ties.size }
  claim if old @stage == :studying and is_on_chart {
    @chart.threading[thread] == frame
  } else {
    identical(self, old self)
  }

  claim every other in 0..@chart.width() {
    other == thread or @chart.threading[other] == (old @chart).threading[other]
  }

  claim @chart.ties == old @chart.ties
  claim is_step(old self, self, :thread(thread))

  if @stage != :studying or thread >= @chart.width() { return }
  if frame is some(chosen) and chosen >= @chart.ties.size { return }
  var marked = @chart
  marked.set_frame(thread, frame)
  @step_to(marked, :thread(thread))
}

pub fn Game.toggle_tie(edit self, frame: Size, pedal: Pedal) {
  spec is_allowed = old (@stage == :studying and @puzzle.pedals.has(pedal))
  claim every at, tied in @chart.ties {
    every other: Pedal {
      is_toggled = is_allowed and at == frame and other == pedal
      tied.has(other) == ((old @chart).ties[at].has(other) != is_toggled)
    }
  }

  claim @chart.threading == old @chart.threading
  claim is_step(old self, self, :tie(frame, pedal))

  if @stage != :studying or frame >= @chart.ties.size or not @puzzle.pedals.has(pedal) { return }
  var marked = @chart
  marked.toggle_tie(frame, pedal)
  @step_to(marked, :tie(frame, pedal))
}

pub fn Game.can_clear_chart(self) -> Bool { @stage == :studying and not @chart.is_blank() }

pub fn Game.clear_chart(edit self) {
  claim if @stage == :studying { @chart.is_blank() }
  claim is_step(old self, self, :rub_out)

  // Rubbing out is on offer just when it would change the chart.
  claim old @can_clear_chart() == (@chart != old @chart)

  if @stage != :studying { return }
  @step_to(Chart.blank(@chart.width(), @chart.ties.size), :rub_out)
}

// A chart that's the same makes no step, since undoing it would seem to do nothing.
fn Game.step_to(edit self, take chart: Chart, change: Change) {
  proved require @stage == :studying
  proved require chart.width() == @chart.width() and chart.ties.size == @chart.ties.size
  proved require every tied in chart.ties { @puzzle.pedals.includes(tied) }
  proved require chart == @chart or Step { before: @chart, change }.leads_to(chart)

  if chart != @chart {
    @steps.push(Step { before: replace(edit @chart, chart), change })
  }

  @news = :nothing
}

// Whether a move cost nothing, and kept the chart for undoing just if it changed it.
spec fn is_step(before: Game, after: Game, change: Change) -> Bool {
  (chart, steps, news) = (after.chart, after.steps, after.news)
  identical(after, Game { ..before, chart, steps, news })
    and steps
      == if chart == before.chart {
        before.steps
      } else {
        before.steps + [Step { before: before.chart, change }]
      }
}

pub fn Game.can_undo(self) -> Bool { @stage == :studying and not @steps.is_empty() }

// Takes back the latest step. The rows that have been woven since then stay, and stay paid for.
pub fn Game.undo(edit self) {
  claim if old (@stage == :studying and @steps.size > 0) {
    @news is :undone(change)
      and @steps + [Step { before: @chart, change }] == old @steps
      and identical(self, Game { ..old self, chart: @chart, steps: @steps, news: @news })
  } else {
    identical(self, old self)
  }

  // What the player is told was undone is all that has changed.
  claim if old @can_undo() and @news is :undone(change) {
    Step { before: @chart, change }.leads_to(old @chart)
  }

  // Undoing is never on offer only to do nothing, and never off when it could do something.
  claim old @can_undo() == (@chart != old @chart)

  if @stage != :studying { return }
  Step { before, change } = @steps.pop() else return
  @chart = before
  @news = :undone(change)
}

// Tries the chart against the loom. A fault that the player could have seen is pointed out for
// free. Any other costs a row, in which the loom shows where the chart is wrong.
pub fn Game.check_chart(edit self, terms: Terms = :current) {
  claim if old @stage == :studying { (@stage == :weaving) == old @chart.fits(old @puzzle.loom) }
  claim identical(@chart, old @chart) and @was_row_flawed == old @was_row_flawed
  claim @was_guild_asked == old @was_guild_asked and @steps == old @steps
  claim if old @stage != :studying { identical(self, old self) }

  // A wrong chart costs a row and the seal for insight, unless its fault could have been seen.
  spec is_charged =
    old (@stage == :studying and not @chart.fits(@puzzle.loom) and not @shows_fault(terms))
  claim @sampler.size == old @sampler.size + if is_charged { 1 } else { 0 }
  claim @was_chart_returned == (old @was_chart_returned or is_charged)

  // Nobody pays to learn what they've been told, which is that each pedal lifts several frames.
  claim if terms == :current and is_charged {
    every pedal in @puzzle.pedals.list() { @chart.ties.count(tied => tied.has(pedal)) >= 2 }
  }

  // The player is told which it was, and a chart that fits is never told of a fault. A pedal with
  // too few marks, a stray pedal and a row of the robe are each named only if there's no fault to
  // see of an earlier kind, and none of the same kind before it.
  claim if old @stage == :studying {
    match @news {
      :chart_accepted => @stage == :weaving
      :chart_returned(_) => is_charged
      :chart_unfinished | :chart_against_row(_) | :chart_against_note(_, _) =>
        @stage == :studying and not is_charged
      :chart_short_of_marks(pedal, _) => @stage == :studying
        and not is_charged
        and not @shows_fault(:first_version)
        and every earlier in @puzzle.pedals.list() {
          Int(earlier) >= Int(pedal) or @chart.marks(earlier) >= 2
        }
      :chart_with_stray_pedal(pedal) => @stage == :studying
        and not is_charged
        and @has_only_guild_faults()
        and every earlier: Pedal { Int(earlier) >= Int(pedal) or not @is_stray(earlier) }
      :chart_against_robe(at) => @stage == :studying
        and not is_charged
        and @has_only_guild_faults()
        and (every pedal: Pedal { not @is_stray(pedal) })
        and every earlier in 0..at { @is_ticked(earlier) }
      else => false
    }
  }

  // What's pointed out for free is what could be seen, whatever the hidden loom.
  claim if old @stage == :studying and @stage == :studying and not is_charged {
    old @visible_fault(terms) == @news
  }

  // A row is only charged for if it proves the chart wrong.
  claim @sampler == old @sampler or any pressed: Pedals {
    @sampler == old @sampler + [pressed] and @chart.weave(pressed) != @row(pressed)
  }

  if @stage != :studying { return }
  if @chart.fits(@puzzle.loom) {
    @stage = :weaving
    @news = :chart_accepted
  } else if @visible_fault(terms) is some(fault) {
    @news = fault
  } else if @chart.first_slip(@puzzle.loom) is some(pedal) {
    @sampler.push(Pedals.of([pedal]))
    @was_chart_returned = true
    @news = :chart_returned(pedal)
  }
}

// Whether the player could tell that the chart is wrong without weaving any more: a thread has no
// frame, a row that they've woven would come out otherwise, a thread's pedals go against a note, or
// a pedal has fewer than two marks. On a guild robe, a stray pedal or a row of the robe with no
// tick shows it too.
pub spec fn Game.shows_fault(self, terms: Terms) -> Bool {
  @chart.threading.has(none)
    or (any pressed in @sampler { @chart.weave(pressed) != @puzzle.loom.weave(pressed) })
    or (any thread in 0..@chart.width() {
      any note in @puzzle.notes { not note.allows(@chart.raisers(thread)) }
    })
    or (terms == :current and any pedal in @puzzle.pedals.list() { @chart.marks(pedal) < 2 })
    or (terms == :current and @puzzle.is_guilds() and @goes_against_robe())
}

spec fn Game.goes_against_robe(self) -> Bool {
  (any pedal: Pedal { @is_stray(pedal) })
    or any at in 0..@puzzle.pattern.size { not @is_ticked(at) }
}

spec fn Game.has_only_guild_faults(self) -> Bool {
  @puzzle.is_guilds()
    and not @shows_fault(:first_version)
    and every pedal in @puzzle.pedals.list() { @chart.marks(pedal) >= 2 }
}

// Whether, in the chart, this pedal alone weaves none of the robe's rows.
spec fn Game.is_stray(self, pedal: Pedal) -> Bool {
  @puzzle.pedals.has(pedal) and not @puzzle.pattern.has(@chart.weave(Pedals.of([pedal])))
}

// Whether some pedals would weave this row of the robe on the chart.
pub fn Game.is_ticked(self, at: Size) -> Bool {
  require at < @puzzle.pattern.size
  claim result == any pressed: Pedals {
    can_press(@puzzle.pedals, pressed) and @chart.weave(pressed) == @puzzle.pattern[at]
  }

  @chart.stringing().can_weave(@puzzle.pedals, @puzzle.pattern[at])
}

pub fn Game.visible_fault(self, terms: Terms) -> News? {
  claim (result is not none) == @shows_fault(terms)
  claim if result is some(:chart_with_stray_pedal(_) | :chart_against_robe(_)) {
    @has_only_guild_faults()
  }

  claim if result is some(:chart_with_stray_pedal(pedal)) {
    every earlier: Pedal { Int(earlier) >= Int(pedal) or not @is_stray(earlier) }
  }

  claim if result is some(:chart_against_robe(at)) {
    (every pedal: Pedal { not @is_stray(pedal) }) and every earlier in 0..at { @is_ticked(earlier) }
  }

  if not @chart.is_complete() { return :chart_unfinished }
  if @sampler.first_where(pressed => @chart.weave(pressed) != @row(pressed)) is some(pressed) {
    return :chart_against_row(pressed)
  }

  if @broken_note() is some((note, frame)) { return :chart_against_note(note, frame) }
  if terms == :first_version { return none }
  if Pedal.all.first_where(it => @puzzle.pedals.has(it) and @chart.marks(it) < 2) is some(pedal) {
    return :chart_short_of_marks(pedal, @chart.marks(pedal))
  }

  evidence = try @puzzle.evidence
  charted = @chart.stringing()
  if evidence.clues.stray_pedal(charted) is some(pedal) { return :chart_with_stray_pedal(pedal) }
  :chart_against_robe(try evidence.clues.unwoven_row(charted))
}

// The first note that the chart goes against, and where. A frame with no threads doesn't count.
pub fn Game.broken_note(self) -> (Note, Size)? {
  claim if result is some((note, frame)) {
    @puzzle.notes.has(note) and @chart.threading.has(frame) and not note.allows(@chart.ties[frame])
  } else {
    every entry in @chart.threading {
      if entry is some(frame) { all_allow(@puzzle.notes, @chart.ties[frame]) }
    }
  }

  for frame, tied in @chart.ties {
    if not @chart.threading.has(frame) { continue }
    if @puzzle.notes.first_where(note => not note.allows(tied)) is some(note) {
      return (note, frame)
    }
  }

  none
}

// Any pedals will do, so long as the row comes out like the robe's. One that doesn't isn't kept.
pub fn Game.weave_strip(edit self, pressed: Pedals) {
  spec is_tried = old @stage == :weaving and can_press(old @puzzle.pedals, pressed)
  spec is_match = is_tried and old (@row(pressed) == @puzzle.pattern[@strip.size])
  claim @strip == if is_match { old @strip + [pressed] } else { old @strip }
  claim @sampler == old @sampler and @was_chart_returned == old @was_chart_returned
  claim @was_guild_asked == old @was_guild_asked and @steps == old @steps
  claim if not is_tried { identical(self, old self) }
  claim if is_tried {
    @news == if is_match { News.row_matched(pressed) } else { :row_flawed(pressed) }
  }

  // Only a row that doesn't match loses the seal for care, and only the player sews the strip in.
  claim @was_row_flawed == (old @was_row_flawed or (is_tried and not is_match))
  claim if is_tried { @stage != :sewn }

  if @stage != :weaving or not can_press(@puzzle.pedals, pressed) { return }
  if @row(pressed) != @puzzle.pattern[@strip.size] {
    @was_row_flawed = true
    @news = :row_flawed(pressed)
    return
  }

  @strip.push(pressed)
  @news = :row_matched(pressed)
  if @strip.size == @puzzle.pattern.size { @stage = :woven }
}

pub fn Game.sew(edit self) {
  claim @stage == if old @stage == :woven { Stage.sewn } else { old @stage }
  claim identical(self, Game { ..old self, stage: @stage })

  if @stage == :woven { @stage = :sewn }
}

// However the game has gone so far, some pedals weave the next row of the strip.
pub proof fn never_stuck(game: Game) {
  require game.stage == :weaving
  claim any pressed: Pedals {
    can_press(game.puzzle.pedals, pressed)
      and game.row(pressed) == game.puzzle.pattern[game.strip.size]
  }
}

// Once the thrifty rows are woven, a wrong chart always shows its fault, so checking it is free.
// That holds even on the first version's terms, which count fewer faults.
pub proof fn thrifty_rows_show_every_fault(game: Game) {
  spec are_woven = every pressed in game.puzzle.thrifty_rows() { game.sampler.has(pressed) }
  claim if are_woven {
    game.chart.fits(game.puzzle.loom) or game.shows_fault(:first_version)
  }

  if are_woven and not game.shows_fault(:first_version) { yarn_is_enough(game.puzzle, game.chart) }
}

// A player who weaves no other rows borrows no yarn, unless the robe is the guild's.
pub proof fn thrifty_rows_are_paid_for(game: Game) {
  spec are_thrifty = not game.puzzle.is_guilds()
    and every pressed in game.sampler { game.puzzle.thrifty_rows().has(pressed) }
  claim if are_thrifty { game.yarn_borrowed() == 0 }

  if are_thrifty {
    pigeonhole(game.sampler, pressed => pressed, game.puzzle.thrifty_rows())
  }
}
