// One puzzle: a hidden loom, the notes about it, and the pattern of the strip that's missing.
import ./chart { Chart }
import ./clues { Clues }
import ./evidence { Evidence }
import ./loom { Loom, Row }
import ./notes { Note, all_allow, thrifty_rows, thrifty_rows_are_enough }
import ./pedals { Pedal, Pedals, can_press }

// `treadling` has one way to weave each row of the `pattern`. There may be others. Only a guild
// robe has `evidence`.
pub type Puzzle {
  pub readonly loom: Loom,
  pub readonly pedals: Pedals,
  pub readonly notes: List<Note>,
  pub readonly treadling: List<Pedals>,
  pub readonly pattern: List<Row>,
  pub readonly evidence: Evidence? = none,
}
  claim is_fair(@loom, @pedals, @notes)

  // What that has to mean for the player: no note is false, each frame has a thread, and each pedal
  // lifts several frames.
  claim every note in @notes {
    every tied in @loom.ties { note.allows(tied) }
  }
  claim every frame in 0..@loom.ties.size { @loom.threading.has(frame) }
  claim every pedal: Pedal {
    lifted = @loom.ties.count(tied => tied.has(pedal))
    if @pedals.has(pedal) { lifted >= 2 } else { lifted == 0 }
  }

  // The missing strip can be woven on the hidden loom, with pedals that the player can press.
  claim @pattern.size == @treadling.size and @pattern.size > 0
  claim every at, pressed in @treadling {
    can_press(@pedals, pressed) and @loom.weave(pressed) == @pattern[at]
  }

  // The evidence comes from what the player is shown, and the hidden loom is one of its looms.
  claim if @evidence is some(evidence) {
    evidence.clues == Clues { pedals: @pedals, notes: @notes, width: @loom.width(), rows: @pattern }
      and evidence.looms.has(@loom.stringing())
  }

// The notes are true and only name pedals that are there, each of those pedals lifts several
// frames, and each frame has a thread.
fn is_fair(loom: Loom, pedals: Pedals, notes: [Note]) -> Bool {
  loom.ties.all(tied => pedals.includes(tied) and all_allow(notes, tied))
    and notes.all(note => pedals.includes(note.pedals()))
    and pedals.list().all(pedal => loom.ties.count(tied => tied.has(pedal)) >= 2)
    and every frame in 0..loom.ties.size { loom.threading.has(frame) }
}

// The pattern is made by weaving it, which is why it can always be woven again.
pub fn Puzzle.of(loom: Loom, notes: [Note], treadling: [Pedals]) -> Puzzle? {
  claim if result is some(puzzle) {
    identical(puzzle.loom, loom) and puzzle.notes == notes and puzzle.treadling == treadling
  }

  pedals = Pedals.of(Pedal.all.filter(pedal => loom.ties.any(tied => tied.has(pedal))))
  if not is_fair(loom, pedals, notes) { return none }
  if treadling.is_empty() or not treadling.all(pressed => can_press(pedals, pressed)) {
    return none
  }

  Puzzle { loom, pedals, notes, treadling, pattern: treadling.map(pressed => loom.weave(pressed)) }
}

// Makes a puzzle from shorthand: that of `Loom.drafted`, and a word of pedals for each row.
pub fn Puzzle.drafted(threading: Str, ties: Str, notes: [Note], treadling: Str) -> Puzzle? {
  rows = treadling.words().list().map(word => Pedals.named(word))
  Puzzle.of(try Loom.drafted(threading, ties), notes, rows)
}

pub fn Puzzle.is_guilds(self) -> Bool { @evidence is not none }

pub fn Puzzle.clues(self) -> Clues {
  Clues { pedals: @pedals, notes: @notes, width: @loom.width(), rows: @pattern }
}

// The same puzzle on the guild's terms, or none if it doesn't suit them.
pub fn Puzzle.for_guild(self) -> Puzzle? {
  claim if result is some(puzzle) {
    puzzle.is_guilds() and identical(puzzle, Puzzle { ..self, evidence: Evidence.of(@clues()) })
  }

  clues = @clues()
  if not clues.allow(@loom.stringing()) { return none }
  Puzzle { ..self, evidence: try Evidence.of(clues) }
}

pub fn Puzzle.thrifty_rows(self) -> List<Pedals> { thrifty_rows(@notes, @pedals) }

// How many rows of yarn the player is given to study the loom with.
pub fn Puzzle.yarn(self) -> Size { @evidence?.yarn else @thrifty_rows().size }

// No puzzle from the village or the market needs luck or borrowed yarn. There are rows that can be
// pressed and paid for, such that a finished chart is accepted if it gets them right and follows
// the notes. They'd do on a guild robe too, but its yarn doesn't pay for them.
pub proof fn yarn_is_enough(puzzle: Puzzle, chart: Chart) {
  require chart.width() == puzzle.loom.width() and chart.is_complete()
  require every thread in 0..chart.width() {
    puzzle.pedals.includes(chart.raisers(thread)) and all_allow(puzzle.notes, chart.raisers(thread))
  }

  require every pressed in puzzle.thrifty_rows() {
    chart.weave(pressed) == puzzle.loom.weave(pressed)
  }

  claim if not puzzle.is_guilds() { puzzle.thrifty_rows().size <= puzzle.yarn() }
  claim every pressed in puzzle.thrifty_rows() { can_press(puzzle.pedals, pressed) }
  claim chart.fits(puzzle.loom)

  thrifty_rows_are_enough(puzzle.notes, puzzle.pedals, puzzle.loom, chart)
}
