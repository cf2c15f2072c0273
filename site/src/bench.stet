// The state of the page: which robe is on the bench, how its mending stands, and where the
// player's feet are.
import storage
import ./sight
import ./sound
import ./tunes
import ./rules/moves { Move, replay }
import ./rules/pedals { Pedal, Pedals }
import ./rules/series { RobeId, Series }
import ./rules/workbook { Workbook }

// Pedals are chosen first, which shows nothing and costs nothing. Weaving presses them, and they
// stay down until the player begins to choose again.
type Feet = choosing(Pedals) | pressing(Pedals)

live workbook = storage.slot("covered-loom", Workbook {}, on.outside_change: sit_down())
var feet = Feet.choosing(Pedals {})

// A game's news comes back with its save, but an undo is only told of where it was made.
var has_undone = false

pub live is_save_unreadable = @workbook.is_unreadable

pub live id = RobeId { series: @workbook.value.series, number: @workbook.value.open }
pub live robe = @id.robe()
pub live game = replay(@robe.puzzle, moves_on(@id))
pub live can_weave = @game.stage == :studying or @game.stage == :weaving

pub live undone = if @has_undone and @game.news is :undone(change) { some(change) } else { none }

pub live is_guild_study = @game.stage == :studying and @game.puzzle.is_guilds()

pub live begun = Series.all.flat_map(series => {
  @workbook.value.moves_in(series).keys().map(number => RobeId { series, number })
})

pub live chosen = if @feet is :choosing(pedals) { pedals } else { Pedals {} }
pub live pressed = if @feet is :pressing(pedals) { pedals } else { Pedals {} }

pub fn read_save_again() { @workbook.read_again() }

pub fn moves_on(robe_id: RobeId) -> List<Move> { @workbook.value.moves_on(robe_id) }

pub fn open(robe_id: RobeId) {
  @workbook.change(it => {
    it.series = robe_id.series
    it.open = robe_id.number
  })

  sit_down()
}

// Goes on to the first later robe of the same series that hasn't been mended.
pub fn open_next() {
  var next = RobeId { ..@id, number: @id.number + 1 }
  while @workbook.value.is_mended(next) { next.number += 1 }
  open(next)
}

pub fn start_over(robe_id: RobeId) {
  @workbook.change(it => it.moves_in(robe_id.series).retain((key, _) => key != robe_id.number))
  sit_down()
}

// Returns whether the result has been saved.
pub fn bring_back(kept: Workbook) -> Bool {
  before = moves_on(@id)
  @workbook.change(it => it.bring_back(kept))
  if moves_on(@id) != before { sit_down() }
  not @workbook.has_failed
}

fn play(move: Move) {
  // No new check is made on the first version's terms.
  proved require move != :first_version_check

  robe_id = @id
  @workbook.change(it => it.moves_in(robe_id.series).get_or_insert(robe_id.number, []).push(move))
}

// The game on the bench isn't the one that the player was just working on.
fn sit_down() {
  lift_feet()
  @has_undone = false
}

fn lift_feet() { @feet = :choosing(Pedals {}) }

pub fn choose(pedal: Pedal) {
  var pedals = @chosen
  pedals.toggle(pedal)
  @feet = :choosing(pedals)
}

pub fn weave() {
  pedals = @chosen
  if pedals.is_empty() { return }
  match @game.stage {
    :studying => play(:weave_sample(pedals))
    :weaving => play(:weave_strip(pedals))
    :woven | :sewn => return
  }

  press(pedals)
}

fn press(pedals: Pedals) {
  @feet = :pressing(pedals)
  sound.play(tunes.of_row(@game.row(pedals)))
  sight.show_row()
}

// Marking a thread's own frame again rubs the mark out.
pub fn mark_thread(thread: Size, frame: Size) {
  is_marked = @game.chart.threading[thread] == frame
  play(:set_frame(thread, if is_marked { none } else { frame }))
}

pub fn mark_tie(frame: Size, pedal: Pedal) { play(:toggle_tie(frame, pedal)) }

// With nothing to rub out or take back no move is saved, or an untouched robe would count as begun.
pub fn clear_chart() {
  if @game.can_clear_chart() { play(:clear_chart) }
}

pub fn undo() {
  if not @game.can_undo() { return }
  play(:undo)
  @has_undone = true
  sight.hold_undo_still()
}

pub fn has_insight() -> Bool { @game.has_insight() }

pub fn ask_guild() { play(:ask_guild) }

// A chart that's sent back comes with a row, so the loom is shown weaving it.
pub fn check_chart() {
  play(:check_chart)
  match @game.news {
    :chart_returned(pedal) => press(Pedals.of([pedal]))
    :chart_accepted => {
      lift_feet()
      sound.play(tunes.acceptance)
    }
    else => sound.play(tunes.refusal)
  }
}

pub fn sew() {
  play(:sew)
  sound.play(tunes.sewing)
}
