// Saves for the page's tests to start from, and the moves to put in them.
import json
import test_tabs { BrowserTab }
import ./solved { coat }
import ./rules/moves { Move }
import ./rules/pedals { Pedal, Pedals }
import ./rules/series { RobeId, Series }

// The text is written out here, so that a change to what the page stores can't go unnoticed.
pub fn save_of(work: [(RobeId, List<Move>)], open: RobeId = coat.id) -> Text {
  [town, guild] = Series.all.map(series => {
    json.encode(work.filter(it => it.0.series == series).map(it => (it.0.number, copy it.1)))
  }) else panic("two series")

  "\{\"open\":{open.number},\"series\":\"{open.series.name}\",\"moves\":{town},\"guild_moves\":{guild}}"
}

pub fn reload_with(tab: BrowserTab, save: Str) {
  tab.store(:local, "covered-loom", save)
  tab.reload()
}

// Reloads the page with this robe open, and these moves made on it.
pub fn load(tab: BrowserTab, id: RobeId, played: [Move]) {
  reload_with(tab, save_of([(id, played)], open: id))
}

// The moves that mark a robe's chart as its loom is strung.
pub fn right_marks(id: RobeId) -> List<Move> {
  loom = id.robe().puzzle.loom
  var played = List<Move>()
  for thread, frame in loom.threading { played.push(:set_frame(thread, frame)) }
  for frame, tied in loom.ties {
    for pedal in tied.list() { played.push(:toggle_tie(frame, pedal)) }
  }

  played
}

pub fn uncovering(id: RobeId) -> List<Move> { right_marks(id) + [Move.check_chart] }

// With a flaw, the robe misses the seal for care.
pub fn mending(id: RobeId, has_flaw: Bool = false) -> List<Move> {
  puzzle = id.robe().puzzle
  rows = if has_flaw { [puzzle.treadling[1]] + puzzle.treadling } else { copy puzzle.treadling }
  uncovering(id) + rows.map(it => Move.weave_strip(it)) + [Move.sew]
}

// Rows of the study that count through the pedals in binary: A, B, AB, C and so on.
pub fn samples(count: Int) -> List<Move> {
  List.filled_by(
    count,
    at => Move.weave_sample(
      Pedals.of(Pedal.all.filter(pedal => ((at + 1) >> Int(pedal)) % 2 == 1))
    ),
  )
}

// The first version of the page saved this. It has every kind of move.
pub const first_save: Str = embed "golden/first_save.json"

// The first version saved this too, just after it charged for a chart that left pedal C unmarked.
pub const paid_check: Str = embed "golden/paid_check.json"

// The last version without the guild saved this, with robe 7 begun and robe 8 mended.
pub const before_the_guild: Str = embed "golden/before_the_guild.json"

// The last version without "Undo" saved this.
pub const before_undo: Str = embed "golden/before_undo.json"
