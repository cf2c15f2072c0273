// All of a player's work, as it's saved.
import json { Json }
import ./moves { Move, replay }
import ./robe { RobeNumber }
import ./series { RobeId, Series }

// `open` is a number in `series`. `moves` has the moves that have been made on each of the town's
// robes, by its number, and `guild_moves` has the guild's.
pub data Workbook {
  open: RobeNumber = 1,
  moves: Map<RobeNumber, List<Move>> = Map(),
  series: Series = :town,
  guild_moves: Map<RobeNumber, List<Move>> = Map(),
}

pub Workbook is Json

pub fn Workbook.moves_in(self, series: Series) -> edit Map<RobeNumber, List<Move>> {
  if series == :guild { @guild_moves } else { @moves }
}

pub fn Workbook.moves_on(self, id: RobeId) -> List<Move> {
  @moves_in(id.series).get(id.number) else []
}

// Inventing a robe takes a while, so that's left out if it has no moves.
pub fn Workbook.is_mended(self, id: RobeId) -> Bool {
  claim if id.robe() returns robe {
    if replay(robe.puzzle, @moves_on(id)) returns game { result == (game.stage == :sewn) }
  }

  played = @moves_on(id)
  not played.is_empty() and replay(id.robe().puzzle, played).stage == :sewn
}

// Takes in the work of a save that had been set aside.
pub fn Workbook.bring_back(edit self, kept: Workbook) {
  claim (@series, @open) == old (@series, @open)
  claim every id: RobeId {
    comes_back = not kept.moves_on(id).is_empty() and not (old self).is_mended(id)
    @moves_on(id) == if comes_back { kept.moves_on(id) } else { (old self).moves_on(id) }
  }

  // No robe that's mended, in either save, is left torn.
  claim every id: RobeId {
    if (old self).is_mended(id) or kept.is_mended(id) { @is_mended(id) }
  }

  @bring_back_series(kept, :town)
  @bring_back_series(kept, :guild)
}

fn Workbook.bring_back_series(edit self, kept: Workbook, series: Series) {
  begun = kept.moves_in(series)
  for number, played in begun {
    invariant (@series, @open) == old (@series, @open)
    invariant every id: RobeId {
      is_done = id.series == series and not _rest.has(id.number)
      comes_back = is_done and not kept.moves_on(id).is_empty() and not (old self).is_mended(id)
      @moves_on(id) == if comes_back { kept.moves_on(id) } else { (old self).moves_on(id) }
    }

    if played.is_empty() or @is_mended(RobeId { series, number }) { continue }
    @moves_in(series)[number] = played
  }
}
