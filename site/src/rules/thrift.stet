// The promise to a thrifty player: the rows in the notes' hints leave nothing to luck. `replay`
// puts these together for a whole game.
import ./game { Game }
import ./puzzle { yarn_is_enough }

// Once the thrifty rows are woven, a wrong chart always shows its fault, so checking it is free.
// The fault is of a kind that's free on any terms.
pub proof fn thrifty_rows_show_every_fault(game: Game) {
  spec are_woven = every pressed in game.puzzle.thrifty_rows() { game.sampler.has(pressed) }
  spec is_shown = game.shows(:unfinished) or game.shows(:against_row) or game.shows(:against_note)
  claim if are_woven { game.chart.fits(game.puzzle.loom) or is_shown }

  if are_woven and not is_shown { yarn_is_enough(game.puzzle, game.chart) }
}

// A player who weaves no other rows borrows no yarn, unless the robe is the guild's.
pub proof fn thrifty_rows_are_paid_for(game: Game) {
  spec are_thrifty = not game.puzzle.is_guilds()
    and every pressed in game.sampler { game.puzzle.thrifty_rows().has(pressed) }
  claim if are_thrifty { game.yarn_borrowed() == 0 }

  if are_thrifty {
    pigeonhole(game.sampler, pressed => pressed, game.puzzle.thrifty_rows())
  }
}
