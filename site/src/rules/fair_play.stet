// The guild's promises: its robes never need luck, and give nothing away. The page never calls
// these. They're here for their claims.
import ./fault { Terms }
import ./game { Game }
import ./plan { enough_for_fewer, is_enough, left_after }
import ./puzzle { Puzzle }

// Whichever loom is under the cloth, the rows that the guild names leave it alone, within the yarn.
pub fn follow_the_guild(puzzle: Puzzle) -> Game {
  proved require puzzle.is_guilds()
  claim identical(result.puzzle, puzzle) and result.yarn_borrowed() == 0
  claim result.possible_looms() == [puzzle.loom.stringing()]
  claim never panics except ["deep recursion"]

  var game = Game(puzzle)
  if puzzle.evidence is some(evidence) {
    proof enough_for_fewer(puzzle.yarn(), game.possible_looms(), evidence.looms, puzzle.pedals)
  }

  for spent in 0..puzzle.yarn() {
    invariant game.sampler.size <= spent
    invariant is_enough(puzzle.yarn() - spent, game.possible_looms(), puzzle.pedals)

    if not game.can_ask_guild() { break }
    take_advice(edit game, puzzle.yarn() - spent)
  }

  proof the_hidden_loom_is_possible(game)
  game
}

fn take_advice(edit game: Game, rows: Int) {
  proved require game.can_ask_guild() and is_enough(rows, game.possible_looms(), game.puzzle.pedals)
  claim identical(game.puzzle, old game.puzzle) and game.stage == :studying
  claim game.sampler.size <= old game.sampler.size + 1
  claim is_enough(rows - 1, game.possible_looms(), game.puzzle.pedals)

  proof the_hidden_loom_is_possible(game)
  pressed = game.guild_answer()
  spec left = left_after(pressed, game.puzzle.loom.stringing(), game.possible_looms())
  prove is_enough(rows - 1, left, game.puzzle.pedals)
  game.weave_sample(pressed)
  proof enough_for_fewer(rows - 1, game.possible_looms(), left, game.puzzle.pedals)
}

// However the study goes, the count never leaves out the loom that's under the cloth.
pub proof fn the_hidden_loom_is_possible(game: Game) {
  require game.puzzle.is_guilds()
  claim game.possible_looms().has(game.puzzle.loom.stringing())
}

// With one loom left, a chart that has no free fault fits, and so is accepted.
pub proof fn one_loom_shows_every_fault(game: Game) {
  require game.possible_looms().size == 1 and not game.shows_free_fault(:current)
  claim game.chart.fits(game.puzzle.loom)

  prove game.possible_looms().has(game.possible_looms()[0])

  the_hidden_loom_is_possible(game)
  prove game.puzzle.clues().allow(game.chart.stringing())
  prove game.possible_looms().has(game.chart.stringing())
  prove game.chart.stringing() == game.puzzle.loom.stringing()
}

// Two games on the same robe may have different looms under the cloth. So long as their rows have
// come out alike, the player is told the same in both.
pub proof fn only_rows_tell_looms_apart(one: Game, other: Game, terms: Terms) {
  require one.puzzle.is_guilds() and identical(one.puzzle.evidence, other.puzzle.evidence)
  require (one.stage, one.sampler) == (other.stage, other.sampler)
  require identical(one.chart, other.chart)
  require every pressed in one.sampler { one.row(pressed) == other.row(pressed) }
  claim one.yarn_left() == other.yarn_left()
  claim one.possible_looms() == other.possible_looms()
  claim if one.can_ask_guild() {
    other.can_ask_guild() and one.guild_answer() == other.guild_answer()
  }

  claim one.free_fault(terms) == other.free_fault(terms)
  claim every at in 0..one.puzzle.pattern.size { one.is_ticked(at) == other.is_ticked(at) }

  (first, second) = (one.puzzle.loom.stringing(), other.puzzle.loom.stringing())
  if one.puzzle.evidence is some(evidence) {
    filter_same(
      evidence.looms,
      loom => one.sampler.all(pressed => loom.weaves_like(first, pressed)),
      loom => other.sampler.all(pressed => loom.weaves_like(second, pressed)),
    )
  }

  prove one.puzzle.pedals == other.puzzle.pedals and one.puzzle.notes == other.puzzle.notes
  prove one.sampler.first_where(pressed => one.chart.weave(pressed) != one.row(pressed))
    == other.sampler.first_where(pressed => other.chart.weave(pressed) != other.row(pressed))
  prove one.broken_note() == other.broken_note()
}
