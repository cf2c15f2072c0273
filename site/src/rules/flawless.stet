// A whole game, played by the moves that a player has. The page never plays it. It's here for its
// claims, since rules that refused some move could keep every other claim and leave a player stuck.
import ./game { Game }
import ./pedals { Pedal, Pedals }
import ./puzzle { Puzzle }
import ./seals { Seal, is_earned }

// Every robe can be mended, with all three seals.
pub fn mend_flawlessly(puzzle: Puzzle) -> Game {
  claim identical(result.puzzle, puzzle) and every seal: Seal { is_earned(seal, result) }
  claim never panics

  var game = Game(puzzle)
  copy_loom(edit game)
  game.check_chart()
  for at, pressed in puzzle.treadling {
    invariant identical(game.puzzle, puzzle) and game.strip.size == at
    invariant game.stage == :weaving or game.stage == :woven
    invariant game.sampler.is_empty() and not game.was_chart_returned and not game.was_row_flawed

    game.weave_strip(pressed)
  }

  game.sew()
  game
}

// Marks a blank chart as the hidden loom is strung.
fn copy_loom(edit game: Game) {
  require game.stage == :studying
  proved require game.chart.is_blank()
  claim game.chart.fits(game.puzzle.loom) and is_only_marked(old game, game)

  loom = copy game.puzzle.loom
  for frame, tied in loom.ties {
    invariant is_only_marked(old game, game)
    invariant every at, marked in game.chart.ties {
      marked == if at < frame { loom.ties[at] } else { Pedals {} }
    }

    tie_up(edit game, frame, tied)
  }

  for thread, frame in loom.threading {
    invariant is_only_marked(old game, game) and game.chart.ties == loom.ties
    invariant every done in 0..thread { game.chart.threading[done] == loom.threading[done] }

    game.set_frame(thread, frame)
  }
}

fn tie_up(edit game: Game, frame: Size, tied: Pedals) {
  proved require game.stage == :studying and game.puzzle.pedals.includes(tied)
  proved require frame < game.chart.ties.size and game.chart.ties[frame] == Pedals {}
  claim is_only_marked(old game, game)
  claim every at, marked in game.chart.ties {
    marked == if at == frame { tied } else { (old game).chart.ties[at] }
  }

  for done, pedal in Pedal.all {
    invariant every at, marked in game.chart.ties {
      every other: Pedal {
        marked.has(other)
          == if at == frame {
            tied.has(other) and Int(other) < done
          } else {
            (old game).chart.ties[at].has(other)
          }
      }
    }

    if tied.has(pedal) { game.toggle_tie(frame, pedal) }
  }
}

spec fn is_only_marked(before: Game, after: Game) -> Bool {
  identical(after.puzzle, before.puzzle)
    and (after.stage, after.sampler) == (before.stage, before.sampler)
    and after.was_chart_returned == before.was_chart_returned
    and after.was_guild_asked == before.was_guild_asked
    and after.was_row_flawed == before.was_row_flawed
}
