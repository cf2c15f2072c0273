// A game is saved as the moves that were made in it, and loaded by making them again. So whatever
// is in the browser's storage, the game that comes out of it keeps the rules.
import json { Json }
import ./game { Game }
import ./pedals { Pedal, Pedals }
import ./puzzle { Puzzle }
import ./thrift { thrifty_rows_are_paid_for, thrifty_rows_show_every_fault }

// A `first_version_check` is only found in saves, where it has to go on costing what it did.
pub type Move =
  | weave_sample(pressed: Pedals)
  | set_frame(thread: Size, frame: Size?)
  | toggle_tie(frame: Size, pedal: Pedal)
  | clear_chart
  | first_version_check
  | check_chart
  | weave_strip(pressed: Pedals)
  | sew
  | ask_guild
  | undo

pub Move is Json { first_version_check as "present_chart" }

// Whether the player weaves only these rows, and all of them before checking the chart. They may
// repeat them, take them in any order, and mark and check the chart as wildly as they like.
spec fn keeps_to(rows: [Pedals], moves: [Move]) -> Bool {
  every at, move in moves {
    match move {
      :weave_sample(pressed) => rows.has(pressed)
      :first_version_check | :check_chart => every pressed in rows {
        moves[..at].has(:weave_sample(pressed))
      }
      else => true
    }
  }
}

pub fn replay(puzzle: Puzzle, moves: [Move]) -> Game {
  claim identical(result.puzzle, puzzle)
  claim if moves.is_empty() { result.stage == :studying }
  claim never panics
  claim terminates

  // A thrifty player never has a chart proved wrong by the loom, and borrows no yarn unless the
  // robe is the guild's.
  spec thrifty = puzzle.thrifty_rows()
  claim if keeps_to(thrifty, moves) {
    not result.was_chart_returned and if not puzzle.is_guilds() { result.yarn_borrowed() == 0 }
  }

  var game = Game(puzzle)
  for at, move in moves {
    invariant if keeps_to(thrifty, moves) {
      not game.was_chart_returned and every pressed in game.sampler { thrifty.has(pressed) }
    }

    invariant every pressed in thrifty {
      if game.stage == :studying and moves[..at].has(:weave_sample(pressed)) {
        game.sampler.has(pressed)
      }
    }

    proof thrifty_rows_show_every_fault(game)
    match move {
      :weave_sample(pressed) => game.weave_sample(pressed)
      :set_frame(thread, frame) => game.set_frame(thread, frame)
      :toggle_tie(frame, pedal) => game.toggle_tie(frame, pedal)
      :clear_chart => game.clear_chart()
      :first_version_check => game.check_chart(terms: :first_version)
      :check_chart => game.check_chart()
      :weave_strip(pressed) => game.weave_strip(pressed)
      :sew => game.sew()
      :ask_guild => game.ask_guild()
      :undo => game.undo()
    }
  }

  proof thrifty_rows_are_paid_for(game)
  game
}
