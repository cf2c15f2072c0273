// A game is saved as the moves that were made in it, and loaded by making them again. So whatever
// is in the browser's storage, the game that comes out of it keeps the rules.
import json { Json }
import ./game { Game }
import ./pedals { Pedal, Pedals }
import ./puzzle { Puzzle }

pub type Move =
  | weave_sample(pressed: Pedals)
  | set_frame(thread: Size, frame: Size?)
  | toggle_tie(frame: Size, pedal: Pedal)
  | clear_chart
  | present_chart
  | weave_strip(pressed: Pedals)
  | sew

pub Move is Json

pub fn replay(puzzle: Puzzle, moves: [Move]) -> Game {
  claim identical(result.puzzle, puzzle)
  claim never panics
  claim terminates

  var game = Game(puzzle)
  for move in moves {
    match move {
      :weave_sample(pressed) => game.weave_sample(pressed)
      :set_frame(thread, frame) => game.set_frame(thread, frame)
      :toggle_tie(frame, pedal) => game.toggle_tie(frame, pedal)
      :clear_chart => game.clear_chart()
      :present_chart => game.present_chart()
      :weave_strip(pressed) => game.weave_strip(pressed)
      :sew => game.sew()
    }
  }

  game
}
