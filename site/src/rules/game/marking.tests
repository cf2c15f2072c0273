import random { Rng }
import ../guild { guild_robe }
import ../helpers { charted, charted_game, guild_game, mark_chart, new_game }
import ../town { town_robe }
import ../moves { Move, replay }

test "rubbing out is one step, and is none if the chart is blank" {
  var game = new_game()
  game.clear_chart()
  expect not game.can_undo()
  mark_chart(edit game, "12.4.", "AD - B -")
  for _ in 0..each(1, 2) { game.clear_chart() }
  game.undo()
  expect game.chart == charted("12.4.", "AD - B -")
}

test "undoing passes over a row, a question and a paid check, and gives none of them back" {
  var game = guild_game(1, "")
  mark_chart(edit game, "21234543212", "AD A AC BC BD")
  game.weave_sample(Pedals.named("AB"))
  game.ask_guild()
  game.check_chart()
  game.undo()
  expect game.chart == charted("21234543212", "AD A AC BC B")
  expect game.news == :undone(:tie(4, :d))
  expect game.sampler.map(pressed => pressed.letters()) == ["AB", "C"] and game.yarn_borrowed() == 1
  expect game.was_guild_asked and game.was_chart_returned
}

test "nothing is undone once the chart is accepted" {
  var game = charted_game()
  for letters in each("", "A", "B", "A BC ABC").words() { game.weave_strip(Pedals.named(letters)) }
  before = copy game
  game.undo()
  expect not before.can_undo() and game == before
}

// Only three threads are marked, so that marks often replace each other and every check is free.
fn any_move(edit rng: Rng, puzzle: Puzzle) -> Move {
  pedals = puzzle.pedals.list()
  pedal = pedals[rng.below(pedals.size)]
  frame = rng.below(puzzle.loom.ties.size + 1)
  match rng.below(14) {
    0..=2 => :set_frame(rng.below(3), frame)
    3 => :set_frame(rng.below(3), none)
    4..=5 => :toggle_tie(frame, pedal)
    6 => :clear_chart
    7 => :weave_sample(Pedals.of([pedal]))
    8 => :check_chart
    9 => :ask_guild
    else => :undo
  }
}

// The model keeps no charts. It strikes out the step that's undone, and plays the rest afresh.
test "the chart is as if the undone steps had never been made, and the rest as if none were undone" (
  seed: Int,
) {
  puzzle = each(town_robe(1), guild_robe(1)).puzzle
  var rng = random.new(seed), played = List<Move>(), steps = List<Move>()
  for _ in 0..30 {
    move = any_move(edit rng, puzzle)
    played.push(move)
    if move == :undo {
      _ = steps.pop()
    } else if replay(puzzle, steps + [move]).chart != replay(puzzle, steps).chart {
      steps.push(move)
    }

    game = replay(puzzle, played)
    expect game.chart == replay(puzzle, steps).chart and game.can_undo() == not steps.is_empty()
  }

  (game, without) = (replay(puzzle, played), replay(puzzle, played.filter(move => move != :undo)))
  expect (game.sampler, game.was_guild_asked) == (without.sampler, without.was_guild_asked)
}
