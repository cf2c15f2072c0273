import crc
import random { Rng }
import ./town
import ./village

test "no saved moves can crash a game, or tie a pedal that isn't there" (moves: List<Move>) {
  puzzle = village.village[0].puzzle
  game = replay(puzzle, moves)
  expect game.chart.ties.all(tied => puzzle.pedals.includes(tied))
  expect game.sampler.all(pressed => puzzle.pedals.includes(pressed))
}

test "a move that's out of turn or off the chart is ignored" {
  puzzle = village.village[0].puzzle
  move = each(
    Move.sew,
    :ask_guild,
    :undo,
    :weave_strip(Pedals.named("AB")),
    :set_frame(9, 0),
    :set_frame(0, 4),
    :toggle_tie(4, :a),
  )
  expect replay(puzzle, [move]) == Game(puzzle)
}

// A player weaves up to two rows, and then marks the right chart a pedal at a time. They skip some
// marks, and check as they go.
fn careless_moves(edit rng: Rng, puzzle: Puzzle) -> List<Move> {
  pedals = puzzle.pedals.list()
  var played = List<Move>()
  for _ in 0..rng.below(3) {
    played.push(:weave_sample(Pedals.of([pedals[rng.below(pedals.size)]])))
  }

  for thread, frame in puzzle.loom.threading { played.push(:set_frame(thread, frame)) }
  for pedal in pedals {
    for frame, tied in puzzle.loom.ties {
      if tied.has(pedal) and rng.below(10) > 0 { played.push(:toggle_tie(frame, pedal)) }
      if rng.below(4) == 0 { played.push(:first_version_check) }
    }
  }

  played
}

// The answer came from the first version's rules. Don't update it to suit a change: give a move
// that has a new price a new name.
test "the first version's moves cost what they did when they were saved" {
  set_time_limit(120s)
  var rng = random.new(1), outcomes = ""
  for number in 1..=20 {
    puzzle = town.town_robe(number).puzzle
    for _ in 0..25 {
      game = replay(puzzle, careless_moves(edit rng, puzzle))
      rows = game.sampler.map(pressed => pressed.letters()).join(" ")
      outcomes.add("{rows} | {game.yarn_left()} {game.stage.name} {game.was_chart_returned}\n")
    }
  }

  expect crc.crc32(0, outcomes) == 65609793
}
