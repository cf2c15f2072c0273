import ./robes

test "no saved moves can crash a game, or tie a pedal that isn't there" (moves: List<Move>) {
  puzzle = robes.village[0].puzzle
  game = replay(puzzle, moves)
  expect game.chart.ties.all(tied => puzzle.pedals.includes(tied))
  expect game.sampler.all(pressed => puzzle.pedals.includes(pressed))
}

test "a move that's out of turn or off the chart is ignored" {
  puzzle = robes.village[0].puzzle
  move = each(
    Move.sew,
    :weave_strip(Pedals.named("AB")),
    :set_frame(9, 0),
    :set_frame(0, 4),
    :toggle_tie(4, :a),
  )
  expect replay(puzzle, [move]) == Game(puzzle)
}
