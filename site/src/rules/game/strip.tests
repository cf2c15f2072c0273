import ../helpers { charted_game }

test "the strip keeps only rows that match, by any pedals, and is sewn when it's whole" {
  var game = charted_game()
  for letters in ["A", "B", "BC"] { game.weave_strip(Pedals.named(letters)) }
  game.sew()
  expect game.stage == :weaving and game.was_row_flawed
  game.weave_strip(Pedals.named("BD"))
  game.sew()
  expect game.stage == :sewn
  expect game.strip.map(pressed => pressed.label()) == ["A", "B + C", "B + D"]
}
