import ../helpers { new_game }

test "each new row costs yarn, until more has to be borrowed" {
  var game = new_game()
  for letters in ["A", "AB", "A", "", "E"] { game.weave_sample(Pedals.named(letters)) }
  expect (game.yarn_left(), game.yarn_borrowed()) == (1, 0)
  for letters in ["B", "C", "D"] { game.weave_sample(Pedals.named(letters)) }
  expect (game.yarn_left(), game.yarn_borrowed()) == (0, 2)
}
