import ../helpers { guild_game, mark_chart }
import ../robe { RobeNumber }

fn looms_and_answer(number: RobeNumber, rows: Str) -> (Size, Text) {
  game = guild_game(number, rows)
  (game.possible_looms().size, if game.can_ask_guild() { game.guild_answer().label() } else { "" })
}

test looms_and_answer {
  1, ""     => (4, "A + C")
  1, "BC"   => (1, "")
  1, "AB"   => (4, "A + C")
  1, "AB A" => (2, "C")
  2, ""     => (12, "A")
  2, "A"    => (4, "B + D")
  2, "A BD" => (1, "")
  2, "D"    => (6, "A")
}

test "asking the guild costs no yarn, and only counts while there's something to ask" {
  (rows, is_asked) = each(("", true), ("A", true), ("BC", false))
  var game = guild_game(1, rows)
  game.ask_guild()
  expect game.was_guild_asked == is_asked and game.sampler == guild_game(1, rows).sampler
}

test "a right guess is accepted while several looms are possible, and then it's too late to ask" {
  var game = guild_game(1, "")
  mark_chart(edit game, "21234543212", "AC A AD BD BC")
  game.check_chart()
  game.ask_guild()
  expect game.stage == :weaving and not game.was_guild_asked
}
