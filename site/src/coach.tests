import ./rules/helpers { charted_game, guild_game, mark_chart, new_game }
import ./rules/pedals { Pedals }
import ./rules/village

fn after_weaving(rows: Str) -> Game {
  var game = new_game()
  for letters in rows.words() { game.weave_sample(Pedals.named(letters)) }
  game
}

test "the first robe has yarn for each pedal, so its player isn't sent to the notes" {
  expect advise(Game(village.village[0].puzzle)).text.starts_with("Choose one pedal or several")
}

test "a row that's repeated is said to be free" {
  expect advise(after_weaving("AB C AB")).text
    == "You’ve already woven A + B, so that cost no yarn."
}

test "a chart isn't said to explain every row while it gets one wrong" {
  var game = after_weaving("A C")
  mark_chart(edit game, "12341", "AD AB BC D")
  expect advise(game).text.starts_with("Now mark which pedals lift each frame.")
  game.toggle_tie(3, :c)
  expect advise(game).text.starts_with("Your chart explains every row so far.")
}

test "a frame with no threads doesn't send the player back to the notes" {
  var game = after_weaving("A")
  mark_chart(edit game, "12331", "AD AB BC -")
  expect advise(game).text.ends_with("Check it when you’re sure of all the pedals.")
}

test "each way of turning a chart down is bad news, and its acceptance is good" {
  (threading, ties, tone) = each(
    ("1234.", "AD AB BC CD", Tone.bad),
    ("12343", "AD AB BC CD", Tone.bad),
    ("12341", "AD ABD BC CD", Tone.bad),
    ("12341", "AD AB BC D", Tone.bad),
    ("12341", "ACD AB BC D", Tone.bad),
    ("12341", "AD AB BC CD", Tone.good),
  )
  var game = after_weaving("A")
  mark_chart(edit game, threading, ties)
  game.check_chart()
  expect advise(game).tone == tone
}

test "the advice follows the strip to its last row" {
  var game = charted_game()
  game.weave_strip(Pedals.named("BC"))
  expect advise(game) == Advice {
    text: "B + C doesn’t weave that row. Try other pedals, and it will be unpicked.",
    tone: :bad,
  }

  for letters in ["A", "BC"] { game.weave_strip(Pedals.named(letters)) }
  expect advise(game).text.starts_with("A match, and 1 row to go.")
  game.weave_strip(Pedals.named("BD"))
  expect advise(game).text.starts_with("That’s the whole pattern.") and advise(game).tone == :good
}

test "the advice on a guild robe starts from its rows, and never says which loom is right" {
  (rows, threading, ties, start) = each(
    ("", "...........", "- - - - -", "Read the robe before you weave."),
    ("A", "...........", "- - - - -", "Read down each thread’s column in the robe."),
    ("", "2123.......", "- - - - -", "Read down each thread’s column in the robe."),
    ("", "21234543212", "AC AC AD BD BC", "Give each pedal one of the robe’s rows"),
    ("C", "21234543212", "AD A AC BC BD", "Give each pedal one of the robe’s rows"),
    ("A", "21234543212", "AD A AC BC BD", "Your chart is one of the possible looms."),
    ("A", "21234543212", "AC A AD BD BC", "Your chart is one of the possible looms."),
    ("BC", "21234543212", "AC A AD BD BC", "Only one loom is possible"),
  )
  var game = guild_game(1, rows)
  mark_chart(edit game, threading, ties)
  expect advise(game).text.starts_with(start)
}
