import ./chart { Chart }
import ./game { Game }
import ./guild
import ./loom { Loom, Row }
import ./pedals { Pedals }
import ./puzzle { Puzzle }

pub fn strung(threading: Str, ties: Str) -> Loom {
  Loom.drafted(threading, ties) else panic("a thread has no frame")
}

// Draws a row with # for a thread that rose.
pub fn picture(row: Row) -> Text {
  row.map(is_up => if is_up { "#" } else { "." }).join("")
}

// Fills in a chart from the same shorthand, with a dot for a thread that has no frame.
pub fn charted(threading: Str, ties: Str) -> Chart {
  words = ties.words().list()
  var chart = Chart.blank(threading.size, words.size)
  for thread, digit in threading.bytes { chart.set_frame(thread, Size.of(Int(digit) - '1')) }
  for frame, word in words {
    for pedal in Pedals.named(word).list() { chart.toggle_tie(frame, pedal) }
  }

  chart
}

// B and D are opposites, so there's yarn for three rows.
pub fn new_game() -> Game {
  Game(Puzzle.drafted("12341", "AD AB BC CD", [:opposite(:b, :d)], "A BC ABC") else panic("unfair"))
}

// A game on a guild robe, in which a row has been woven for each word of pedals.
pub fn guild_game(number: Int, rows: Str) -> Game {
  var game = Game(guild.first_robes[number - 1].puzzle)
  for letters in rows.words() { game.weave_sample(Pedals.named(letters)) }
  game
}

// Rubs the chart out, and marks it afresh by the moves that a player has.
pub fn mark_chart(edit game: Game, threading: Str, ties: Str) {
  wanted = charted(threading, ties)
  game.clear_chart()
  for thread, frame in wanted.threading { game.set_frame(thread, frame) }
  for frame, tied in wanted.ties {
    for pedal in tied.list() { game.toggle_tie(frame, pedal) }
  }
}

pub fn charted_game() -> Game {
  var game = new_game()
  mark_chart(edit game, "43214", "CD BC AB AD")
  game.present_chart()
  game
}
