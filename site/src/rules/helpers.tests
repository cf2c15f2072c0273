import ./chart { Chart }
import ./game { Game }
import ./guild { guild_robe }
import ./loom { Loom, Row }
import ./notes { Note }
import ./pedals { Pedals }
import ./puzzle { Puzzle }
import ./robe { RobeNumber }

pub fn strung(threading: Str, ties: Str) -> Loom {
  Loom.drafted(threading, ties) else panic("a thread has no frame")
}

// Draws a row with # for a thread that rose.
pub fn picture(row: Row) -> Text {
  row.map(is_up => if is_up { "#" } else { "." }).join("")
}

// Fills in a chart from the same shorthand, with a dot for a thread that has no frame.
pub fn charted(threading: Str, ties: Str) -> Chart {
  words = ties.words().list()
  var chart = Chart.blank(threading.size, words.size)
  for thread, digit in threading.bytes { chart.set_frame(thread, Size.of(Int(digit) - '1')) }
  for frame, word in words {
    for pedal in Pedals.named(word).list() { chart.toggle_tie(frame, pedal) }
  }

  chart
}

// B and D are opposites, so there's yarn for three rows.
pub fn new_game() -> Game {
  Game(Puzzle.drafted("12341", "AD AB BC CD", [:opposite(:b, :d)], "A BC ABC") else panic("unfair"))
}

// A game on a guild robe, in which a row has been woven for each word of pedals.
pub fn guild_game(number: RobeNumber, rows: Str) -> Game {
  var game = Game(guild_robe(number).puzzle)
  for letters in rows.words() { game.weave_sample(Pedals.named(letters)) }
  game
}

// Rubs the chart out, and marks it afresh by the moves that a player has.
pub fn mark_chart(edit game: Game, threading: Str, ties: Str) {
  wanted = charted(threading, ties)
  game.clear_chart()
  for thread, frame in wanted.threading { game.set_frame(thread, frame) }
  for frame, tied in wanted.ties {
    for pedal in tied.list() { game.toggle_tie(frame, pedal) }
  }
}

pub fn charted_game() -> Game {
  var game = new_game()
  mark_chart(edit game, "43214", "CD BC AB AD")
  game.check_chart()
  game
}

// Writes out all of a puzzle, in the shorthand of `Puzzle.drafted`.
pub fn shorthand(puzzle: Puzzle) -> Text {
  threading = puzzle.loom.threading.map(frame => "{frame + 1}").join("")
  ties = puzzle.loom.ties.map(tied => tied.letters()).join(" ")
  treadling = puzzle.treadling.map(pressed => pressed.letters()).join(" ")
  "{threading} | {ties} | {puzzle.notes.map(note_shorthand).join(", ")} | {treadling}"
}

fn note_shorthand(note: Note) -> Text {
  match note {
    :opposite(p, q) => "opposite {p.letter}{q.letter}"
    :overlap(p, q, r) => "overlap {p.letter}{q.letter}{r.letter}"
    :difference(p, q, r) => "difference {p.letter}{q.letter}{r.letter}"
    :apart(p, q, r) => "apart {p.letter}{q.letter}{r.letter}"
    :shared_out(p, q, r, s) => "shared out {p.letter}{q.letter}{r.letter}{s.letter}"
  }
}
