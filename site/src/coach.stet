// What the page says to the player after each move.
import ./note_words
import ./rules/chart { Chart }
import ./rules/fault { Fault }
import ./rules/game { Game }
import ./rules/step { Change }

pub type Tone = plain | good | bad

pub data Advice { text: Text, tone: Tone = :plain }

pub fn advise(game: Game) -> Advice {
  match game.news {
    :sampled_before(pressed) =>
      plain("You’ve already woven {pressed.label()}, so that cost no yarn.")
    :guild_asked => plain("Weave {game.guild_answer().label()}.")
    :chart_faulted(fault) => bad(describe_fault(fault, game.chart))
    :chart_returned(pedal) =>
      bad("Not quite. The loom spent a row on pedal {pedal.letter} to show you where you’re wrong.")
    :chart_accepted => good(
      "Your chart is right, and off comes the cloth! Now find pedals for the robe’s marked row."
    )
    :row_flawed(pressed) =>
      bad("{pressed.label()} doesn’t weave that row. Try other pedals, and it will be unpicked.")
    :row_matched(_) if game.stage == :weaving => plain(next_in_strip(game))
    :row_matched(_) =>
      good("That’s the whole pattern. Repeated there and back, it makes the length of the strip.")
    :nothing | :undone(_) | :sampled(_) if game.puzzle.is_guilds() =>
      plain(next_in_guild_study(game))
    :nothing | :undone(_) | :sampled(_) => plain(next_in_study(game))
  }
}

fn describe_fault(fault: Fault, chart: Chart) -> Text {
  match fault {
    :unfinished => {
      threads_have = chart.loose_threads().with_noun("thread has", "threads have")
      "The chart isn’t finished: {threads_have} no frame yet."
    }
    :against_row(pressed) =>
      "Your chart wouldn’t weave the row that {pressed.label()} wove. The crosses show where."
    :against_note(note, frame) =>
      "Frame {frame + 1} goes against a note: “{note_words.wording(note)}”"
    :short_of_marks(pedal, marks) => {
      frames = if marks == 0 { "no frame" } else { "only one frame" }
      "Pedal {pedal.letter} lifts {frames} in your chart, but each pedal lifts several."
    }
    :stray_pedal(pedal) =>
      "In your chart, pedal {pedal.letter} alone weaves none of the robe's rows."
    :against_robe(at) => "No pedals would weave row {at + 1} of the robe on your chart."
  }
}

// `chart` is as the undo has left it.
pub fn describe_undo(change: Change, chart: Chart) -> Text {
  match change {
    :thread(thread) if chart.threading[thread] is some(frame) =>
      "Thread {thread + 1} is back in frame {frame + 1}."
    :thread(thread) => "Thread {thread + 1} has no frame now."
    :tie(frame, pedal) if chart.ties[frame].has(pedal) =>
      "Pedal {pedal.letter} lifts frame {frame + 1} again."
    :tie(frame, pedal) => "Pedal {pedal.letter} no longer lifts frame {frame + 1}."
    :rub_out => "The rubbed-out chart is back."
  }
}

fn next_in_study(game: Game) -> Text {
  chart = game.chart
  if game.sampler.is_empty() and not game.puzzle.notes.is_empty() {
    "There isn’t enough yarn to try each pedal alone. Read the notes before you weave."
  } else if game.sampler.is_empty() {
    "Choose one pedal or several, and weave a row. The pale threads are the ones that rose."
  } else if game.yarn_left() > 0 and chart.loose_threads() == chart.width() {
    "Threads in the same frame always rise together. Weave another row to tell more of them apart."
  } else if not chart.is_complete() {
    "Read down each thread’s column. Threads that always behave alike share a frame. Any number will do."
  } else if game.sampler.any(pressed => chart.weave(pressed) != game.row(pressed)) {
    "Now mark which pedals lift each frame. A row gets a tick once your chart would weave it."
  } else if game.broken_note() is not none {
    "Your chart explains every row so far. Now use the notes to settle the rest of the pedals."
  } else {
    "Your chart explains every row so far. Check it when you’re sure of all the pedals."
  }
}

fn next_in_guild_study(game: Game) -> Text {
  chart = game.chart
  looms = game.possible_looms()
  if game.sampler.is_empty() and chart.loose_threads() == chart.width() {
    "Read the robe before you weave. Which of its rows could be each pedal’s, going by the notes?"
  } else if not chart.is_complete() {
    "Read down each thread’s column in the robe. Threads that always behave alike share a frame."
  } else if not looms.has(chart.stringing()) {
    "Give each pedal one of the robe’s rows, so that the notes hold and every row gets a tick."
  } else if looms.size > 1 {
    "Your chart is one of the possible looms. Which row would come out differently on the others?"
  } else {
    "Only one loom is possible, and you’ve charted it. Check your chart."
  }
}

fn next_in_strip(game: Game) -> Text {
  left = (game.puzzle.pattern.size - game.strip.size).with_noun("row", "rows")
  "A match, and {left} to go. Which pedals raise just the next row’s pale threads?"
}

fn plain(text: Str) -> Advice { Advice { text } }

fn good(text: Str) -> Advice { Advice { text, tone: :good } }

fn bad(text: Str) -> Advice { Advice { text, tone: :bad } }
