// Makes up the guild's puzzles. A seed has to go on giving the same one, as inventing.stet says.
import random { Rng }
import ./inventing { alike_together, between, invent_note, middle_of_raised, subsets }
import ./loom { Loom }
import ./notes { Note, all_allow }
import ./pedals { Pedal, Pedals }
import ./puzzle { Puzzle }
import ./stringing { Stringing }

const fewest_looms = 8
const most_looms = 48
const most_rows = 8
const tries_for_notes = 10

pub fn invent_for_guild(edit rng: Rng) -> Puzzle {
  var pedals = List<Pedal>.filled_by(between(edit rng, 5, 6), at => Pedal.all[at])
  loop {
    rng.shuffle(edit pedals)
    notes = invent_notes(edit rng, pedals)

    // Some notes seldom make a puzzle, and some never do.
    for _ in 0..tries_for_notes {
      if attempt(edit rng, Pedals.of(pedals), notes) is some(puzzle) { return puzzle }
    }
  }
}

// Writes one note or two, about different pedals.
fn invent_notes(edit rng: Rng, pedals: [Pedal]) -> List<Note> {
  first = [2, 3, 3, 3, 4][rng.below(5)]
  second = between(edit rng, 1, 3)
  var notes: List<Note> = [invent_note(edit rng, pedals[..first])]
  if second >= 2 and first + second <= pedals.size {
    notes.push(invent_note(edit rng, pedals[first..first + second]))
  }

  notes
}

fn attempt(edit rng: Rng, pedals: Pedals, notes: [Note]) -> Puzzle? {
  // A thread that every pedal raised would never be down, and the cloth wouldn't hold together.
  allowed = subsets(pedals).filter(tied => tied != pedals and all_allow(notes, tied))
  frames = between(edit rng, 6, 8)
  ties = alike_together(rng.sample(allowed, frames))
  loom = try Loom.of(wandering_threading(edit rng, ties.size), ties)
  draft = try Puzzle.of(loom, notes, try invent_treadling(edit rng, loom, pedals))
  looms = draft.clues().possible_looms()
  if not (fewest_looms <= looms.size <= most_looms) { return none }
  if looms.any(other => has_twin_pedals(other, pedals)) { return none }

  // Any of them may be under the cloth, so that no habit of the code above favors one.
  restrung(draft, looms[rng.below(looms.size)])?.for_guild()
}

// Steps round the frames and now and then turns back, so that it's seldom its own mirror image.
fn wandering_threading(edit rng: Rng, frames: Int) -> List<Size> {
  width = between(edit rng, 13, 17)
  loop {
    var threading: List<Size> = [0], step = 1
    for thread in 1..width {
      threading.push((threading[thread - 1] + step).floor_mod(frames))
      if rng.below(4) == 0 { step = -step }
    }

    if Set.of(threading).size == frames { return threading }
  }
}

// Has a row for each pedal alone and the rest for pairs, all different and none with every thread
// up.
fn invent_treadling(edit rng: Rng, loom: Loom, pedals: Pedals) -> List<Pedals>? {
  var choices = subsets(pedals).filter(pressed => pressed.list().size <= 2)
  rng.shuffle(edit choices)
  choices.sort_by(pressed => pressed.list().size)
  var treadling = List<Pedals>()
  for pressed in choices {
    row = loom.weave(pressed)
    if row.has(false) and row.has(true) and not treadling.any(other => loom.weave(other) == row) {
      treadling.push(pressed)
    } else if pressed.list().size == 1 {
      return none
    }
  }

  rows = between(edit rng, most_rows - 1, most_rows)
  if treadling.size < rows { return none }
  treadling[..rows].sorted_by(pressed => middle_of_raised(loom, pressed))
}

fn has_twin_pedals(loom: Stringing, pedals: Pedals) -> Bool {
  rows = pedals.list().map(pedal => loom.weave(Pedals.of([pedal])))
  Set.of(rows).size < rows.size
}

// The same robe and notes, with another of their possible looms under the cloth.
pub fn restrung(puzzle: Puzzle, possible: Stringing) -> Puzzle? {
  var ties = puzzle.loom.ties
  for thread, frame in puzzle.loom.threading { ties[frame] = possible.raisers[thread] }
  loom = try Loom.of(puzzle.loom.threading, ties)
  choices = subsets(puzzle.pedals)
  var treadling = List<Pedals>()
  for row in puzzle.pattern {
    treadling.push(try choices.first_where(pressed => loom.weave(pressed) == row))
  }

  Puzzle.of(loom, puzzle.notes, treadling)
}
