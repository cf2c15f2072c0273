// Makes up the market's puzzles. A seed has to go on giving the same one, as inventing.stet says.
import random { Rng }
import ./inventing { alike_together, between, invent_note, middle_of_raised, subsets }
import ./loom { Loom }
import ./notes { Note, all_allow }
import ./pedals { Pedal, Pedals }
import ./puzzle { Puzzle }

const pattern_rows = 7

pub fn invent_for_market(edit rng: Rng) -> Puzzle {
  var pedals = List<Pedal>.filled_by(between(edit rng, 5, 6), at => Pedal.all[at])
  rng.shuffle(edit pedals)
  notes = invent_notes(edit rng, pedals)
  loop {
    if attempt(edit rng, Pedals.of(pedals), notes) is some(puzzle) { return puzzle }
  }
}

// Splits five or six pedals into two groups, with a note about each.
fn invent_notes(edit rng: Rng, pedals: [Pedal]) -> List<Note> {
  sizes = if pedals.size == 5 { (3, 2) } else { [(3, 3), (3, 3), (4, 2), (3, 2)][rng.below(4)] }
  (first, second) = sizes
  [invent_note(edit rng, pedals[..first]), invent_note(edit rng, pedals[first..first + second])]
}

fn attempt(edit rng: Rng, pedals: Pedals, notes: [Note]) -> Puzzle? {
  allowed = subsets(pedals).filter(tied => all_allow(notes, tied))
  frames = between(edit rng, 6, 8)
  ties = alike_together(rng.sample(allowed, frames))
  loom = try Loom.of(mirrored_threading(edit rng, ties.size), ties)
  puzzle = try Puzzle.of(loom, notes, try invent_treadling(edit rng, loom, pedals))
  if puzzle.pedals == pedals { puzzle } else { none }
}

// Runs through the frames to the middle thread, bouncing off the first and the last, and then back.
fn mirrored_threading(edit rng: Rng, frames: Int) -> List<Size> {
  half_width = between(edit rng, 8, 9)
  lead_in = between(edit rng, 0, half_width - frames)
  half =
    List<Size>.filled_by(half_width, at => frames - 1 - (frames - 1 - (at - lead_in).abs()).abs())
  half + half.reversed()[1..]
}

// Picks different rows that are neither too bare nor too full, and orders them so that the raised
// frames drift from one end to the other. That draws diamonds.
fn invent_treadling(edit rng: Rng, loom: Loom, pedals: Pedals) -> List<Pedals>? {
  var choices = subsets(pedals).filter(pressed => pressed.list().size <= 3)
  rng.shuffle(edit choices)
  choices.sort_by(pressed => pressed.list().size / 3)
  var treadling = List<Pedals>()
  for pressed in choices {
    row = loom.weave(pressed)
    is_balanced = row.size <= 6 * row.count(is_up => is_up) <= 4 * row.size
    if is_balanced and not treadling.any(other => loom.weave(other) == row) {
      treadling.push(pressed)
    }
  }

  if treadling.size < pattern_rows { return none }
  treadling[..pattern_rows].sorted_by(pressed => middle_of_raised(loom, pressed))
}
