// What making up a puzzle takes, for the market or the guild. None of it has to be trusted, since
// `Puzzle.of` turns down an unfair one.
//
// Saved games are replayed on these puzzles, so a seed has to go on giving the same one. Even an
// extra draw from `rng` would change it, which town.tests or guild.tests would notice.
import random { Rng }
import ./loom { Loom }
import ./notes { Note }
import ./pedals { Pedal, Pedals }

// Stet promises that `Rng.below` draws the same numbers in every release, but not `Rng.between`.
pub fn between(edit rng: Rng, low: Int, high: Int) -> Int { low + rng.below(high - low + 1) }

pub fn invent_note(edit rng: Rng, group: [Pedal]) -> Note {
  match group.sorted_by(pedal => Int(pedal))[..] {
    [p, q] => :opposite(p, q)
    [p, q, r] => match rng.below(4) {
      0 => :overlap(p, q, r)
      1 => :difference(p, q, r)
      else => :apart(p, q, r)
    }
    [p, q, r, s] => :shared_out(p, q, r, s)
    else => panic("no note is about {group.size} pedals")
  }
}

// Every way to choose one or more of these pedals.
pub fn subsets(pedals: Pedals) -> List<Pedals> {
  var found: List<Pedals> = [Pedals {}]
  for pedal in pedals.list() {
    found.append(found.map(subset => Pedals.of(subset.list() + [pedal])))
  }

  found.filter(subset => not subset.is_empty())
}

// Orders the frames so that neighbors tend to rise together, which makes shapes and not speckles.
pub fn alike_together(take ties: List<Pedals>) -> List<Pedals> {
  for at in 1..ties.size {
    before = ties[at - 1]
    ties[at..].sort_by(tied => Pedal.all.count(pedal => tied.has(pedal) != before.has(pedal)))
  }

  ties
}

// The average of the raised frames' numbers, in hundredths.
pub fn middle_of_raised(loom: Loom, pressed: Pedals) -> Int {
  raised = loom.threading.filter(frame => loom.ties[frame].overlaps(pressed))
  100 * raised.sum(frame => Int(frame)) / raised.size
}
