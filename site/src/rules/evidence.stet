// All that follows from a guild robe's clues. It's made from nothing else, so it's the same
// whichever of its looms is under the cloth.
import ./clues { Clues }
import ./plan { is_enough, shortest_plan }
import ./stringing { Stringing }

const most_yarn = 2

pub type Evidence {
  pub readonly clues: Clues,
  pub readonly looms: List<Stringing>,
  pub readonly yarn: Size,
}
  // Every possible loom is listed once, and nothing else is.
  claim every loom: Stringing { @looms.has(loom) == @clues.allow(loom) }
  claim @looms.all_distinct(loom => loom)

  // The yarn is the fewest rows that are sure to leave one of them.
  claim is_enough(@yarn, @looms, @clues.pedals)
  claim every fewer in 0..@yarn { not is_enough(fewer, @looms, @clues.pedals) }

// It's none if the looms would take more yarn than the guild gives.
pub fn Evidence.of(clues: Clues) -> Evidence? {
  require every row in clues.rows { row.size == clues.width }
  claim if result is some(evidence) { identical(evidence.clues, clues) }

  looms = clues.possible_looms()
  plan = try shortest_plan(looms, clues.pedals, most_yarn)
  Evidence { clues, looms, yarn: plan.rows }
}
