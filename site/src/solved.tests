// The robes that the page's tests play, and their solutions.
import ./rules/robe { RobeNumber }
import ./rules/series { RobeId }

pub fn in_town(number: RobeNumber) -> RobeId { RobeId { series: :town, number } }

pub fn in_guild(number: RobeNumber) -> RobeId { RobeId { series: :guild, number } }

// A right chart and the pedals for the strip, in the shorthand of `Puzzle.drafted`.
pub data Solved { id: RobeId, threading: Text, ties: Text, treadling: Text }

pub const coat = Solved {
  id: in_town(1),
  threading: "212343212",
  ties: "A AB BC C",
  treadling: "AB A B C BC",
}

// This has its frames in another order than the loom's, which mustn't matter.
pub const renumbered_coat = Solved { ..coat, threading: "141232141", ties: "AB BC C A" }

pub const wrap = Solved {
  id: in_town(2),
  threading: "3212341432123",
  ties: "AD AB BC CD",
  treadling: "A B C D AD B",
}

pub const smock = Solved {
  id: in_guild(1),
  threading: "21234543212",
  ties: "AC A AD BD BC",
  treadling: "D A C BC B BD",
}

pub const cloak = Solved {
  id: in_guild(2),
  threading: "1234345656712",
  ties: "AC BCE E DE D ABD ABDE",
  treadling: "C A AC B D BD E",
}

// Any other robe's, read from its puzzle.
pub fn solution_of(id: RobeId) -> Solved {
  puzzle = id.robe().puzzle
  Solved {
    id,
    threading: puzzle.loom.threading.map(frame => "{frame + 1}").join(""),
    ties: puzzle.loom.ties.map(tied => tied.letters()).join(" "),
    treadling: puzzle.treadling.map(pressed => pressed.letters()).join(" "),
  }
}
