// The guild's robes, whose cloth is the evidence. There's no end to them, and everyone gets the
// same ones.
import random
import ./invent_guild { invent_for_guild }
import ./puzzle { Puzzle }
import ./robe { Robe, RobeNumber, robe_around, surely_fair }

const members: List<Text> = [
  "Dyer", "Fuller", "Carder", "Spinner", "Warden", "Shearer", "Draper", "Reed Maker", "Wool Comber",
  "Silk Thrower", "Beadle",
]

pub fn guild_robe(number: RobeNumber) -> Robe {
  if first_robes.get(number - 1) is some(robe) { return robe }

  // The market has the positive seeds.
  var rng = random.new(-number)
  robe_around(invent_for_guild(edit rng), members, number)
}

const first_robes: List<Robe> = [
  Robe {
    title: "The Apprentice’s Smock",
    story: "The guild cut this strip out on purpose. They say that the cloth will tell you the rest.",
    thanks: "You looked before you wove. It took me two years to learn that.",
    dye: :teal,
    puzzle: surely_fair(
      Puzzle.drafted("21234543212", "AC A AD BD BC", [:opposite(:a, :b)], "D A C BC B BD")
        ?.for_guild()
    ),
  },
  Robe {
    title: "The Journeyman’s Cloak",
    story: "It’s been three years on the road, and one strip stayed on a thorn.",
    thanks: "I’ve seen forty workshops, and none that wasted less.",
    dye: :madder,
    puzzle: surely_fair(
      Puzzle.drafted(
        "1234345656712",
        "AC BCE E DE D ABD ABDE",
        [:difference(:a, :b, :c)],
        "C A AC B D BD E",
      )?.for_guild()
    ),
  },
]
