// The village's seven robes, which bring in the kinds of note one at a time.
import ./puzzle { Puzzle }
import ./robe { Robe, surely_fair }

pub const village: List<Robe> = [
  Robe {
    title: "The Ferryman’s Coat",
    story: "A boathook took one strip clean off. The loom that wove it still stands in the corner.",
    thanks: "Thirty years I’ve worn it, and I can’t tell you which strip is yours.",
    dye: :indigo,
    puzzle: surely_fair(Puzzle.drafted("212343212", "A AB BC C", [], "AB A B C BC")),
  },
  Robe {
    title: "The Baker’s Wrap",
    story: "She leaned on the oven door. This loom has four pedals, but there’s yarn for only two rows.",
    thanks: "There’s a loaf on your step. There’ll be another tomorrow.",
    dye: :madder,
    puzzle: surely_fair(
      Puzzle.drafted(
        "3212341432123",
        "AD AB BC CD",
        [:opposite(:a, :c), :opposite(:b, :d)],
        "A B C D AD B",
      )
    ),
  },
  Robe {
    title: "The Goatherd’s Mantle",
    story: "He hung it on the fence for five minutes. The goat shows no remorse.",
    thanks: "She looked at it this morning as if she’d seen a ghost.",
    dye: :moss,
    puzzle: surely_fair(
      Puzzle.drafted("2123456543212", "AD A ABC ABCD BD B", [:overlap(:a, :b, :c)], "D A C B CD BD")
    ),
  },
  Robe {
    title: "The Midwife’s Gown",
    story: "She tore off a strip one night, when it was needed. Try two pedals at once on this loom.",
    thanks: "The strip went to a girl, seven pounds. They’re keeping it.",
    dye: :plum,
    puzzle: surely_fair(
      Puzzle.drafted("212345676543212", "AD A B BD CD C D", [:apart(:a, :b, :c)], "BC A B C D AC B")
    ),
  },
  Robe {
    title: "The Pearl Diver’s Robe",
    story: "Salt and sun have rotted the strip that she always leaves on top.",
    thanks: "It’s the first warm thing I touch when I come up. Thank you.",
    dye: :teal,
    puzzle: surely_fair(
      Puzzle.drafted(
        "123432565234321",
        "ABD ABE BCE BCD ACD ACE",
        [:difference(:a, :b, :c), :opposite(:d, :e)],
        "D A E B C E AD",
      )
    ),
  },
  Robe {
    title: "The Judge’s Robe",
    story: "Moths got in over the summer recess, and the court sits on Monday.",
    thanks: "Having examined the evidence, I find no seam.",
    dye: :walnut,
    puzzle: surely_fair(
      Puzzle.drafted(
        "32123456765432123",
        "AF AB BC CD DE EF F",
        [:apart(:a, :c, :e), :apart(:b, :d, :f)],
        "A B C D E F AD CF",
      )
    ),
  },
  Robe {
    title: "The Old Weaver’s Own",
    story: "She unpicked this strip herself, and left you three rows of yarn for six pedals.",
    thanks: "I only covered them so that you’d learn to look at the cloth. The looms are yours.",
    dye: :midnight,
    puzzle: surely_fair(
      Puzzle.drafted(
        "12341567876514321",
        "AE AF BF BE CE CF DF DE",
        [:shared_out(:a, :b, :c, :d), :opposite(:e, :f)],
        "A AB BC CD D F AC DE",
      )
    ),
  },
]
