// The village's seven robes, which bring in the kinds of note one at a time.
import ./notes { Note }
import ./puzzle { Puzzle }

pub type Dye = indigo | madder | moss | plum | teal | walnut | midnight

pub data Robe { title: Text, story: Text, thanks: Text, dye: Dye, puzzle: Puzzle }

fn drafted(threading: Str, ties: Str, treadling: Str, notes: [Note]) -> Puzzle {
  Puzzle.drafted(threading, ties, notes, treadling) else panic("a village puzzle isn't fair")
}

pub const village: List<Robe> = [
  Robe {
    title: "The Ferryman’s Coat",
    story: "A boathook took one strip clean off. The loom that wove it still stands in the corner.",
    thanks: "Thirty years I’ve worn it, and I can’t tell you which strip is yours.",
    dye: :indigo,
    puzzle: drafted("212343212", "A AB BC C", "AB A B C BC", []),
  },
  Robe {
    title: "The Baker’s Wrap",
    story: "She leaned on the oven door. This loom has four pedals, but there’s yarn for only two rows.",
    thanks: "There’s a loaf on your step. There’ll be another tomorrow.",
    dye: :madder,
    puzzle: drafted("3212341432123", "AD AB BC CD", "A B C D AD B", [
      :opposite(:a, :c), :opposite(:b, :d),
    ]),
  },
  Robe {
    title: "The Goatherd’s Mantle",
    story: "He hung it on the fence for five minutes. The goat shows no remorse.",
    thanks: "She looked at it this morning as if she’d seen a ghost.",
    dye: :moss,
    puzzle: drafted("2123456543212", "AD A ABC ABCD BD B", "D A C B CD BD", [:overlap(:a, :b, :c)]),
  },
  Robe {
    title: "The Midwife’s Gown",
    story: "She tore off a strip one night, when it was needed. Try two pedals at once on this loom.",
    thanks: "The strip went to a girl, seven pounds. They’re keeping it.",
    dye: :plum,
    puzzle: drafted("212345676543212", "AD A B BD CD C D", "BC A B C D AC B", [:apart(:a, :b, :c)]),
  },
  Robe {
    title: "The Pearl Diver’s Robe",
    story: "Salt and sun have rotted the strip that she always leaves on top.",
    thanks: "It’s the first warm thing I touch when I come up. Thank you.",
    dye: :teal,
    puzzle: drafted("123432565234321", "ABD ABE BCE BCD ACD ACE", "D A E B C E AD", [
      :difference(:a, :b, :c), :opposite(:d, :e),
    ]),
  },
  Robe {
    title: "The Judge’s Robe",
    story: "Moths got in over the summer recess, and the court sits on Monday.",
    thanks: "Having examined the evidence, I find no seam.",
    dye: :walnut,
    puzzle: drafted("32123456765432123", "AF AB BC CD DE EF F", "A B C D E F AD CF", [
      :apart(:a, :c, :e), :apart(:b, :d, :f),
    ]),
  },
  Robe {
    title: "The Old Weaver’s Own",
    story: "She unpicked this strip herself, and left you three rows of yarn for six pedals.",
    thanks: "I only covered them so that you’d learn to look at the cloth. The looms are yours.",
    dye: :midnight,
    puzzle: drafted("12341567876514321", "AE AF BF BE CE CF DF DE", "A AB BC CD D F AC DE", [
      :shared_out(:a, :b, :c, :d), :opposite(:e, :f),
    ]),
  },
]
