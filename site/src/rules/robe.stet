// What the robes of both series share.
import ./puzzle { Puzzle }

pub type Dye = indigo | madder | moss | plum | teal | walnut | midnight

pub data Robe { title: Text, story: Text, thanks: Text, dye: Dye, puzzle: Puzzle }

pub type RobeNumber = Int where it >= 1

// A puzzle that's written by hand is checked like any other, when the page is built.
pub fn surely_fair(take draft: Puzzle?) -> Puzzle {
  draft else panic("a puzzle that's written by hand isn't fair")
}

const garments: List<Text> = ["Robe", "Coat", "Kaftan", "Gown", "Mantle"]

const mishaps: List<Text> = [
  "It was shut in a cart’s door, and the cart left.",
  "A camel took an interest in it at the last well.",
  "Mice have wintered in it, and raised a family.",
  "One strip was lost at cards. The rest was won back.",
  "It stood too close to the fireworks at New Year.",
  "A child needed a tail for a kite.",
]

const thanks: List<Text> = [
  "They told me in three towns that it couldn’t be matched.",
  "My grandmother would never know, and she checks.",
  "I’ll send everyone on the road to you.",
  "I’d forgotten that it was so handsome.",
]

// Gives an invented puzzle one of these owners, a story and a dye.
pub fn robe_around(take puzzle: Puzzle, people: [Text], number: RobeNumber) -> Robe {
  Robe {
    title: "The {in_turn(people, number)}’s {in_turn(garments, number)}",
    story: in_turn(mishaps, number),
    thanks: in_turn(thanks, number),
    dye: in_turn(Dye.all, number),
    puzzle,
  }
}

// The lists have different lengths, so it's long before a combination comes round again.
fn in_turn<T: Copy>(choices: [T], number: RobeNumber) -> T { choices[number % choices.size] }
