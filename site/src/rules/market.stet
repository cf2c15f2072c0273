// The robes that come in from the market once the village's are done. There's no end to them, and
// a robe's number is its seed, so everyone gets the same ones.
import random
import ./invent { invent }
import ./puzzle { Puzzle }
import ./robes { Dye, Robe, village }

pub type RobeNumber = Int where it >= 1

const owners: List<Text> = [
  "Beekeeper", "Cartographer", "Juggler", "Salt Trader", "Bell Ringer", "Astronomer", "Falconer",
  "Tea Seller", "Glassblower", "Storyteller", "Lamplighter", "Well Digger", "Piper",
]

const garments: List<Text> = ["Robe", "Coat", "Kaftan", "Gown", "Mantle"]

const mishaps: List<Text> = [
  "It was shut in a cart’s door, and the cart left.",
  "A camel took an interest in it at the last well.",
  "Mice have wintered in it, and raised a family.",
  "One strip was lost at cards. The rest was won back.",
  "It stood too close to the fireworks at New Year.",
  "A child needed a tail for a kite.",
]

const thanks: List<Text> = [
  "They told me in three towns that it couldn’t be matched.",
  "My grandmother would never know, and she checks.",
  "I’ll send everyone on the road to you.",
  "I’d forgotten that it was so handsome.",
]

pub fn robe_numbered(number: RobeNumber) -> Robe {
  if village.get(number - 1) is some(robe) { return robe }
  var rng = random.new(number)
  robe_around(invent(edit rng), owners, number)
}

// Gives an invented puzzle one of these owners, a story and a dye.
pub fn robe_around(take puzzle: Puzzle, people: [Text], number: RobeNumber) -> Robe {
  Robe {
    title: "The {in_turn(people, number)}’s {in_turn(garments, number)}",
    story: in_turn(mishaps, number),
    thanks: in_turn(thanks, number),
    dye: in_turn(Dye.all, number),
    puzzle,
  }
}

// The robes to offer: the first `standing` ones, any others that are in hand, and one new one.
pub fn on_offer(in_hand: [RobeNumber], standing: Size = village.size) -> List<RobeNumber> {
  var numbers = List<RobeNumber>.filled_by(standing, at => at + 1)
  for number in in_hand {
    if not numbers.has(number) { numbers.push(number) }
  }

  var fresh = standing + 1
  while numbers.has(fresh) { fresh += 1 }
  numbers.push(fresh)
  numbers.sorted()
}

// The lists have different lengths, so it's long before a combination comes round again.
fn in_turn<T: Copy>(choices: [T], number: RobeNumber) -> T { choices[number % choices.size] }
