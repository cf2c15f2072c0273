// The town's robes: the village's, and then those that come in from the market. There's no end to
// those, and a robe's number is its seed, so everyone gets the same ones.
import random
import ./invent_market { invent_for_market }
import ./robe { Robe, RobeNumber, robe_around }
import ./village { village }

const owners: List<Text> = [
  "Beekeeper", "Cartographer", "Juggler", "Salt Trader", "Bell Ringer", "Astronomer", "Falconer",
  "Tea Seller", "Glassblower", "Storyteller", "Lamplighter", "Well Digger", "Piper",
]

pub fn town_robe(number: RobeNumber) -> Robe {
  if village.get(number - 1) is some(robe) { return robe }
  var rng = random.new(number)
  robe_around(invent_for_market(edit rng), owners, number)
}
