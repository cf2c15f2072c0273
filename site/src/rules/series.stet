// The two series of robes, each of which is numbered from 1.
import json { Json }
import ./guild { guild_robe }
import ./robe { Robe, RobeNumber }
import ./town { town_robe }
import ./village { village }

// The town's robes are the village's and then the market's.
pub table Series | title: Str           | prefix: Str | newcomer: Str {
  town           | "Village and market" | ""          | "New from the market"
  guild          | "The guild"          | "G"         | "New from the guild"
}

pub Series is Json

// How many of its first robes are always on offer.
pub fn Series.standing(self) -> Size {
  if self == :town { village.size } else { 0 }
}

// The robes to offer: the standing ones, any others that are in hand, and one new one.
pub fn Series.on_offer(self, in_hand: [RobeId]) -> List<RobeId> {
  var numbers = List<RobeNumber>.filled_by(@standing(), at => at + 1)
  for id in in_hand {
    if id.series == self and not numbers.has(id.number) { numbers.push(id.number) }
  }

  var fresh = @standing() + 1
  while numbers.has(fresh) { fresh += 1 }
  numbers.push(fresh)
  numbers.sorted().map(number => RobeId { series: self, number })
}

pub data RobeId { series: Series, number: RobeNumber }

pub fn RobeId.robe(self) -> Robe {
  match @series {
    :town => town_robe(@number)
    :guild => guild_robe(@number)
  }
}

pub fn RobeId.label(self) -> Text { "{@series.prefix}{@number}" }

test "the town offers the village's robes, those in hand and one new one" {
  in_hand = [11, 2, 8, 8].map(number => RobeId { series: :town, number })
  expect Series.town.on_offer([]).map(id => id.number) == [1, 2, 3, 4, 5, 6, 7, 8]
  expect Series.town.on_offer(in_hand).map(id => id.number) == [1, 2, 3, 4, 5, 6, 7, 8, 9, 11]
}

test "the guild offers the robes in hand and one new one, whatever is in hand in the town" {
  in_hand = [(Series.guild, 3), (Series.town, 2), (Series.guild, 1), (Series.town, 8)].map(
    ((series, number)) => RobeId { series, number }
  )
  expect Series.guild.on_offer([]).map(id => id.label()) == ["G1"]
  expect Series.guild.on_offer(in_hand).map(id => id.label()) == ["G1", "G2", "G3"]
  expect Series.town.on_offer(in_hand).map(id => id.label()).join("") == "123456789"
}
