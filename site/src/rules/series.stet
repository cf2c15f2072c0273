// The two series of robes, each of which is numbered from 1.
import json { Json }
import ./guild { guild_robe }
import ./market { RobeNumber, robe_numbered }
import ./robes { Robe, village }

// The town's robes are the village's and then the market's.
pub table Series | title: Str           | prefix: Str | newcomer: Str {
  town           | "Village and market" | ""          | "New from the market"
  guild          | "The guild"          | "G"         | "New from the guild"
}

pub Series is Json

// How many of its first robes are always on offer.
pub fn Series.standing(self) -> Size {
  if self == :town { village.size } else { 0 }
}

pub fn Series.on_offer(self, in_hand: [RobeId]) -> List<RobeId> {
  numbers = in_hand.filter(id => id.series == self).map(id => id.number)
  market.on_offer(numbers, standing: @standing()).map(number => RobeId { series: self, number })
}

pub data RobeId { series: Series, number: RobeNumber }

pub fn RobeId.robe(self) -> Robe {
  match @series {
    :town => robe_numbered(@number)
    :guild => guild_robe(@number)
  }
}

pub fn RobeId.label(self) -> Text { "{@series.prefix}{@number}" }

test "the guild offers the robes in hand and one new one, whatever is in hand in the town" {
  in_hand = [(Series.guild, 3), (Series.town, 2), (Series.guild, 1), (Series.town, 8)].map(
    ((series, number)) => RobeId { series, number }
  )
  expect Series.guild.on_offer([]).map(id => id.label()) == ["G1"]
  expect Series.guild.on_offer(in_hand).map(id => id.label()) == ["G1", "G2", "G3"]
  expect Series.town.on_offer(in_hand).map(id => id.label()).join("") == "123456789"
}
