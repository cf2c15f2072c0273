// The three seals that a mended robe can earn.
import ./game { Game }

pub table Seal | title: Str | earned_by: Str {
  thrift       | "Thrift"   | "Borrow no yarn"
  insight      | "Insight"  | "Have no chart proved wrong by the loom"
  care         | "Care"     | "Unpick no row of the strip"
}

pub fn Seal.caption(self, game: Game) -> Text {
  is_lost_by_asking = self == :insight and game.puzzle.is_guilds()
  if is_lost_by_asking { "{@earned_by}, and don’t ask the guild" } else { @earned_by }
}

pub fn is_earned(seal: Seal, game: Game) -> Bool {
  claim if result { game.stage == :sewn }
  claim if game.stage == :sewn {
    result == match seal {
      :thrift => game.sampler.size <= game.puzzle.yarn()
      :insight => not game.was_chart_returned and not game.was_guild_asked
      :care => not game.was_row_flawed
    }
  }

  game.stage == :sewn and match seal {
    :thrift => game.yarn_borrowed() == 0
    :insight => game.has_insight()
    :care => not game.was_row_flawed
  }
}
