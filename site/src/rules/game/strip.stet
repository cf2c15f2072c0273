// Weaving the missing strip, and sewing it in.
part of game

// Any pedals will do, so long as the row comes out like the robe's. One that doesn't isn't kept.
pub fn Game.weave_strip(edit self, pressed: Pedals) {
  spec is_tried = old @stage == :weaving and can_press(old @puzzle.pedals, pressed)
  spec is_match = is_tried and old (@row(pressed) == @puzzle.pattern[@strip.size])
  claim @strip == if is_match { old @strip + [pressed] } else { old @strip }
  claim @sampler == old @sampler and @was_chart_returned == old @was_chart_returned
  claim @was_guild_asked == old @was_guild_asked and @steps == old @steps
  claim if not is_tried { identical(self, old self) }
  claim if is_tried {
    @news == if is_match { News.row_matched(pressed) } else { :row_flawed(pressed) }
  }

  // Only a row that doesn't match loses the seal for care, and only the player sews the strip in.
  claim @was_row_flawed == (old @was_row_flawed or (is_tried and not is_match))
  claim if is_tried { @stage != :sewn }

  if @stage != :weaving or not can_press(@puzzle.pedals, pressed) { return }
  if @row(pressed) != @puzzle.pattern[@strip.size] {
    @was_row_flawed = true
    @news = :row_flawed(pressed)
    return
  }

  @strip.push(pressed)
  @news = :row_matched(pressed)
  if @strip.size == @puzzle.pattern.size { @stage = :woven }
}

pub fn Game.sew(edit self) {
  claim @stage == if old @stage == :woven { Stage.sewn } else { old @stage }
  claim identical(self, Game { ..old self, stage: @stage })

  if @stage == :woven { @stage = :sewn }
}

// However the game has gone so far, some pedals weave the next row of the strip.
pub proof fn never_stuck(game: Game) {
  require game.stage == :weaving
  claim any pressed: Pedals {
    can_press(game.puzzle.pedals, pressed)
      and game.row(pressed) == game.puzzle.pattern[game.strip.size]
  }
}

// The new strip, as the loom weaves it from the pedals that the player pressed.
pub fn Game.strip_rows(self) -> List<Row> {
  // What's sewn into the robe matches its neighbors.
  claim if @stage == :sewn { result == @puzzle.pattern }

  @strip.map(pressed => @row(pressed))
}
