// The looms that are still possible on a guild robe, and asking the guild how to tell them apart.
part of game

// The looms that are still possible. Only a guild robe has any.
pub fn Game.possible_looms(self) -> List<Stringing> {
  claim result.all_distinct(loom => loom)
  claim every loom: Stringing {
    result.has(loom)
      == (@puzzle.evidence is some(evidence)
        and evidence.clues.allow(loom)
        and every pressed in @sampler { loom.weave(pressed) == @row(pressed) })
  }

  evidence = @puzzle.evidence else return []
  hidden = @puzzle.loom.stringing()
  evidence.looms.filter(loom => @sampler.all(pressed => loom.weaves_like(hidden, pressed)))
}

pub fn Game.can_ask_guild(self) -> Bool { @stage == :studying and @possible_looms().size > 1 }

// The news leaves out the answer, so that replaying a save doesn't plan again for each question.
pub fn Game.ask_guild(edit self) {
  claim if old @can_ask_guild() {
    identical(self, Game { ..old self, was_guild_asked: true, news: :guild_asked })
  } else {
    identical(self, old self)
  }

  if not @can_ask_guild() { return }
  @was_guild_asked = true
  @news = :guild_asked
}

// The first row of a shortest plan from here, however much yarn is left.
pub fn Game.guild_answer(self) -> Pedals {
  proved require @can_ask_guild()
  claim never panics except ["deep recursion"]
  claim every rows: Int {
    if is_enough(rows, @possible_looms(), @puzzle.pedals) {
      opens_plan(result, rows, @possible_looms(), @puzzle.pedals)
    }
  }

  looms = @possible_looms()
  evidence = @puzzle.evidence else panic("only a guild robe has possible looms")
  proof enough_for_fewer(evidence.yarn, looms, evidence.looms, @puzzle.pedals)
  plan = shortest_plan(looms, @puzzle.pedals, evidence.yarn)
    else panic("the yarn was enough for all of the looms")
  opening = plan.opening else panic("several looms take a row")
  prove every rows: Int {
    if is_enough(rows, looms, @puzzle.pedals) { opens_plan(opening, rows, looms, @puzzle.pedals) }
  } by {
    if rows >= plan.rows { more_rows_are_enough(plan.rows, rows, looms, @puzzle.pedals) }
  }

  opening
}
