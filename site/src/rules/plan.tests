import random
import ./slow_guild { as_slow, slow_plan }

// Reads looms that have a word of pedals for each thread.
fn plan_for(pedals: Str, looms: [Str]) -> (Size, Text)? {
  strung =
    looms.map(ties => Stringing { raisers: ties.words().list().map(word => Pedals.named(word)) })
  plan = try shortest_plan(strung, Pedals.named(pedals), 2)
  (plan.rows, plan.opening?.letters() else "")
}

test "one loom needs no rows" { expect plan_for("AB", ["A B"]) == (0, "") }

test "a tie goes to fewer pedals, and then by the alphabet" {
  expect plan_for("ABC", ["A B C", "A C B"]) == (1, "B")
  expect plan_for("ABCD", ["A B C D", "B A C D", "A B D C", "B A D C"]) == (1, "AC")
}

test "the second row may depend on how the first came out" {
  expect plan_for("ABC", ["A", "AB", "-", "C"]) == (2, "A")
}

test "there's no plan if it would take too many rows" {
  expect plan_for("ABC", ["A", "AB", "-", "C", "BC"]) is none
}

test "on small looms of any kind, the plan is the one that the slow model finds" {
  set_time_limit(120s)
  pedals = Pedals.named("ABCD")
  ties = presses.filter(tied => pedals.includes(tied))
  var rng = random.new(1), lengths = Set<Size>()
  for _ in 0..300 {
    drawn = List.filled_by(1 + rng.below(8), _ => Stringing { raisers: rng.sample(ties, 2) })
    looms = Set.of(drawn).keys()
    plan = shortest_plan(looms, pedals, 4) else panic("each pedal alone would tell them apart")
    expect (plan.rows, plan.opening?.letters() else "")
      == slow_plan(looms.map(loom => as_slow(loom, 4)))
    lengths.add(plan.rows)
  }

  expect lengths.size >= 4
}
