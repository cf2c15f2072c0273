import ../helpers { charted, charted_game, guild_game, mark_chart, new_game }

test "a fault that the player could have seen costs nothing" {
  (threading, ties, fault) = each(
    ("1234.", "AD AB BC CD", Fault.unfinished),
    ("12343", "AD AB BC CD", Fault.against_row(Pedals.named("A"))),
    ("12341", "AD ABD BC CD", Fault.against_note(:opposite(:b, :d), 1)),
    ("12341", "AD AB BC D", Fault.short_of_marks(:c, 1)),
    ("12341", "AD AD BC D", Fault.short_of_marks(:b, 1)),
  )
  var game = new_game()
  game.weave_sample(Pedals.named("A"))
  mark_chart(edit game, threading, ties)
  game.check_chart()
  expect game.news == :chart_faulted(fault)
  expect game.stage == :studying and game.sampler.size == 1 and not game.was_chart_returned
}

test "a wrong guess costs the row that disproves it, and only once" {
  var game = new_game()
  mark_chart(edit game, "12341", "ACD AB BC D")
  game.check_chart()
  expect game.news == :chart_returned(:c) and game.was_chart_returned
  game.check_chart()
  expect game.sampler == [Pedals.named("C")]
}

// The loom's two frames rise together, so one frame will do for both.
test "a chart that fits is accepted, even if a pedal has only one mark" {
  var game = Game(Puzzle.drafted("12", "A A", [], "A") else panic("unfair"))
  mark_chart(edit game, "11", "A -")
  game.check_chart()
  expect game.news == :chart_accepted
}

test "an accepted chart can't be changed, and costs no more yarn" {
  var game = charted_game()
  mark_chart(edit game, "11111", "A - - -")
  game.weave_sample(Pedals.named("A"))
  expect game.stage == :weaving and game.sampler.is_empty()
  expect game.chart == charted("43214", "CD BC AB AD")
}

// If it had threads, the fourth frame would break the note that B and D are opposites.
test "a frame with no threads goes against no note" {
  var game = new_game()
  mark_chart(edit game, "12331", "AD AB BC BCD")
  expect game.broken_note() is none
  game.check_chart()
  expect game.news == :chart_returned(:b) and game.sampler == [Pedals.named("B")]
}

test "the frame that's blamed is one with threads, even if an empty one comes first" {
  var game = new_game()
  mark_chart(edit game, "22342", "- AB BC C")
  game.check_chart()
  expect game.news == :chart_faulted(:against_note(:opposite(:b, :d), 3))
    and game.sampler.is_empty()
}

test "on a guild robe, two more faults cost nothing, and come after the others" {
  (rows, ties, fault) = each(
    ("", "AC AC AD BD BC", Fault.stray_pedal(:c)),
    ("", "AC AC AD BD BCD", Fault.stray_pedal(:c)),
    ("", "ACD AC AD BD BCD", Fault.stray_pedal(:c)),
    ("", "AC A AD BD BCD", Fault.against_robe(0)),
    ("", "AD A A BD BCD", Fault.short_of_marks(:c, 1)),
    ("", "AC AC AD BD ABC", Fault.against_note(:opposite(:a, :b), 4)),
    ("C", "AC AC AD BD BC", Fault.against_row(Pedals.named("C"))),
    ("", "ACD A A B BCD", Fault.against_robe(0)),
    ("", "A A ACD BCD B", Fault.against_robe(2)),
  )
  var game = guild_game(1, rows)
  mark_chart(edit game, "21234543212", ties)
  game.check_chart()
  expect game.news == :chart_faulted(fault)
  expect game.sampler == guild_game(1, rows).sampler and not game.was_chart_returned
}

test "the same chart is paid for on a robe that isn't the guild's" {
  puzzle = Puzzle.drafted("21234543212", "AC A AD BD BC", [:opposite(:a, :b)], "D A C BC B BD")
  var game = Game(puzzle else panic("unfair"))
  mark_chart(edit game, "21234543212", each("AC AC AD BD BC", "AC A AD BD BCD"))
  game.check_chart()
  expect game.was_chart_returned and game.sampler.size == 1
}
