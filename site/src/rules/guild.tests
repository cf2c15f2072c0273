import crc
import tasks
import ./evidence { Evidence }
import ./game { Game }
import ./helpers { picture, shorthand }
import ./invent_guild { restrung }
import ./pedals { Pedals }
import ./slow_guild { as_slow, slow_looms, slow_plan }

fn evidence_of(puzzle: Puzzle) -> Evidence { puzzle.evidence else panic("it isn't the guild's") }

test "G1 has 4 possible looms and yarn for 1, and G2 has 12 and yarn for 2" {
  expect first_robes.map(robe => (evidence_of(robe.puzzle).looms.size, robe.puzzle.yarn()))
    == [(4, 1), (12, 2)]
  expect picture(first_robes[0].puzzle.pattern[0]) == "...##.##..."
}

fn keeps_the_limits(puzzle: Puzzle) -> Bool {
  rows = puzzle.pattern
  alone = puzzle.pedals.list().map(pedal => puzzle.loom.weave(Pedals.of([pedal])))
  5 <= alone.size <= 6
    and 1 <= puzzle.notes.size <= 2
    and 8 <= evidence_of(puzzle).looms.size <= 48
    and 1 <= puzzle.yarn() <= 2
    and puzzle.loom.width() <= 17
    and puzzle.loom.ties.size <= 8
    and Set.of(rows).size == rows.size <= 8
    and rows.any(row => not alone.has(row))
    and evidence_of(puzzle).looms.all(loom => Set.of(as_slow(loom, alone.size)).size == alone.size)
    and rows.all(row => row.has(true) and row.has(false))
    and every thread in 0..puzzle.loom.width() {
      rows.any(row => row[thread]) and rows.any(row => not row[thread])
    }
}

test "G3 to G300 keep the limits" {
  set_time_limit(120s)
  expect keeps_the_limits(guild_robe(each(3..=300)).puzzle)
}

// A test's CPU time is reckoned from its calls and loop passes, so it's the same on any machine.
test "each of G3 to G102 is ready to play within a second" {
  set_time_limit(120s)
  number: RobeNumber = each(3..=102)
  looms = tasks.isolated(limits: tasks.Limits { cpu: :total(1s) }, () => {
    Game(guild_robe(number).puzzle).possible_looms().size
  })

  expect looms >= 8
}

test "any later number has a robe that keeps the limits, and always the same one" (
  number: RobeNumber,
) {
  set_time_limit(120s)
  robe = guild_robe(number)
  expect robe == guild_robe(number) and (number <= 2 or keeps_the_limits(robe.puzzle))
}

// Numbers the frames in the order that they're met, so that only which threads share one matters.
fn renumbered(threading: [Size]) -> List<Size?> { threading.map(frame => threading.find(frame)) }

test "G3 to G102 are varied" {
  set_time_limit(120s)
  puzzles = List.filled_by(100, at => guild_robe(at + 3).puzzle)
  notes = puzzles.flat_map(puzzle => puzzle.notes)
  expect Set.of(puzzles.map(puzzle => puzzle.pedals.list().size)).size == 2
  expect notes.any(note => note is :opposite(..))
    and notes.any(note => note is :overlap(..))
    and notes.any(note => note is :difference(..))
    and notes.any(note => note is :apart(..))
    and notes.any(note => note is :shared_out(..))
  threadings = puzzles.map(puzzle => puzzle.loom.threading)
  expect threadings.count(it => renumbered(it) != renumbered(it.reversed())) >= 50
  expect Set.of(puzzles.map(puzzle => puzzle.pattern.sorted())).size == 100
}

test "the looms, the yarn and the guild's first answer are the slow model's" {
  set_time_limit(300s)
  game = Game(guild_robe(each(1..=102)).puzzle)
  slow = slow_looms(game.puzzle.clues())
  pedals = game.puzzle.pedals.list().size
  expect game.possible_looms().map(loom => as_slow(loom, pedals)).sorted() == slow
  expect (game.puzzle.yarn(), game.guild_answer().letters()) == slow_plan(slow)
}

test "whichever loom is under the cloth, the guild's rows find it within the same yarn" {
  set_time_limit(300s)
  puzzle = guild_robe(each(1..=30)).puzzle
  for truth in evidence_of(puzzle).looms {
    var game = Game(restrung(puzzle, truth)?.for_guild() else panic("it can't be under the cloth"))
    expect game.puzzle.evidence == puzzle.evidence
    while game.can_ask_guild() {
      slow = game.possible_looms().map(loom => as_slow(loom, puzzle.pedals.list().size))
      expect game.guild_answer().letters() == slow_plan(slow).1
      game.weave_sample(game.guild_answer())
    }

    expect game.possible_looms() == [truth] and game.yarn_borrowed() == 0
  }
}

// Saved games are replayed on these, so don't update the answers below to suit a change.
fn puzzle_numbered(number: RobeNumber) -> Text { shorthand(guild_robe(number).puzzle) }

test puzzle_numbered {
  1       => "21234543212 | AC A AD BD BC | opposite AB | D A C BC B BD"
  2       => "1234345656712 | AC BCE E DE D ABD ABDE | difference ABC | C A AC B D BD E"
  3       => "12345654345432171 | ABCE ACF A ABF BDF CDF DE | difference BCF, opposite AD | C E A BC B F D"
  1000000 => "123456165616543 | ABEF BEF CE ACE CD BCD | opposite CF, opposite DE | F A E BE B BD C D"
}

test "the first 300 guild robes have the puzzles that their saved games were played on" {
  set_time_limit(120s)
  puzzles = List.filled_by(300, at => puzzle_numbered(at + 1))
  expect crc.crc32(0, puzzles.join("\n")) == 2431770704
}
