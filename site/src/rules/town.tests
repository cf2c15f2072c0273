import crc
import ./helpers { shorthand }

test "every robe from the market fits the page, and has less yarn than pedals" {
  set_time_limit(120s)
  puzzle = town_robe(each(8..300)).puzzle
  pedals = puzzle.pedals.list().size
  expect 15 <= puzzle.loom.width() <= 17 and 6 <= puzzle.loom.ties.size <= 8
  expect 5 <= pedals <= 6
    and puzzle.yarn() == pedals - 2 - puzzle.notes.count(note => note is :shared_out(..))
  expect Set.of(puzzle.pattern).size == 7
  expect puzzle.pattern.all(row => row.has(true) and row.has(false))
}

test "any number has a robe, and always the same one" (number: RobeNumber) {
  set_time_limit(120s)
  expect town_robe(number) == town_robe(number)
}

expect town_robe(7).title == "The Old Weaver’s Own"
expect town_robe(8).title == "The Glassblower’s Gown"

// A save holds only a robe's number and the moves that were made on it. So if a number gets another
// puzzle, a robe that was mended comes back torn. Don't update the answers below to suit a change:
// give new puzzles numbers of their own.

fn puzzle_numbered(number: RobeNumber) -> Text { shorthand(town_robe(number).puzzle) }

test puzzle_numbered {
  1       => "212343212 | A AB BC C |  | AB A B C BC"
  7       => "12341567876514321 | AE AF BF BE CE CF DF DE | shared out ABCD, opposite EF | A AB BC CD D F AC DE"
  8       => "21234567876543212 | BD D A AF AC BC CE EF | apart ABE, apart CDF | BD DE A BC BE CE E"
  9       => "12345678787654321 | AD A AC AE BE B BC BD | apart CDE, opposite AB | A AD D CE BD BC BE"
  1000000 => "321234565432123 | BCF F BCD BCE ABE ABD | apart DEF, difference ABC | F C AF DE AD E AE"
}

test "the first 300 robes have the puzzles that their saved games were played on" {
  set_time_limit(120s)
  puzzles = List.filled_by(300, at => puzzle_numbered(at + 1))
  expect crc.crc32(0, puzzles.join("\n")) == 2405710496
}
