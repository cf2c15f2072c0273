import ./evidence { Evidence }
import ./helpers { picture }

fn evidence_of(puzzle: Puzzle) -> Evidence { puzzle.evidence else panic("it isn't the guild's") }

test "G1 has 4 possible looms and yarn for 1, and G2 has 12 and yarn for 2" {
  expect first_robes.map(robe => (evidence_of(robe.puzzle).looms.size, robe.puzzle.yarn()))
    == [(4, 1), (12, 2)]
  expect picture(first_robes[0].puzzle.pattern[0]) == "...##.##..."
}
