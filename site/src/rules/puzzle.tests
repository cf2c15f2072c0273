import ./helpers { picture }

test "the pattern is what the treadling weaves, and a note saves a row of yarn" {
  puzzle = Puzzle.drafted("12341", "AD AB BC CD", [:opposite(:a, :c)], "A BC") else panic("refused")
  expect puzzle.pattern.map(picture) == ["##..#", ".###."]
  expect puzzle.pedals.label() == "A + B + C + D"
  expect puzzle.yarn() == 3
}

test "a puzzle is refused if a note is false, or names a pedal that isn't there" {
  expect Puzzle.drafted("1234", "AD AB BC CD", [:opposite(:a, :b)], "A") is none
  expect Puzzle.drafted("1234", "AD AB BC CD", [:apart(:a, :c, :e)], "A") is none
}

test "a puzzle is refused if a pedal lifts only one frame, or a frame has no thread" {
  expect Puzzle.drafted("123", "A AB BC", [], "A") is none
  expect Puzzle.drafted("123", "A AB BC C", [], "A") is none
}

test "a puzzle is refused if its strip is empty, or has a row that can't be pressed" {
  expect Puzzle.drafted("1234", "A AB BC C", [], each("", "A D", "A -")) is none
}

test "the guild refuses a puzzle in which a pedal alone weaves none of the robe's rows" {
  (treadling, is_taken) = each(("A B C", true), ("A B BC", false))
  puzzle = Puzzle.drafted("1234", "A AB BC C", [], treadling) else panic("refused")
  expect (puzzle.for_guild() is not none) == is_taken
}

test "the guild refuses a puzzle that would take more than two rows" {
  puzzle = Puzzle.drafted("12345", "AB BC CD DE AE", [], "A B C D E") else panic("refused")
  expect puzzle.for_guild() is none
}
