test "every robe from the market fits the page, and has less yarn than pedals" {
  set_time_limit(120s)
  puzzle = robe_numbered(each(8..300)).puzzle
  pedals = puzzle.pedals.list().size
  expect 15 <= puzzle.loom.width() <= 17 and 6 <= puzzle.loom.ties.size <= 8
  expect 5 <= pedals <= 6
    and puzzle.yarn() == pedals - 2 - puzzle.notes.count(note => note is :shared_out(..))
  expect Set.of(puzzle.pattern).size == 7
  expect puzzle.pattern.all(row => row.has(true) and row.has(false))
}

test "any number has a robe, and always the same one" (number: RobeNumber) {
  set_time_limit(120s)
  expect robe_numbered(number) == robe_numbered(number)
}

expect robe_numbered(7).title == "The Old Weaver’s Own"
expect robe_numbered(8).title == "The Glassblower’s Gown"

expect on_offer([]) == [1, 2, 3, 4, 5, 6, 7, 8]
expect on_offer([11, 2, 8, 8]) == [1, 2, 3, 4, 5, 6, 7, 8, 9, 11]
