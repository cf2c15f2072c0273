test "after the first robe, there's less yarn than it takes to try each pedal" {
  expect village.map(robe => robe.puzzle.pedals.list().size) == [3, 4, 4, 4, 5, 6, 6]
  expect village.map(robe => robe.puzzle.yarn()) == [3, 2, 3, 3, 3, 4, 3]
}

test "no row of a robe has all of its threads up, which wouldn't hold together" {
  expect village.all(robe => robe.puzzle.pattern.all(row => row.has(false)))
}
