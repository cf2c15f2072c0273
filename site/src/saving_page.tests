// Work lasts through a reload, and is shared between tabs.
import test_tabs { css, open_tab }
import ./playing {
  Silence, advice, cloth_in, earned_seals, fill_in, finish, has_marks, is_marked, marks, mend,
  open_robe, uncover, weave, weave_rows,
}
import ./saves { first_save, paid_check, reload_with }
import ./solved { coat, renumbered_coat }
import ./sound { Speaker }

with test_tabs, Speaker = Silence {}

test "a game that the first version saved comes back as it was left" {
  tab = open_tab("/")
  reload_with(tab, first_save)
  expect tab.texts(css("h2")) == ["The Glassblower’s Gown, mended"]
  expect earned_seals(tab) == ["Thrift", "Care"]

  open_robe(tab, 2)
  expect cloth_in(tab, ".woven") == [".###.###.###."] and tab.is_visible("Yarn for 1 row")
  expect has_marks(tab, ["Thread 1 in frame 3", "Thread 3 in frame 1", "Pedal B lifts frame 2"])
}

test "a check that the first version charged for stays paid for" {
  tab = open_tab("/")
  reload_with(tab, paid_check)
  expect tab.texts(css(".sampler b")) == ["A", "B", "C"]
  expect tab.is_visible("No yarn left, but you can borrow")
  tab.click("Check my chart")
  expect advice(tab).starts_with("Your chart wouldn’t weave the row that C wove.")
  fill_in(tab, "", "- - C C")
  tab.click("Check my chart")
  finish(tab, coat)
  expect earned_seals(tab) == ["Thrift", "Care"]
}

test "a reload keeps the rows, the chart and the yarn that was spent" {
  tab = open_tab("/")
  weave(tab, "C")
  fill_in(tab, "..2", "- B")
  tab.reload()
  expect cloth_in(tab, ".woven") == ["...###..."] and tab.is_visible("Yarn for 2 rows")
  expect is_marked(tab, "Thread 3 in frame 2")
  expect is_marked(tab, "Pedal B lifts frame 2")
}

test "a reload doesn't forgive a flawed row" {
  tab = open_tab("/")
  uncover(tab, renumbered_coat)
  weave_rows(tab, "C AB")
  tab.reload()
  weave_rows(tab, "A B C BC")
  tab.click("Sew it into the robe")
  expect earned_seals(tab) == ["Thrift", "Insight"]
}

test "two tabs work on the same game" {
  (first, second) = (open_tab("/"), open_tab("/"))
  weave(first, "A")
  weave(second, "C")
  fill_in(first, "1", "")
  fill_in(second, ".2", "")
  for tab in [first, second] {
    expect cloth_in(tab, ".woven") == ["...###...", "###...###"]
    expect marks(tab) == 2
  }
}

test "the game can be played when nothing can be saved" {
  tab = open_tab("/")
  tab.set_storage_full(true)
  weave_rows(tab, "A B")
  expect tab.is_visible("Yarn for 1 row")
}

test "going from robe to robe leaves every robe's moves in the save" {
  moves = `"moves":[[2,["clear_chart"]],[9,["present_chart"]],[300,["clear_chart"]]`
  tab = open_tab("/")
  reload_with(tab, "\{\"open\":300,{moves}]}")
  for place in [2, 9, 1] { open_robe(tab, place) }
  mend(tab, renumbered_coat)
  tab.click("Next robe")
  expect (tab.stored(:local, "covered-loom") else "").starts_with("\{\"open\":2,{moves},[1,[")
}
