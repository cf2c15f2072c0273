import test_tabs { css, open_blank_tab, open_tab, role, wait }
import ./playing {
  Silence, advice, cloth_in, earned_seals, fill_in, finish, has_marks, is_marked, marks, mend,
  open_robe, uncover, weave, weave_rows,
}
import ./saves { reload_with }
import ./solved { coat, renumbered_coat }
import ./sound { Speaker }
import ./windows { is_in_window, open_window }

with test_tabs, Speaker = Silence {}

// The first version of the page saved this. It has every kind of move.
const first_save: Str = embed "golden/first_save.json"

test "a game that the first version saved comes back as it was left" {
  tab = open_tab("/")
  reload_with(tab, first_save)
  expect tab.texts(css("h2")) == ["The Glassblower’s Gown, mended"]
  expect earned_seals(tab) == ["Thrift", "Care"]

  open_robe(tab, 2)
  expect cloth_in(tab, ".woven") == [".###.###.###."] and tab.is_visible("Yarn for 1 row")
  expect has_marks(tab, ["Thread 1 in frame 3", "Thread 3 in frame 1", "Pedal B lifts frame 2"])
}

// The first version saved this too, just after it charged for a chart that left pedal C unmarked.
const paid_check: Str = embed "golden/paid_check.json"

test "a check that the first version charged for stays paid for" {
  tab = open_tab("/")
  reload_with(tab, paid_check)
  expect tab.texts(css(".sampler b")) == ["A", "B", "C"]
  expect tab.is_visible("No yarn left, but you can borrow")
  tab.click("Check my chart")
  expect advice(tab).starts_with("Your chart wouldn’t weave the row that C wove.")
  fill_in(tab, "", "- - C C")
  tab.click("Check my chart")
  finish(tab, coat)
  expect earned_seals(tab) == ["Thrift", "Care"]
}

test "a reload keeps the rows, the chart and the yarn that was spent" {
  tab = open_tab("/")
  weave(tab, "C")
  fill_in(tab, "..2", "- B")
  tab.reload()
  expect cloth_in(tab, ".woven") == ["...###..."] and tab.is_visible("Yarn for 2 rows")
  expect is_marked(tab, "Thread 3 in frame 2")
  expect is_marked(tab, "Pedal B lifts frame 2")
}

test "a reload doesn't forgive a flawed row" {
  tab = open_tab("/")
  uncover(tab, renumbered_coat)
  weave_rows(tab, "C AB")
  tab.reload()
  weave_rows(tab, "A B C BC")
  tab.click("Sew it into the robe")
  expect earned_seals(tab) == ["Thrift", "Insight"]
}

test "two tabs work on the same game" {
  (first, second) = (open_tab("/"), open_tab("/"))
  weave(first, "A")
  weave(second, "C")
  fill_in(first, "1", "")
  fill_in(second, ".2", "")
  for tab in [first, second] {
    expect cloth_in(tab, ".woven") == ["...###...", "###...###"]
    expect marks(tab) == 2
  }
}

const notice =
  "Your saved work couldn't be read, so this is a new game. The old save has been kept."

test "the game can be played when its save is unreadable, and says so until it's reloaded" {
  tab = open_tab("/")
  expect not tab.is_visible(notice)
  reload_with(tab, "moths")
  expect tab.is_visible(notice) and tab.is_visible("The Ferryman’s Coat")
  weave(tab, "A")
  expect tab.is_visible("Yarn for 2 rows") and tab.is_visible(notice)
  expect tab.stored(:local, "covered-loom.unread") == "moths"
  tab.reload()
  expect cloth_in(tab, ".woven") == ["###...###"] and not tab.is_visible(notice)
}

test "the notice stays from robe to robe until it's dismissed, and the keys still work after" {
  tab = open_blank_tab()
  tab.store(:local, "covered-loom", "moths")
  tab.visit("/")
  if each(false, true) { open_robe(tab, 2) }
  expect tab.is_visible(notice)
  tab.click("Dismiss")
  for key in ["a", "w"] { tab.press(key) }
  expect tab.count(css(".sampler li")) == 1 and not tab.is_visible(notice)
}

test "whatever save the page opens with, the notice shows just if it has to be set aside" {
  saved = each(
    "",
    "null",
    first_save.first_bytes(900),
    `{"open":0}`,
    `{"open":1,"moves":[[1,["a_later_move"]]]}`,
    "\{}",
    `{"open":2,"a_later_field":true}`,
    paid_check,
  )
  tab = open_blank_tab()
  tab.store(:local, "covered-loom", saved)
  tab.visit("/")
  was_shown_at_once = tab.is_visible(notice)

  weave(tab, "A")
  is_set_aside = tab.stored(:local, "covered-loom.unread") == saved
  expect was_shown_at_once == is_set_aside and tab.is_visible(notice) == is_set_aside
}

test "a tab that's open keeps its game when the save turns unreadable, so it has no notice" {
  tab = open_tab("/")
  open_robe(tab, 2)
  weave(tab, "A")
  tab.store(:local, "covered-loom", "moths", is_heard: each(true, false))
  weave(tab, "B")
  expect not tab.is_visible(notice) and tab.stored(:local, "covered-loom.unread") == "moths"
  tab.reload()
  expect tab.is_visible("The Baker’s Wrap") and tab.texts(css(".sampler b")) == ["A", "B"]
}

test "the game can be played when nothing can be saved" {
  tab = open_tab("/")
  tab.set_storage_full(true)
  weave_rows(tab, "A B")
  expect tab.is_visible("Yarn for 1 row")
}

test "a question that's left open can't wipe a robe that another tab has opened since" {
  (ask, agree) = each(("Rub out", "Rub it out"), ("Start over", "Yes, start over"))
  (first, second) = (open_tab("/"), open_tab("/"))
  weave(first, "A")
  fill_in(first, "1", "")
  first.click(ask)
  open_robe(second, 2)
  fill_in(second, "1", "")
  first.click(agree)
  expect marks(second) == 1
}

test "going from robe to robe leaves every robe's moves in the save" {
  moves = `"moves":[[2,["clear_chart"]],[9,["present_chart"]],[300,["clear_chart"]]`
  tab = open_tab("/")
  reload_with(tab, "\{\"open\":300,{moves}]}")
  for place in [2, 9, 1] { open_robe(tab, place) }
  mend(tab, renumbered_coat)
  tab.click("Next robe")
  expect (tab.stored(:local, "covered-loom") else "").starts_with("\{\"open\":2,{moves},[1,[")
}

test "a question says what a yes will throw away" {
  (ask, question, detail) = each(
    ("Rub out", "Rub out the whole chart?", "The rows that you’ve woven will stay."),
    (
      "Start over",
      "Start The Baker’s Wrap over?",
      "Its rows, its chart and its seals will be lost.",
    ),
  )
  tab = open_tab("/")
  open_robe(tab, 2)
  weave(tab, "A")
  fill_in(tab, "1", "")
  tab.click(ask)
  expect tab.is_visible(question) and tab.is_visible(detail)
}

test "on a phone, the notice about an unreadable save is whole in the window after a reload" {
  set_time_limit(120s)
  tab = open_window(360, 740)
  reload_with(tab, "moths")
  wait(1s)
  expect is_in_window(tab.bounding_box(role(:alert)), 740)
}

test "after another tab opens robe 2, a yes starts robe 1 over, but rubs out neither" {
  (ask, agree, marks_left, yarn) = each(
    ("Start over", "Yes, start over", 0, "Yarn for 3 rows"),
    ("Rub out", "Rub it out", 1, "Yarn for 2 rows"),
  )
  (first, second) = (open_tab("/"), open_tab("/"))
  weave(first, "A")
  fill_in(first, "1", "")
  first.click(ask)
  open_robe(second, 2)
  fill_in(second, ".2", "")
  first.click(agree)
  for tab in [first, second] {
    expect tab.texts(css("h2")) == ["The Baker’s Wrap"] and has_marks(tab, ["Thread 2 in frame 2"])
  }

  open_robe(first, 1)
  expect marks(first) == marks_left and first.is_visible(yarn)
  expect first.is_disabled("Start over") == (marks_left == 0)
}

test "a yes doesn't rub out a chart that's been accepted in another tab since" {
  (first, second) = (open_tab("/"), open_tab("/"))
  fill_in(first, coat.threading, coat.ties)
  first.click("Rub out")
  second.click("Check my chart")
  first.click("Rub it out")
  expect marks(first) == 15 and first.is_visible("0 of 5 rows woven")
}
