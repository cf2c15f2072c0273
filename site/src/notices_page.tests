// The notice about a save that can't be read, and that any notice about a save opens in sight.
import test_tabs { css, open_blank_tab, open_tab, role, wait }
import ./playing { Silence, cloth_in, open_robe, weave }
import ./saves { first_save, load, mending, paid_check, reload_with, save_of }
import ./solved { coat }
import ./sound { Speaker }
import ./windows { furthest, is_in_window, large_font_phone, open_window, scroll_to, scrolled }

with test_tabs, Speaker = Silence {}

test "every notice about a save opens whole in sight, from anywhere on the page" {
  set_time_limit(300s)
  (width, height) = each((360, 740), (320, 568), large_font_phone, (844, 390))
  tab = open_window(width, height)

  // A mended robe takes the focus, which is far down a phone's page.
  (present, is_kept) = each(
    ("moths", false),
    (`{}`, true),
    ("moths", true),
    (save_of([(coat.id, mending(coat.id))]), true),
  )
  for share in [0.0, 0.5, 1.0] {
    tab.store(:local, "covered-loom.unread", none)
    load(tab, coat.id, [])
    scroll_to(tab, (furthest(tab, height) * share).floor())
    tab.store(:local, "covered-loom", present)
    if is_kept { tab.store(:local, "covered-loom.unread", `{}`) }
    tab.reload()
    wait(1s)
    notices = tab.bounding_boxes(css(".alert"))
    expect notices.all(box => is_in_window(box, height))
    expect not tab.overflows_horizontally(css("html, .alert"))
    covers = tab.bounding_boxes(css(".controls, .finale"))
    expect not notices.any(box => covers.any(cover => cover.overlaps(box)))
  }
}

test "without a notice, a reload leaves the page where it was" {
  set_time_limit(120s)
  tab = open_window(360, 740)
  reload_with(tab, "moths")
  load(tab, coat.id, [])
  scroll_to(tab, 300.0)
  tab.reload()
  wait(1s)
  expect (scrolled(tab) - 300.0).abs() <= 1.0
}

const notice =
  "Your saved work couldn't be read, so this is a new game. The old save has been kept."

test "the game can be played when its save is unreadable, and says so until it's reloaded" {
  tab = open_tab("/")
  expect not tab.is_visible(notice)
  reload_with(tab, "moths")
  expect tab.is_visible(notice) and tab.is_visible("The Ferryman’s Coat")
  weave(tab, "A")
  expect tab.is_visible("Yarn for 2 rows") and tab.is_visible(notice)
  expect tab.stored(:local, "covered-loom.unread") == "moths"
  tab.reload()
  expect cloth_in(tab, ".woven") == ["###...###"] and not tab.is_visible(notice)
}

test "the notice stays from robe to robe until it's dismissed, and the keys still work after" {
  tab = open_blank_tab()
  tab.store(:local, "covered-loom", "moths")
  tab.visit("/")
  if each(false, true) { open_robe(tab, 2) }
  expect tab.is_visible(notice)
  tab.click("Dismiss")
  for key in ["a", "w"] { tab.press(key) }
  expect tab.count(css(".sampler li")) == 1 and not tab.is_visible(notice)
}

test "whatever save the page opens with, the notice shows just if it has to be set aside" {
  saved = each(
    "",
    "null",
    first_save.first_bytes(900),
    `{"open":0}`,
    `{"open":1,"moves":[[1,["a_later_move"]]]}`,
    "\{}",
    `{"open":2,"a_later_field":true}`,
    paid_check,
  )
  tab = open_blank_tab()
  tab.store(:local, "covered-loom", saved)
  tab.visit("/")
  was_shown_at_once = tab.is_visible(notice)

  weave(tab, "A")
  is_set_aside = tab.stored(:local, "covered-loom.unread") == saved
  expect was_shown_at_once == is_set_aside and tab.is_visible(notice) == is_set_aside
}

test "a tab that's open keeps its game when the save turns unreadable, so it has no notice" {
  tab = open_tab("/")
  open_robe(tab, 2)
  weave(tab, "A")
  tab.store(:local, "covered-loom", "moths", is_heard: each(true, false))
  weave(tab, "B")
  expect not tab.is_visible(notice) and tab.stored(:local, "covered-loom.unread") == "moths"
  tab.reload()
  expect tab.is_visible("The Baker’s Wrap") and tab.texts(css(".sampler b")) == ["A", "B"]
}

test "on a phone, the notice about an unreadable save is whole in the window after a reload" {
  set_time_limit(120s)
  tab = open_window(360, 740)
  reload_with(tab, "moths")
  wait(1s)
  expect is_in_window(tab.bounding_box(role(:alert)), 740)
}
