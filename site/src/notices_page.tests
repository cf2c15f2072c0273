// A notice about a save has to be seen, wherever the page was before it was reloaded.
import test_tabs { css, wait }
import ./playing { Silence }
import ./saves { load, mending, reload_with, save_of }
import ./solved { coat }
import ./sound { Speaker }
import ./windows { furthest, is_in_window, large_font_phone, open_window, scroll_to, scrolled }

with test_tabs, Speaker = Silence {}

test "every notice about a save opens whole in sight, from anywhere on the page" {
  set_time_limit(300s)
  (width, height) = each((360, 740), (320, 568), large_font_phone, (844, 390))
  tab = open_window(width, height)

  // A mended robe takes the focus, which is far down a phone's page.
  (present, is_kept) = each(
    ("moths", false),
    (`{}`, true),
    ("moths", true),
    (save_of([(coat.id, mending(coat.id))]), true),
  )
  for share in [0.0, 0.5, 1.0] {
    tab.store(:local, "covered-loom.unread", none)
    load(tab, coat.id, [])
    scroll_to(tab, (furthest(tab, height) * share).floor())
    tab.store(:local, "covered-loom", present)
    if is_kept { tab.store(:local, "covered-loom.unread", `{}`) }
    tab.reload()
    wait(1s)
    notices = tab.bounding_boxes(css(".alert"))
    expect notices.all(box => is_in_window(box, height))
    expect not tab.overflows_horizontally(css("html, .alert"))
    covers = tab.bounding_boxes(css(".controls, .finale"))
    expect not notices.any(box => covers.any(cover => cover.overlaps(box)))
  }
}

test "without a notice, a reload leaves the page where it was" {
  set_time_limit(120s)
  tab = open_window(360, 740)
  reload_with(tab, "moths")
  load(tab, coat.id, [])
  scroll_to(tab, 300.0)
  tab.reload()
  wait(1s)
  expect (scrolled(tab) - 300.0).abs() <= 1.0
}
