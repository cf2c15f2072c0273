// Going from robe to robe, and what "Robes" says of each.
import test_tabs { BrowserTab, css, open_tab, wait }
import ./playing {
  Silence, cloth_in, fill_in, finish, marks, mend, open_guild_robe, open_robe, start_over, uncover,
  weave, weave_rows,
}
import ./saves { load }
import ./solved { coat, in_guild, in_town, renumbered_coat, solution_of, wrap }
import ./sound { Speaker }
import ./windows { is_in_window, open_window, scrolled, slack }
import ./rules/robe { RobeNumber }

with test_tabs, Speaker = Silence {}

// Opens a robe and weaves its whole strip, which is then ready to sew.
fn weave_strip_of(tab: BrowserTab, number: RobeNumber) {
  robe = solution_of(in_town(number))
  open_robe(tab, number)
  uncover(tab, robe)
  weave_rows(tab, robe.treadling)
}

test "each robe keeps its own work, and the wardrobe says how each stands" {
  tab = open_tab("/")
  uncover(tab, renumbered_coat)
  weave(tab, "C")
  finish(tab, coat)
  tab.click("Next robe")
  expect tab.is_focused(css("h2", text: "The Baker’s Wrap"))
  expect tab.texts(css(".note p")) == [
    "C lifts just the frames that A leaves down.",
    "D lifts just the frames that B leaves down.",
  ]
  weave(tab, "A")
  tab.click("Pedal D")
  open_robe(tab, 4)
  expect tab.is_visible("Choose pedals") and tab.is_visible("Yarn for 3 rows")

  tab.reload()
  tab.click("Robes")
  expect tab.texts(css(".hanger[aria-current=true] b")) == ["4. The Midwife’s Gown"]
  states = tab.texts(css(".series-town .hanger small"))
  expect states[..3] == ["Mended, with 2 of 3 seals", "Begun", "4 pedals, 6 frames"]
  expect states[7..] == ["New from the market"] and tab.count(css(".hanger .mend")) == 1
  tab.click("Close")
  open_robe(tab, 2)
  expect cloth_in(tab, ".woven") == [".###..#..###."]
}

test "each robe hangs in its own dye" {
  tab = open_tab("/")
  tab.click("Robes")
  expect tab.texts(css(".series-town .dye-moss b")) == ["3. The Goatherd’s Mantle"]
}

test "the next robe is never one that's already mended" {
  tab = open_tab("/")
  open_robe(tab, 2)
  mend(tab, wrap)
  open_robe(tab, 1)
  mend(tab, renumbered_coat)
  tab.click("Next robe")
  expect tab.is_visible("The Goatherd’s Mantle")
}

test "the next robe skips all that are mended, but not one that's still to be sewn" {
  set_time_limit(120s)
  tab = open_tab("/")
  weave_strip_of(tab, 4)
  for number in [3, 2, 1] {
    weave_strip_of(tab, number)
    tab.click("Sew it into the robe")
  }

  tab.click("Next robe")
  expect tab.texts(css("h2")) == ["The Midwife’s Gown"] and tab.is_visible("Sew it into the robe")
  tab.click("Robes")
  expect tab.texts(css(".series-town .hanger small"))[2..4]
    == ["Mended, with 3 of 3 seals", "Begun"]
  expect tab.count(css(".hanger .mend")) == 3
}

test "the wardrobe keeps a market robe that's open or begun, and offers one more" {
  tab = open_tab("/")
  open_robe(tab, 8)
  weave(tab, "A")
  open_robe(tab, 9)
  tab.click("Robes")
  expect tab.texts(css(".series-town .hanger small"))[7..]
    == ["Begun", "New from the market", "New from the market"]
  tab.click("Close")
  open_robe(tab, 1)
  tab.click("Robes")
  expect tab.texts(css(".series-town .hanger small"))[7..] == ["Begun", "New from the market"]

  // Each hanger has its own robe's pattern. This is the first row of the baker's.
  expect cloth_in(tab, "#old-2")[0] == ".###..#..###."
}

// Tries each button that's on, with one square for each grid, and each kind of key.
fn press_any(tab: BrowserTab) {
  others = ".bench button:enabled:not(.square)"
  buttons = tab.texts(css(others)).map(text => css(others, text: text))
    + [css("#threading-0-0"), css("#ties-0-0")]
  if each(true, false) {
    tab.click(buttons[each(0..buttons.size)])
  } else {
    tab.press(each("a", "w", "ctrl+z"))
  }
}

test "whatever is pressed on an untouched robe, it's begun just if its paper has changed" {
  set_time_limit(120s)
  (tab, other) = (open_tab("/"), open_tab("/"))
  if each(false, true) { open_guild_robe(tab, 1) }
  untouched = (tab.texts(css(".paper")), marks(tab))

  // Another tab may also make the robe untouched again, between a question and its answer.
  is_wiped_meanwhile = each(false, true)
  if is_wiped_meanwhile { fill_in(other, ".2", "") }
  press_any(tab)
  if is_wiped_meanwhile {
    if tab.count(css("dialog")) == 0 { return }
    start_over(other)
  }

  if tab.count(css("dialog")) == 1 { tab.click(css(".confirm-buttons :is(.primary, .danger)")) }
  has_changed = (tab.texts(css(".paper")), marks(tab)) != untouched
  tab.click("Robes")
  expect (tab.texts(css(".hanger[aria-current=true] small")) == ["Begun"]) == has_changed
}

// Whether the bench's robe and "Close" are both wholly inside the wardrobe, with the robe below it.
fn is_open_robe_in_sight(tab: BrowserTab, height: Int) -> Bool {
  (wardrobe, header) =
    (tab.bounding_box(css(".wardrobe")), tab.bounding_box(css(".wardrobe > header")))
  (robe, close) = (tab.bounding_box(css(".hanger[aria-current=true]")), tab.bounding_box("Close"))
  is_in_window(wardrobe, height)
    and close.y >= wardrobe.y
    and robe.y >= header.y + header.height - slack
    and robe.y + robe.height <= wardrobe.y + wardrobe.height + slack
}

test "the wardrobe opens with the bench's robe whole and in sight, and so is Close" {
  set_time_limit(300s)
  (width, height) = each((360, 740), (1280, 800), (320, 568), (568, 320))
  tab = open_window(width, height)
  for (id, label) in [
    (in_guild(1), "G1"), (in_guild(40), "G40"), (in_town(1), "1"), (in_town(5), "5"),
    (in_town(300), "300"),
  ] {
    load(tab, id, [])
    for _ in 0..2 {
      tab.click("Robes")
      wait(1s)
      expect tab.texts(css(".hanger[aria-current=true] b")).join("").starts_with("{label}. ")
      expect is_open_robe_in_sight(tab, height) and scrolled(tab) == 0.0
      tab.scroll_by(css(".wardrobe"), 0.0, 5000.0)
      expect is_in_window(tab.bounding_box("Close"), height)
      tab.click("Close")
    }
  }
}
