// A save that another version set aside can be brought back.
import json
import test_tabs { BrowserTab, css, open_blank_tab }
import ./sound { Speaker }
import ./playing { Silence, marks, marks_for, open_guild_robe, open_robe }
import ./rules/moves { Move }
import ./rules/pedals { Pedals }
import ./rules/series { RobeId, Series }

with test_tabs, Speaker = Silence {}

const coat = RobeId { series: :town, number: 1 }
const wrap = RobeId { series: :town, number: 2 }
const smock = RobeId { series: :guild, number: 1 }
const row_a = Move.weave_sample(Pedals.named("A"))

pub fn save_of(work: [(RobeId, List<Move>)], open: RobeId = coat) -> Text {
  [town, guild] = Series.all.map(series => {
    json.encode(work.filter(it => it.0.series == series).map(it => (it.0.number, copy it.1)))
  }) else panic("two series")

  "\{\"open\":{open.number},\"series\":\"{open.series.name}\",\"moves\":{town},\"guild_moves\":{guild}}"
}

// With a flaw, the robe misses the seal for care.
pub fn mending(id: RobeId, has_flaw: Bool = false) -> List<Move> {
  puzzle = id.robe().puzzle
  rows = if has_flaw { [puzzle.treadling[1]] + puzzle.treadling } else { copy puzzle.treadling }
  marks_for(puzzle.loom) + [Move.check_chart] + rows.map(it => Move.weave_strip(it)) + [Move.sew]
}

// These are the keys under which Stet sets saves aside, one after another.
fn kept_key(at: Int) -> Text {
  if at == 0 { "covered-loom.unread" } else { "covered-loom.unread.{at + 1}" }
}

fn open_with(present: Str, kept: [Text]) -> BrowserTab {
  tab = open_blank_tab()
  tab.store(:local, "covered-loom", present)
  for at, text in kept { tab.store(:local, kept_key(at), text) }
  tab.visit("/")
  tab
}

fn bring_back(tab: BrowserTab) {
  tab.click("Bring it back")
  tab.click("Yes, bring it back")
}

fn has_notice(tab: BrowserTab) -> Bool { tab.count(css(".alert")) > 0 }

fn has_only_mark(tab: BrowserTab, square: Str) -> Bool {
  marks(tab) == 1 and tab.attribute(square, "aria-pressed") == "true"
}

fn state_of_coat(tab: BrowserTab) -> Text {
  tab.click("Robes")
  state = copy tab.texts(css(".series-town small"))[0]
  tab.click("Close")
  state
}

test "a kept save is offered until it's brought back, which takes a yes" {
  set_time_limit(120s)
  present = save_of([(coat, [row_a]), (wrap, [:set_frame(0, 2)])], open: wrap)
  kept = save_of([(coat, mending(coat)), (smock, [:set_frame(0, 1)])])
  tab = open_with(present, [kept])
  tab.click("Bring it back")
  expect tab.has_text(css("dialog"), "in place of your work on it")
  if each(true, false) { tab.click("Cancel") } else { tab.press("escape") }
  expect tab.stored(:local, "covered-loom") == present and has_notice(tab)
  tab.click("Dismiss")
  expect not has_notice(tab) and state_of_coat(tab) == "Begun"

  tab.reload()
  bring_back(tab)
  expect not has_notice(tab) and tab.is_visible("The Baker’s Wrap")
  expect has_only_mark(tab, "Thread 1 in frame 3")
  expect state_of_coat(tab) == "Mended, with 3 of 3 seals"
  open_guild_robe(tab, 1)
  expect has_only_mark(tab, "Thread 1 in frame 2")
  tab.click("Undo")
  expect marks(tab) == 0

  open_robe(tab, 1)
  tab.click("Start over")
  tab.click("Yes, start over")
  tab.reload()
  expect tab.count(css(".gap")) == 1 and not has_notice(tab)
}

test "a robe that's mended now stays, and so does a kept save that still can't be read" {
  present = save_of([(coat, mending(coat, has_flaw: true)), (wrap, [:set_frame(1, 1)])], open: wrap)
  tab = open_with(present, ["moths", save_of([(coat, [row_a]), (wrap, [:set_frame(0, 0)])])])
  bring_back(tab)
  expect state_of_coat(tab) == "Mended, with 2 of 3 seals"
  expect has_only_mark(tab, "Thread 1 in frame 1")
  tab.reload()
  expect not has_notice(tab) and tab.stored(:local, "covered-loom.unread") == "moths"
}
