// A save that another version set aside can be brought back.
import json { Json }
import random { Rng }
import test_tabs { BrowserTab, css, open_blank_tab, open_tab, role }
import ./playing {
  Silence, advice, has_marks, marks, open_guild_robe, open_robe, start_over, weave,
}
import ./saves { mending, reload_with, save_of }
import ./solved { coat, in_town, smock, wrap }
import ./sound { Speaker }
import ./rules/moves { Move }
import ./rules/pedals { Pedals }
import ./rules/series { RobeId, Series }

with test_tabs, Speaker = Silence {}

const row_a = Move.weave_sample(Pedals.named("A"))

// These are the keys under which Stet sets saves aside, one after another.
fn kept_key(at: Int) -> Text {
  if at == 0 { "covered-loom.unread" } else { "covered-loom.unread.{at + 1}" }
}

fn open_with(present: Str, kept: [Text]) -> BrowserTab {
  tab = open_blank_tab()
  tab.store(:local, "covered-loom", present)
  for at, text in kept { tab.store(:local, kept_key(at), text) }
  tab.visit("/")
  tab
}

fn bring_back(tab: BrowserTab) {
  tab.click("Bring it back")
  tab.click("Yes, bring it back")
}

fn has_notice(tab: BrowserTab) -> Bool { tab.count(css(".alert")) > 0 }

fn state_of_coat(tab: BrowserTab) -> Text {
  tab.click("Robes")
  state = copy tab.texts(css(".series-town small"))[0]
  tab.click("Close")
  state
}

test "a kept save is offered until it's brought back, which takes a yes" {
  set_time_limit(120s)
  present = save_of([(coat.id, [row_a]), (wrap.id, [:set_frame(0, 2)])], open: wrap.id)
  kept = save_of([(coat.id, mending(coat.id)), (smock.id, [:set_frame(0, 1)])])
  tab = open_with(present, [kept])
  tab.click("Bring it back")
  expect tab.has_text(css("dialog"), "in place of your work on it")
  if each(true, false) { tab.click("Cancel") } else { tab.press("escape") }
  expect tab.stored(:local, "covered-loom") == present and has_notice(tab)
  tab.click("Dismiss")
  expect not has_notice(tab) and state_of_coat(tab) == "Begun"

  tab.reload()
  bring_back(tab)
  expect not has_notice(tab) and tab.is_visible("The Baker’s Wrap")
  expect has_marks(tab, ["Thread 1 in frame 3"])
  expect state_of_coat(tab) == "Mended, with 3 of 3 seals"
  open_guild_robe(tab, 1)
  expect has_marks(tab, ["Thread 1 in frame 2"])
  tab.click("Undo")
  expect marks(tab) == 0

  open_robe(tab, 1)
  start_over(tab)
  tab.reload()
  expect tab.count(css(".gap")) == 1 and not has_notice(tab)
}

test "a robe that's mended now stays, and so does a kept save that still can't be read" {
  present = save_of(
    [(coat.id, mending(coat.id, has_flaw: true)), (wrap.id, [:set_frame(1, 1)])],
    open: wrap.id,
  )
  tab = open_with(present, ["moths", save_of([(coat.id, [row_a]), (wrap.id, [:set_frame(0, 0)])])])
  bring_back(tab)
  expect state_of_coat(tab) == "Mended, with 2 of 3 seals"
  expect has_marks(tab, ["Thread 1 in frame 1"])
  tab.reload()
  expect not has_notice(tab) and tab.stored(:local, "covered-loom.unread") == "moths"
}

test "a robe that comes back has its seal for insight again, and one from the market is listed" {
  kept = save_of([(in_town(20), [row_a]), (smock.id, [:set_frame(0, 1)])])
  tab = open_with(save_of([(smock.id, [:ask_guild])], open: smock.id), [kept])
  expect advice(tab) == "Weave A + C."
  bring_back(tab)
  expect has_marks(tab, ["Thread 1 in frame 2"]) and not advice(tab).starts_with("Weave")
  tab.click("Robes")
  titles = tab.texts(css(".hanger b"))
  expect titles.map(title => copy title.cut('.').0).join(" ") == "1 2 3 4 5 6 7 8 20 G1 G2"
  expect titles[8] == "20. The Tea Seller’s Robe" and tab.texts(css(".hanger small"))[8] == "Begun"
  tab.click("Close")
  tab.click("Ask the guild")
  expect tab.is_visible("Ask the guild for the next row?")
}

test "a save under the key for replaced ones isn't offered" {
  tab = open_tab("/")
  tab.store(:local, "covered-loom.replaced", mark_in(0))
  tab.reload()
  expect not has_notice(tab)
}

fn mark_in(frame: Size) -> Text { save_of([(coat.id, [:set_frame(0, frame)])]) }

test "a save that's kept after another has been brought back is still the newest" {
  set_time_limit(120s)
  tab = open_with(`{}`, [mark_in(0), mark_in(1)])
  expect tab.has_text(role(:alert), "2 old saves were kept")
  bring_back(tab)
  expect tab.has_text(role(:alert), "An old save was kept")

  // This version sets a save aside just as an older one would. It's then made readable.
  reload_with(tab, "moths")
  weave(tab, "A")
  expect tab.stored(:local, kept_key(2)) == "moths"
  tab.store(:local, kept_key(2), mark_in(2))
  tab.reload()
  for frame in [2, 3] {
    bring_back(tab)
    expect has_marks(tab, ["Thread 1 in frame {frame}"])
  }
}

test "dismissing the oldest offers none of the others" {
  tab = open_with(`{}`, [mark_in(0), mark_in(1)])
  tab.click("Dismiss")
  open_robe(tab, 2)
  expect not has_notice(tab)
}

test "a kept save can be brought back over one that can't be read, which is kept in its turn" {
  tab = open_with("moths", [mark_in(0)])
  expect tab.count(css(".alert")) == 2
  bring_back(tab)
  expect has_marks(tab, ["Thread 1 in frame 1"]) and tab.stored(:local, kept_key(1)) == "moths"
}

test "while nothing can be saved, a kept save stays kept" {
  tab = open_with(mark_in(0), [mark_in(1)])
  tab.set_storage_full(true)
  bring_back(tab)
  expect tab.stored(:local, kept_key(0)) == mark_in(1)
  tab.set_storage_full(false)
  if each(false, true) { tab.reload() }
  bring_back(tab)
  tab.reload()
  expect has_marks(tab, ["Thread 1 in frame 2"]) and not has_notice(tab)
}

test "a save that one tab brings back is no longer offered in another, even by an open question" {
  (first, second) = (open_with(`{}`, [mark_in(0), mark_in(1)]), open_tab("/"))
  second.click("Bring it back")
  bring_back(first)
  first.click("Thread 1 in frame 4")
  if second.is_visible("Yes, bring it back") { second.click("Yes, bring it back") }
  expect has_marks(second, ["Thread 1 in frame 4"])
  bring_back(first)
  expect has_marks(second, ["Thread 1 in frame 2"]) and not has_notice(second)
}

test "a tab that has missed that brings nothing back twice" {
  tab = open_with(mark_in(0), [mark_in(1)])
  tab.store(:local, kept_key(0), "brought back", is_heard: false)
  bring_back(tab)
  expect has_marks(tab, ["Thread 1 in frame 1"]) and not has_notice(tab)
}

test "the chosen pedals and the line by Undo go just if the open robe is replaced" {
  (id, is_replaced) = each((coat.id, true), (wrap.id, false))
  tab = open_with(mark_in(0), [save_of([(id, [:set_frame(1, 1), :undo])])])
  tab.click("Undo")
  tab.click("Pedal A")
  bring_back(tab)
  expect tab.is_visible("Weave with A") == not is_replaced
  expect tab.has_text(css(".paper"), "has no frame now") == not is_replaced
}

// A save as it's stored, read without the page's own types.
data Stored {
  open: Int,
  series: Series,
  moves: Map<Int, List<Move>>,
  guild_moves: Map<Int, List<Move>>,
}

Stored is Json

// Robe 1 and G1 share a number.
const robes = [coat.id, wrap.id, smock.id]

// The moves on each of `robes`: none, a mark, all but the sewing, or a whole mending.
fn any_work(edit rng: Rng) -> List<List<Move>> {
  robes.map(id => {
    whole = mending(id, has_flaw: rng.below(2) == 0)
    match rng.below(5) {
      0 | 1 => List<Move>()
      2 => [Move.set_frame(rng.below(9), 0)]
      3 => whole[..whole.size - 1]
      else => whole
    }
  })
}

fn text_of(work: [List<Move>], open: RobeId) -> Text {
  save_of(
    List.filled_by(3, at => (robes[at], copy work[at])).filter(it => not it.1.is_empty()),
    open: open,
  )
}

fn expect_stored(tab: BrowserTab, work: [List<Move>], open: RobeId) {
  stored = json.try_decode<Stored>(tab.stored(:local, "covered-loom") else "") else panic("no save")
  expect (stored.series, stored.open) == (open.series, open.number)
  expect stored.moves.size + stored.guild_moves.size == work.count(it => not it.is_empty())
  for at, id in robes {
    on_series = if id.series == :guild { stored.guild_moves } else { stored.moves }
    expect (on_series.get(id.number) else []) == work[at]
  }
}

test "whatever has been kept, each readable save comes back once, oldest first, around what's mended" {
  set_time_limit(120s)
  var rng = random.new(each(0..20))
  open = robes[rng.below(3)]
  var work = any_work(edit rng), readable = List<List<List<Move>>>(), kept = List<Text>()

  // The tenth key comes before the second in the alphabet.
  for at in 0..11 {
    if rng.below(4) == 0 or at == 9 {
      readable.push(any_work(edit rng))
      kept.push(text_of(readable[readable.size - 1], robes[rng.below(3)]))
    } else {
      kept.push("moths {at}")
    }
  }

  tab = open_with(text_of(work, open), kept)
  for old_work in readable {
    if rng.below(2) == 0 { tab.reload() }
    expect tab.count("Bring it back") == 1
    expect_stored(tab, work, open)
    bring_back(tab)
    for at, played in old_work {
      if not played.is_empty() and work[at].last() != :sew { work[at] = played }
    }
  }

  expect not has_notice(tab)
  tab.reload()
  expect not has_notice(tab)
  expect_stored(tab, work, open)
  for at, text in kept {
    if text.starts_with("moths") { expect tab.stored(:local, kept_key(at)) == text }
  }
}
