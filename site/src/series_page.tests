// The guild's robes and the town's share a wardrobe and a save, and nothing else.
import test_tabs { BrowserTab, css, open_tab }
import ./playing {
  Silence, cloth_in, earned_seals, fill_in, finish, marks, mend, open_guild_robe, open_robe,
  start_over, weave,
}
import ./saves { before_the_guild, reload_with }
import ./solved { cloak, in_town, smock, solution_of }
import ./sound { Speaker }

with test_tabs, Speaker = Silence {}

// Reads the guild's section of the wardrobe.
fn guild_hangers(tab: BrowserTab) -> List<Text> {
  tab.click("Robes")
  words = tab.texts(css(".series-guild b, .series-guild small"))
  tab.click("Close")
  words
}

test "the guild's section is open from the start, with the robes in hand and one new one" {
  tab = open_tab("/")
  expect guild_hangers(tab) == ["G1. The Apprentice’s Smock", "New from the guild"]
  open_guild_robe(tab, 1)
  weave(tab, "A")
  open_robe(tab, 1)
  expect guild_hangers(tab)
    == ["G1. The Apprentice’s Smock", "Begun", "G2. The Journeyman’s Cloak", "New from the guild"]

  // G1 and robe 1 each have their own picture, and only one of them is open.
  tab.click("Robes")
  expect cloth_in(tab, ".series-guild li:first-child pattern:first-of-type")[0] == "...##.##..."
  expect tab.count(css("#old-1")) == 1 and cloth_in(tab, "#old-1")[0] == "####.####"
  expect tab.texts(css(".hanger[aria-current=true] b")) == ["1. The Ferryman’s Coat"]
}

test "the next robe is in the same series, and the other series is untouched" {
  tab = open_tab("/")
  open_guild_robe(tab, 1)
  mend(tab, smock)
  tab.click("Next robe")
  expect tab.texts(css("h2")) == ["The Journeyman’s Cloak"]
  expect guild_hangers(tab)[1] == "Mended, with 3 of 3 seals"
  open_robe(tab, 1)
  expect tab.is_disabled("Start over") and tab.is_visible("Yarn for 3 rows")
}

test "starting over leaves the robe with the same number in the other series" {
  tab = open_tab("/")
  weave(tab, "A")
  open_guild_robe(tab, 1)
  weave(tab, "C")
  is_guild_wiped = each(true, false)
  if not is_guild_wiped { open_robe(tab, 1) }
  start_over(tab)
  open_guild_robe(tab, 1)
  expect tab.texts(css(".sampler b")).join("") == if is_guild_wiped { "" } else { "C" }
  open_robe(tab, 1)
  expect tab.texts(css(".sampler b")).join("") == if is_guild_wiped { "A" } else { "" }
}

test "a save from before the guild comes back as it was, and then holds both series" {
  set_time_limit(120s)
  tab = open_tab("/")
  reload_with(tab, before_the_guild)
  expect tab.texts(css("h2")) == ["The Old Weaver’s Own"]
  open_guild_robe(tab, 1)
  weave(tab, "A")
  open_robe(tab, 7)
  tab.reload()
  expect cloth_in(tab, ".woven") == ["#####.......#####"] and tab.is_visible("Yarn for 2 rows")
  expect marks(tab) == 6
  expect tab.count(css(".robe-rows, .looms, .ask")) == 0
  open_robe(tab, 8)
  expect earned_seals(tab) == ["Thrift", "Insight"]
  open_guild_robe(tab, 1)
  tab.reload()
  expect cloth_in(tab, ".woven") == ["####...####"] and tab.is_visible("Possible looms: 2")
  expect tab.count(css(".robe-rows, .looms, .ask")) == 3

  open_robe(tab, 7)
  fill_in(tab, "....1567876514321", "- AF BF BE CE CF DF DE")
  tab.click("Check my chart")
  finish(tab, solution_of(in_town(7)))
  tab.click("Next robe")
  tab.click("Robes")
  expect tab.texts(css(".hanger[aria-current=true] b")) == ["9. The Storyteller’s Mantle"]
}

test "the next robe after G1 is G3, if G2 is mended" {
  set_time_limit(120s)
  tab = open_tab("/")
  for place in [1, 2] { open_guild_robe(tab, place) }
  mend(tab, cloak)
  open_guild_robe(tab, 1)
  mend(tab, smock)
  tab.click("Next robe")
  expect tab.is_visible("Possible looms: 12") and tab.is_visible("Yarn for 2 rows")
  tab.click("Robes")
  expect tab.texts(css(".hanger[aria-current=true] b")) == ["G3. The Spinner’s Gown"]
}
