// What's different about playing a guild robe.
import test_tabs { BrowserTab, css, open_tab }
import ./playing {
  Silence, advice, cloth_in, earned_seals, fill_in, finish, mend, open_guild_robe, open_robe,
  open_smock, start_over, ticked, weave,
}
import ./solved { cloak, coat, smock }
import ./sound { Speaker }

with test_tabs, Speaker = Silence {}

fn looms_and_yarn(tab: BrowserTab) -> Text { tab.texts(css(".looms, .yarn p")).join(". ") }

fn ask(tab: BrowserTab) -> Text {
  tab.click("Ask the guild")
  if tab.is_visible("Yes, ask") { tab.click("Yes, ask") }
  advice(tab)
}

fn check(tab: BrowserTab) -> Text {
  tab.click("Check my chart")
  advice(tab)
}

test "the robe's rows are on the paper, numbered and without pedals, until the study ends" {
  tab = open_smock()
  rows = List.filled_by(6, at => cloth_in(tab, ".robe-rows li:nth-child({at + 1})").join(""))
  expect rows.join(" ") == "...##.##... ####...#### .#...#...#. .#..###..#. ....###.... ...#####..."
  expect tab.texts(css(".row-number")).join("") == "123456"
  tab.click("Pedal A")
  expect tab.count(css(".robe-rows b")) == 0
  fill_in(tab, smock.threading, smock.ties)
  expect tab.count(css(".robe-rows li")) == 6 and tab.count(css(".robe-rows b")) == 0
  tab.click("Check my chart")
  expect tab.count(css(".robe-rows, .looms, .ask")) == 0 and tab.count(css(".wanted")) == 6
}

test "one well-chosen row mends G1 with every seal" {
  set_time_limit(120s)
  tab = open_smock()
  expect looms_and_yarn(tab) == "Possible looms: 4. Yarn for 1 row"
  expect tab.name_of(css(".robe-rows li:first-child svg")) == "threads up: 4, 5, 7, 8"
  expect ticked(tab) == "" and not tab.is_disabled("Ask the guild")
  weave(tab, "BC")
  expect tab.name_of(css(".sampler svg")) == "threads up: 2, 5, 6, 7, 10"
  expect tab.is_visible("Possible looms: 1") and tab.is_disabled("Ask the guild")
  fill_in(tab, "45432123454", "BC BD AD A AC")
  expect ticked(tab) == "123456" and check(tab).starts_with("Your chart is right")
  finish(tab, smock)
  expect earned_seals(tab) == ["Thrift", "Insight", "Care"]
  tab.click("Next robe")
  expect looms_and_yarn(tab) == "Possible looms: 12. Yarn for 2 rows"
  open_robe(tab, 1)
  expect tab.is_disabled("Start over")
}

test "a wasted row and the guild's help cost two seals, until the robe is started over" {
  set_time_limit(120s)
  tab = open_smock()
  weave(tab, "AB")
  expect cloth_in(tab, ".woven") == ["###########"]
  expect looms_and_yarn(tab) == "Possible looms: 4. No yarn left, but you can borrow"
  expect ask(tab) == "Weave A + C."
  weave(tab, "A")
  expect ask(tab) == "Weave C."
  expect looms_and_yarn(tab) == "Possible looms: 2. 1 row of yarn borrowed"
  tab.reload()
  expect advice(tab) == "Weave C."
  weave(tab, "C")
  mend(tab, smock)
  expect earned_seals(tab) == ["Care"]

  start_over(tab)
  expect looms_and_yarn(tab) == "Possible looms: 4. Yarn for 1 row"
  weave(tab, "AC")
  mend(tab, smock)
  expect earned_seals(tab) == ["Thrift", "Insight", "Care"]
}

test "a chart that goes against the robe costs nothing to check" {
  set_time_limit(120s)
  tab = open_smock()
  fill_in(tab, smock.threading, "AC AC AD BD BC")
  expect ticked(tab) == "1256"
  expect check(tab) == "In your chart, pedal C alone weaves none of the robe's rows."

  // Marking a square again rubs it out, so these make AC A AD BD BCD, and then AC A A B BC.
  fill_in(tab, "", "- C - - D")
  expect check(tab) == "No pedals would weave row 1 of the robe on your chart."
  fill_in(tab, "", "- - D D D")
  expect check(tab).starts_with("Pedal D lifts no frame")
  expect looms_and_yarn(tab) == "Possible looms: 4. Yarn for 1 row"
  fill_in(tab, "", "- - D D -")
  tab.click("Check my chart")
  finish(tab, smock)
  expect earned_seals(tab) == ["Thrift", "Insight", "Care"]
}

test "a chart of the wrong possible loom costs a row and the seal for insight, once" {
  set_time_limit(120s)
  tab = open_smock()
  fill_in(tab, smock.threading, "AD A AC BC BD")
  expect ticked(tab) == "123456"
  expect check(tab).contains("spent a row on pedal C")
  expect tab.name_of(css(".sampler svg")).starts_with("threads up: 2, 6, 10;")
  expect looms_and_yarn(tab) == "Possible looms: 2. No yarn left, but you can borrow"
  expect check(tab).starts_with("Your chart wouldn’t weave the row that C wove.")
  expect looms_and_yarn(tab) == "Possible looms: 2. No yarn left, but you can borrow"
  fill_in(tab, "", "CD - CD CD CD")
  tab.click("Check my chart")
  finish(tab, smock)
  expect earned_seals(tab) == ["Thrift", "Care"]
}

test "the guild leads through G2, and answers even when the yarn may not be enough" {
  set_time_limit(120s)
  tab = open_smock()
  open_guild_robe(tab, 2)
  expect ask(tab) == "Weave A." and looms_and_yarn(tab) == "Possible looms: 12. Yarn for 2 rows"
  weave(tab, "A")
  expect ask(tab) == "Weave B + D." and looms_and_yarn(tab) == "Possible looms: 4. Yarn for 1 row"
  weave(tab, "BD")
  expect tab.is_visible("Possible looms: 1")
  mend(tab, cloak)
  expect earned_seals(tab) == ["Thrift", "Care"]

  start_over(tab)
  weave(tab, "D")
  expect ask(tab) == "Weave A." and looms_and_yarn(tab) == "Possible looms: 6. Yarn for 1 row"
}

test "the button and the seal's caption say what asking costs, on the guild's robes only" {
  set_time_limit(120s)
  tab = open_smock()
  expect tab.has_text("Ask the guild", "loses the seal for insight")
  mend(tab, smock)
  expect tab.texts(css(".seals small")) == [
    "Borrow no yarn",
    "Have no chart proved wrong by the loom, and don’t ask the guild",
    "Unpick no row of the strip",
  ]

  open_robe(tab, 1)
  mend(tab, coat)
  expect tab.texts(css(".seals small"))[1] == "Have no chart proved wrong by the loom"
}

test "the standing note comes first, and the hints say what to look for and not what to weave" {
  tab = open_smock()
  expect tab.texts(css(".commission .note p")) == [
    "Each pedal, pressed alone, wove one of the robe's rows.",
    "B lifts just the frames that A leaves down.",
  ]
  tab.click(css(".commission .note:first-of-type summary"))
  tab.click(css(".commission .note + .note summary"))
  notes = css(".commission .notes")
  expect tab.has_text(notes, "Any other row took several pedals.")
  expect tab.has_text(notes, "Look for two of the robe’s rows") and not tab.has_text(notes, "Weave")
}

test "the help explains the guild" {
  tab = open_tab("/")
  tab.click("How to play")
  for words in [
    "The guild’s robes",
    "possible looms",
    "Ask the guild",
    "loses the seal for insight",
  ] {
    expect tab.has_text(css(".help"), words)
  }
}
