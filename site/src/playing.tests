// Steps and readings that the page's tests share.
import test_tabs { BrowserTab, css, open_tab }
import ./solved { Solved }
import ./sound { Speaker }
import ./tunes { Pluck }

pub data Silence {}

pub Silence is Speaker {
  fn sound(self, _tune: [Pluck]) {}
}

// Chooses the pedals with these letters, and weaves a row.
pub fn weave(tab: BrowserTab, letters: Str) {
  for letter in letters.chars { tab.click("Pedal {letter}") }
  tab.click(css("#weave"))
}

// Weaves a row for each word of pedals.
pub fn weave_rows(tab: BrowserTab, words: Str) {
  for letters in words.words() { weave(tab, letters) }
}

// Marks an empty chart from the shorthand of `Loom.drafted`, where a dot leaves a thread out.
pub fn fill_in(tab: BrowserTab, threading: Str, ties: Str) {
  for thread, frame in threading.bytes {
    if frame != '.' { tab.click("Thread {thread + 1} in frame {Char(frame)}") }
  }

  for frame, word in ties.words().list() {
    for letter in word.chars {
      if letter != '-' { tab.click("Pedal {letter} lifts frame {frame + 1}") }
    }
  }
}

// Marks an empty chart with the solution, and has it accepted.
pub fn uncover(tab: BrowserTab, robe: Solved) {
  fill_in(tab, robe.threading, robe.ties)
  tab.click("Check my chart")
}

// Weaves the strip, and sews it in.
pub fn finish(tab: BrowserTab, robe: Solved) {
  weave_rows(tab, robe.treadling)
  tab.click("Sew it into the robe")
}

pub fn mend(tab: BrowserTab, robe: Solved) {
  uncover(tab, robe)
  finish(tab, robe)
}

pub fn rub_out(tab: BrowserTab) {
  tab.click("Rub out")
  tab.click("Rub it out")
}

pub fn start_over(tab: BrowserTab) {
  tab.click("Start over")
  tab.click("Yes, start over")
}

pub fn open_robe(tab: BrowserTab, number: Int) {
  tab.click("Robes")
  tab.click(css(".series-town li:nth-child({number}) button"))
}

// `place` counts the guild's robes that are on offer.
pub fn open_guild_robe(tab: BrowserTab, place: Int) {
  tab.click("Robes")
  tab.click(css(".series-guild li:nth-child({place}) button"))
}

pub fn open_smock() -> BrowserTab {
  tab = open_tab("/")
  open_guild_robe(tab, 1)
  tab
}

pub fn marks(tab: BrowserTab) -> Int { tab.count(css(".square[aria-pressed=true]")) }

pub fn is_marked(tab: BrowserTab, square: Str) -> Bool {
  tab.attribute(square, "aria-pressed") == "true"
}

// Whether the chart has these marks and no others.
pub fn has_marks(tab: BrowserTab, squares: [Str]) -> Bool {
  marks(tab) == squares.size and squares.all(square => is_marked(tab, square))
}

pub fn earned_seals(tab: BrowserTab) -> List<Text> { tab.texts(css(".earned b")) }

pub fn advice(tab: BrowserTab) -> Text { tab.texts(css(".advice")).join("") }

// Spells the numbers of the robe's rows that have ticks.
pub fn ticked(tab: BrowserTab) -> Text {
  numbers = tab.texts(css(".robe-rows .row-number"))
  var found = ""
  for at, tick in tab.texts(css(".robe-rows .tick")) {
    if tick == "✓" { found.add(numbers[at]) }
  }

  found
}

// Reads the cloth that's drawn in an element back into rows, with # where a thread is on top.
pub fn cloth_in(tab: BrowserTab, selector: Str) -> List<Text> {
  size = css("{selector} .cloth-shade")
  width = number(tab.attribute(size, "width") else "")
  var rows = List.filled(number(tab.attribute(size, "height") else ""), List.filled(width, "."))
  path = tab.attribute(css("{selector} .floats"), "d") else ""
  for float in path.split('M') {
    (x, some(y)) = float.cut(' ') else continue
    rows[number(y.cut('.').0)][number(x.cut('.').0)] = "#"
  }

  rows.map(row => row.join(""))
}

fn number(text: Str) -> Int { text.to_int() else panic("{text} isn't a number") }
