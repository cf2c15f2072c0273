// The puzzle is spoiled if the page shows a row that hasn't been paid for, or which pedals to
// press.
import test_tabs { css, open_tab }
import ./playing { Silence, fill_in, mend, open_robe, uncover, weave }
import ./solved { coat, renumbered_coat }
import ./sound { Speaker }

with test_tabs, Speaker = Silence {}

test "a screen reader hears which threads rose only once the row is woven" {
  tab = open_tab("/")
  tab.click("Pedal C")
  expect tab.texts(css(".treadle[aria-pressed=true]")) == ["C"]
  expect tab.name_of(css("svg.loom")) == "The loom, at rest"
  tab.click("Weave with C")
  expect tab.name_of(css("svg.loom")) == "The loom, with C pressed, threads up: 4, 5, 6"
  expect Speaker.sound.calls.size == 1

  tab.click("Pedal A")
  expect tab.name_of(css("svg.loom")) == "The loom, at rest" and Speaker.sound.calls.size == 1
}

test "pedals that are down don't stay down on a loom that another tab opens" {
  (first, second) = (open_tab("/"), open_tab("/"))
  weave(first, "A")
  expect first.count(css(".lift.up")) == 6
  open_robe(second, 2)
  expect first.texts(css("h2")) == ["The Baker’s Wrap"] and first.count(css(".lift.up")) == 0
}

test "the strip's last pedals don't stay down on the next robe's loom" {
  tab = open_tab("/")
  mend(tab, renumbered_coat)
  tab.click("Next robe")
  expect tab.name_of(css("svg.loom")) == "The loom, at rest" and tab.count(css(".lift.up")) == 0
}

test "a chart that's turned down leaves the cloth on" {
  tab = open_tab("/")
  fill_in(tab, coat.threading, each("A AB B C", "AC AB B C"))
  tab.click("Check my chart")
  expect tab.count(css(".frame")) == 0 and tab.count(css(".cover:not(.lifted)")) == 1
}

test "the strip's rows show no pedals but those that the player chose" {
  tab = open_tab("/")
  uncover(tab, renumbered_coat)
  expect tab.count(css(".wanted b")) == 0
  tab.click("Pedal C")
  expect tab.texts(css(".wanted b")) == ["C"] and tab.texts(css(".wanted[aria-current] b")) == ["C"]
  expect tab.count(css(".frame.raised")) == 0
}

test "a flawed row shows the pedals that wove it, and not those that would have matched" {
  tab = open_tab("/")
  uncover(tab, renumbered_coat)
  weave(tab, "C")
  expect tab.texts(css(".strip b")) == ["C"] and tab.texts(css(".flawed b")) == ["C"]
}
