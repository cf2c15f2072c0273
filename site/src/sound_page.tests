// Which tune is played, and when.
import test_tabs { open_tab }
import ./playing { Silence, earned_seals, mend, weave }
import ./solved { renumbered_coat }
import ./sound { Speaker }
import ./tunes

test "a row plays its raised threads, until the sound is turned off"
    with test_tabs, Speaker = Silence {} {
  tab = open_tab("/")
  weave(tab, "C")
  expect Speaker.sound.calls[0].args.tune.map(pluck => pluck.pitch) == [7, 9, 7]
  tab.click("Sound")
  tab.reload()
  weave(tab, "A")
  expect tab.attribute("Sound", "aria-pressed") == "false" and Speaker.sound.calls.size == 1
}

test "a refusal, an acceptance and the sewing each have their tune, and no pedals have none"
    with test_tabs, Speaker = Silence {} {
  tab = open_tab("/")
  weave(tab, "")
  tab.click("Check my chart")
  mend(tab, renumbered_coat)
  heard = Speaker.sound.calls.map(call => call.args.tune.map(pluck => pluck.pitch))
  expect heard.size == 8
  for (at, tune) in [(0, tunes.refusal), (1, tunes.acceptance), (7, tunes.sewing)] {
    expect heard[at] == tune.map(pluck => pluck.pitch)
  }
}

test "a robe can be mended with the browser's own sound" with test_tabs {
  set_time_limit(120s)
  tab = open_tab("/")
  mend(tab, renumbered_coat)
  expect earned_seals(tab) == ["Thrift", "Insight", "Care"]
}
