// What the player works the loom with: its pedals, the shuttle and the yarn.
import browser
import ../bench
import ./clicks { is_second_click }

pub view Treadles() {
  <div class="treadles" role="group" aria-label="Pedals">
    for pedal in bench.game.puzzle.pedals.list() {
      <button
        class="plain treadle"
        class.down={bench.pressed.has(pedal)}
        aria-label="Pedal {pedal.letter}"
        aria-pressed={bench.chosen.has(pedal)}
        disabled={not bench.can_weave}
        on.click={bench.choose(pedal)}
      >
        <span>{pedal.letter}</span>
      </button>
    }
  </div>
}

pub view ShuttleBar() {
  <div class="shuttle-bar">
    if bench.game.stage == :studying { <Bobbins/> } else { <Progress/> }
    if bench.game.stage == :woven { <SewButton/> } else { <WeaveButton/> }
  </div>
}

view Progress() {
  <div class="yarn">
    <p>"{bench.game.strip.size} of {bench.game.puzzle.pattern.size} rows woven"</p>
  </div>
}

view WeaveButton() {
  <button
    id="weave"
    class="primary large"
    aria-disabled={bench.chosen.is_empty()}
    on.click={bench.weave()}
  >
    if bench.chosen.is_empty() { "Choose pedals" } else { "Weave with {bench.chosen.label()}" }
  </button>
}

// This takes the place of the button for weaving after the last row. The focus comes here then too,
// but it mustn't scroll away from that row.
view SewButton() {
  <button
    class="primary large"
    autofocus={bench.pressed.is_empty()}
    on.mount={if not bench.pressed.is_empty() { element.focus(prevent_scroll: true) }}
    on.click={if not is_second_click(event) { bench.sew() }}
  >
    "Sew it into the robe"
  </button>
}

view Bobbins() {
  live left = bench.game.yarn_left()
  live borrowed = bench.game.yarn_borrowed()

  <div class="yarn">
    <div class="bobbins">
      for at in 0..bench.game.puzzle.yarn() {
        <span class="bobbin" class.full={at < @left}></span>
      }
      if bench.is_guild_study {
        <b class="looms" aria-live="polite">"Possible looms: {bench.game.possible_looms().size}"</b>
      }
    </div>
    <p>
      if @borrowed > 0 {
        "{@borrowed.with_noun("row", "rows")} of yarn borrowed"
      } else if @left == 0 {
        "No yarn left, but you can borrow"
      } else {
        "Yarn for {@left.with_noun("row", "rows")}"
      }
    </p>
  </div>
}
