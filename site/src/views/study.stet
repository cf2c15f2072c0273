// What the study of a guild robe adds to the paper.
import widgets/dialog
import ../bench
import ../rules/pedals { Pedals }
import ./cloth
import ./draft { ClothRow }
import ./notes { Notes }

pub view RobeRows() {
  live pattern = bench.game.puzzle.pattern

  <h3>"The robe’s rows"</h3>
  <ol class="robe-rows">
    for at, row in @pattern key at {
      <ClothRow
        number={at + 1}
        pick={cloth.pattern_pick(row, at, @pattern.size)}
        pressed={Pedals {}}
        crossed={[]}
        is_ticked={bench.game.is_ticked(at)}
      />
    }
  </ol>
  <div class="notes-by-rows"><Notes/></div>
}

pub view AskButton() {
  <button
    class="ask"
    aria-label="Ask the guild"
    aria-describedby="price-of-asking"
    disabled={not bench.game.can_ask_guild()}
    on.click={await ask_guild()}
  >
    <b>"Ask the guild"</b>
    <small id="price-of-asking">"Costs no yarn, but loses the seal for insight"</small>
  </button>
}

fn ask_guild() {
  id = bench.id
  is_sure = not bench.has_insight()
    or await dialog.confirm(
      "Ask the guild for the next row?",
      detail: "You’ll lose this robe’s seal for insight. It costs no yarn.",
      accept: "Yes, ask",
      is_destructive: true,
    )

  // Another tab may have opened another robe while the question was showing.
  if is_sure and bench.id == id { bench.ask_guild() }
}
