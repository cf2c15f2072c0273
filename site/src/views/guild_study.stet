// What the study of a guild robe adds to the paper.
import ../bench
import ../questions
import ../rules/pedals { Pedals }
import ./cloth
import ./draft { ClothRow }
import ./notes { Notes }

pub view RobeRows() {
  live pattern = bench.game.puzzle.pattern

  <h3 class="small-caps">"The robe’s rows"</h3>
  <ol class="robe-rows">
    for at, row in @pattern key at {
      <ClothRow
        number={at + 1}
        pick={cloth.pattern_pick(row, at, @pattern.size)}
        pressed={Pedals {}}
        crossed={[]}
        is_ticked={bench.game.is_ticked(at)}
      />
    }
  </ol>
  <div class="notes-by-rows"><Notes/></div>
}

pub view AskButton() {
  <button
    class="ask"
    aria-label="Ask the guild"
    aria-describedby="price-of-asking"
    disabled={not bench.game.can_ask_guild()}
    on.click={await questions.ask(:ask_guild)}
  >
    <b>"Ask the guild"</b>
    <small id="price-of-asking">"Costs no yarn, but loses the seal for insight"</small>
  </button>
}
