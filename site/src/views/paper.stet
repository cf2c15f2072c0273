// The sheet of paper beside the loom, which has the chart and says what to do next.
import browser
import ./strip { Strip }
import ../bench
import ../coach
import ../questions
import ../sight
import ./draft { Draft, Sampler }
import ./guild_study { AskButton, RobeRows }

pub view Paper() {
  live advice = coach.advise(bench.game)

  <section class="paper light" class.guild-study={bench.is_guild_study} aria-label="Your chart">
    <p class="advice tone-{@advice.tone.name}" role="status" on.mount={sight.set_advice(element)}>
      {@advice.text}
    </p>
    <Draft>
      if bench.is_guild_study { <RobeRows/> }
      if bench.game.stage == :studying { <Sampler/> } else { <Strip/> }
      if bench.is_guild_study { <AskButton/> }
    </Draft>
    if bench.game.stage == :studying {
      <footer>
        <p class="undone" aria-live="polite">
          if bench.undone is some(change) { {coach.describe_undo(change, bench.game.chart)} }
        </p>
        <button
          id="undo"
          class="ghost"
          disabled={not bench.game.can_undo()}
          on.click={bench.undo()}
        >
          "Undo"
        </button>
        <button
          class="ghost"
          disabled={not bench.game.can_clear_chart()}
          on.click={await questions.ask(:rub_out)}
        >
          "Rub out"
        </button>
        <button class="primary large" on.click={bench.check_chart()}>"Check my chart"</button>
      </footer>
    }
  </section>
}
