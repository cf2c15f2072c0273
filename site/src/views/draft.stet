// The chart, set out as weavers set out a draft. Each row of cloth lies under the threads that
// wove it, with its pedals under theirs, so that a column can be read straight down.
import ../bench
import ../rules/chart { Chart }
import ../rules/crosses { crossed_threads }
import ../rules/pedals { Pedal, Pedals }
import ./cloth { Cloth, Pick }
import ./grid { Grid, Square }

pub view Draft(children: view()) {
  live chart = bench.game.chart
  live pedals = bench.game.puzzle.pedals.list()
  live is_locked = bench.game.stage != :studying

  <div class="draft" style.--threads={@chart.width()} style.--pedals={@pedals.size}>
    <Grid
      id="threading"
      title="Threads across, frames down"
      headings={List.filled_by(@chart.width(), thread => "{thread + 1}")}
      rows={threading_squares(@chart)}
      is_locked={@is_locked}
      on.mark={bench.mark_thread(value.column, value.row)}
    />
    <Grid
      id="ties"
      title="Lifted by"
      headings={@pedals.map(pedal => "{pedal.letter}")}
      rows={tie_squares(@chart, @pedals)}
      is_locked={@is_locked}
      on.mark={bench.mark_tie(value.row, @pedals[value.column])}
    />
    <div class="cloth-rows">children()</div>
  </div>
}

fn threading_squares(chart: Chart) -> List<List<Square>> {
  List.filled_by(chart.ties.size, frame => List.filled_by(chart.width(), thread => Square {
    label: "Thread {thread + 1} in frame {frame + 1}",
    is_marked: chart.threading[thread] == frame,
  }))
}

fn tie_squares(chart: Chart, pedals: [Pedal]) -> List<List<Square>> {
  List.filled_by(chart.ties.size, frame => pedals.map(pedal => Square {
    label: "Pedal {pedal.letter} lifts frame {frame + 1}",
    is_marked: chart.ties[frame].has(pedal),
  }))
}

// One row of cloth, with a cross on each of the `crossed` threads.
pub view ClothRow(
  pick: Pick,
  pressed: Pedals,
  crossed: [Size],
  is_ticked: Bool,
  number: Int? = none,
  ...li,
) {
  live crosses = if crossed.is_empty() { "" } else { "; wrong at {cloth.numbered(crossed)}" }

  <li class="cloth-row" ...>
    if number is some(shown) { <span class="row-number" aria-hidden="true">"{shown}"</span> }
    <span class="gutter tick">
      if is_ticked { "✓" }
    </span>
    <svg
      viewBox="0 0 {pick.row.size} 1"
      role="img"
      aria-label="{cloth.describe(pick.row)}{@crosses}"
    >
      <Cloth picks={[pick]}/>
      for thread in crossed {
        <g class="cross" transform="translate({thread}.5 .5)">
          <circle r="0.3"/>
          <path d="M-.12-.12l.24.24m0-.24l-.24.24"/>
        </g>
      }
    </svg>
    <span class="pressed">
      for pedal in bench.game.puzzle.pedals.list() {
        <span>
          if pressed.has(pedal) { <b>{pedal.letter}</b> }
        </span>
      }
    </span>
  </li>
}

// The rows that have been tried, each compared with what the chart would weave.
pub view Sampler() {
  live game = bench.game

  <h3 class="small-caps">"Rows you’ve woven"</h3>
  if @game.sampler.is_empty() {
    <p class="no-rows">"None yet. Each row will be copied here."</p>
  }
  <ol class="sampler">
    for at, pick in cloth.sampler_picks(@game) key at {
      pressed = @game.sampler[at]
      crossed = crossed_threads(@game, pressed)
      is_ticked = @game.chart.weave(pressed) == pick.row
      <ClothRow
        class.just-woven={pressed == bench.pressed}
        pick={pick}
        pressed={pressed}
        crossed={crossed}
        is_ticked={is_ticked}
      />
    }
  </ol>
}
