// A dialog with every robe, torn or mended, to choose from.
import browser
import widgets/dialog
import ../bench
import ../rules/moves { replay }
import ../rules/seals { Seal }
import ../rules/series { RobeId, Series }
import ./robe_view { RobePicture }

pub view Wardrobe(on.close) {
  <dialog.Dialog class="wardrobe" aria-label="The robes" on.close={on.close()}>
    <header>
      <h2>"The robes"</h2>
      <button class="ghost" on.click={on.close()}>"Close"</button>
    </header>
    for series in Series.all {
      <section class="series-{series.name}" aria-label={series.title}>
        <h3 class="small-caps">{series.title}</h3>
        <ul>
          for id in series.on_offer(bench.begun + [bench.id]) key id.number {
            <li>
              <Hanger
                id={id}
                on.choose={
                  bench.open(id)
                  on.close()
                }
              />
            </li>
          }
        </ul>
      </section>
    }
  </dialog.Dialog>
}

view Hanger(id: RobeId, on.choose) {
  live robe = id.robe()
  live game = replay(@robe.puzzle, bench.moves_on(id))
  live is_mended = @game.stage == :sewn
  live earned = Seal.all.count(seal => seals.is_earned(seal, @game))

  <button
    class="plain hanger dye-{@robe.dye.name}"
    aria-current={id == bench.id}
    on.mount={if id == bench.id { element.scroll_into_view(block: :center) }}
    on.click={on.choose()}
  >
    <RobePicture
      place={:hanger(id)}
      pattern={@robe.puzzle.pattern}
      mend={if @is_mended { @game.strip_rows() } else { none }}
      aria-hidden="true"
    />
    <b>"{id.label()}. {@robe.title}"</b>
    <small class.mended={@is_mended}>
      if @is_mended {
        "Mended, with {@earned} of 3 seals"
      } else if bench.begun.has(id) {
        "Begun"
      } else if id.number > id.series.standing() {
        {id.series.newcomer}
      } else {
        "{@robe.puzzle.pedals.list().size} pedals, {@robe.puzzle.loom.ties.size} frames"
      }
    </small>
  </button>
}
