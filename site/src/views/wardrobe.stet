// A dialog with every robe, torn or mended, to choose from.
import widgets/dialog
import ../bench
import ../rules/market { RobeNumber }
import ../rules/robes
import ../rules/seals { Seal }
import ./robe_view { RobePicture }

pub view Wardrobe(on.close) {
  <dialog.Dialog class="wardrobe" aria-label="The robes" on.close={on.close()}>
    <header>
      <h2>"The robes"</h2>
      <button class="ghost" on.click={on.close()}>"Close"</button>
    </header>
    <ul>
      for number in market.on_offer(bench.begun + [bench.number]) key number {
        <li>
          <Hanger
            number={number}
            on.choose={
              bench.open(number)
              on.close()
            }
          />
        </li>
      }
    </ul>
  </dialog.Dialog>
}

view Hanger(number: RobeNumber, on.choose) {
  live robe = market.robe_numbered(number)
  live game = bench.game_on(number)
  live is_mended = @game.stage == :sewn
  live earned = Seal.all.count(seal => seals.is_earned(seal, @game))

  <button
    class="plain hanger dye-{@robe.dye.name}"
    aria-current={number == bench.number}
    on.click={on.choose()}
  >
    <RobePicture
      id={number}
      pattern={@robe.puzzle.pattern}
      mend={if @is_mended { @game.strip_rows() } else { none }}
      aria-hidden="true"
    />
    <b>"{number}. {@robe.title}"</b>
    <small class.mended={@is_mended}>
      if @is_mended {
        "Mended, with {@earned} of 3 seals"
      } else if bench.begun.has(number) {
        "Begun"
      } else if number > robes.village.size {
        "New from the market"
      } else {
        "{@robe.puzzle.pedals.list().size} pedals, {@robe.puzzle.loom.ties.size} frames"
      }
    </small>
  </button>
}
