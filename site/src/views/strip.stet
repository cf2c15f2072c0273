// The rows of the missing strip: those that are woven, and then the robe's, which are still to
// copy.
import ../bench
import ../rules/loom { differences }
import ../rules/pedals { Pedals }
import ./cloth
import ./draft { ClothRow }

pub view Strip() {
  live game = bench.game
  live pattern = @game.puzzle.pattern
  live woven = cloth.strip_picks(@game)

  <h3 class="small-caps">"The missing strip"</h3>
  <ol class="strip">
    for at, row in @pattern key at {
      if at < @game.strip.size {
        <ClothRow
          class="kept"
          class.just-woven={at == @woven.size - 1}
          pick={@woven[at]}
          pressed={@game.strip[at]}
          crossed={[]}
          is_ticked={true}
        />
      } else {
        is_next = at == @game.strip.size
        <ClothRow
          class="wanted"
          aria-current={if is_next { "step" }}
          pick={cloth.pattern_pick(row, at, @pattern.size)}
          pressed={if is_next { bench.chosen } else { Pedals {} }}
          crossed={[]}
          is_ticked={false}
        />
        if is_next and @game.news is :row_flawed(pressed) {
          <ClothRow
            class="flawed just-woven"
            pick={@woven[at]}
            pressed={pressed}
            crossed={differences(@woven[at].row, row)}
            is_ticked={false}
          />
        }
      }
    }
  </ol>
}
