// The mended robe, with a close look at its new seams.
import icons { Icon }
import ../bench
import ../rules/loom { Row }
import ../rules/seals { Seal }
import ./clicks { is_second_click }
import ./cloth { Cloth }
import ./robe_view { RobePicture }

pub view Finale() {
  live game = bench.game
  live mend = @game.strip_rows()

  <main class="finale">
    <div class="mended">
      <RobePicture
        place={:bench}
        pattern={@game.puzzle.pattern}
        mend={@mend}
        role="img"
        aria-label="The robe, with your strip sewn in"
      />
    </div>
    <div class="verdict">
      <h2 tabindex="-1" autofocus>"{bench.robe.title}, mended"</h2>
      <blockquote>"“{bench.robe.thanks}”"</blockquote>
      <CloseUp pattern={@game.puzzle.pattern} mend={@mend}/>
      <ul class="seals">
        for seal in Seal.all {
          is_earned = seals.is_earned(seal, @game)
          <li class.earned={is_earned}>
            <span class="wax">
              <Icon name={if is_earned { icons.check } else { icons.minus }}/>
            </span>
            <b>{seal.title}</b>
            <span class="sr-only">
              if is_earned { ", earned: " } else { ", missed: " }
            </span>
            <small>{seal.caption(@game)}</small>
          </li>
        }
      </ul>
      // This appears about where the button for sewing was.
      <button class="primary large" on.click={if not is_second_click(event) { go_on() }}>
        "Next robe"
      </button>
    </div>
  </main>
}

fn go_on() {
  bench.open_next()
  Window.focus("robe-title")
}

view CloseUp(pattern: [Row], mend: [Row]) {
  live width = bench.game.puzzle.loom.width()
  live old_picks = cloth.there_and_back(pattern)
  live height = @old_picks.size

  <figure>
    <svg
      viewBox="0 0 {3 * @width} {@height}"
      role="img"
      aria-label="Your strip between its neighbors"
    >
      <g class="left-neighbor"><Cloth picks={@old_picks}/></g>
      <g class="right-neighbor" transform="translate({2 * @width})"><Cloth picks={@old_picks}/></g>
      <g transform="translate({@width})">
        <g class="new-strip"><Cloth picks={cloth.there_and_back(mend)}/></g>
      </g>
      <path class="seam" d={stitches(@width, @height) + stitches(2 * @width, @height)}/>
    </svg>
    <figcaption><span>"Old"</span><b>"Yours"</b><span>"Old"</span></figcaption>
  </figure>
}

fn stitches(x: Int, height: Int) -> Text {
  var path = ""
  for y in 0..height { path.add("M{x} {y}m-.35.3l.7.4") }
  path
}
