// The page's title, and the buttons that aren't part of the loom.
import icons { Icon }
import ../bench
import ../questions
import ../sound
import ./help { Help }
import ./wardrobe { Wardrobe }

pub view Masthead() {
  var shows_robes = false
  var shows_help = false

  <header class="masthead">
    <h1>"The Covered Loom"</h1>
    <button class="ghost" on.click={@shows_robes = true}>
      <Icon name={icons.shirt}/><span>"Robes"</span>
    </button>
    <button
      class="ghost"
      disabled={not bench.begun.has(bench.id)}
      on.click={await questions.ask(:start_over)}
    >
      <Icon name={icons.rotate_ccw}/><span>"Start over"</span>
    </button>
    <button class="ghost" on.click={@shows_help = true}>
      <Icon name={icons.book_open}/>
      <span>"How to play"</span>
    </button>
    <button
      class="ghost icon"
      aria-label="Sound"
      aria-pressed={sound.is_on}
      on.click={sound.toggle()}
    >
      <Icon name={if sound.is_on { icons.volume_2 } else { icons.volume_x }}/>
    </button>
  </header>
  if @shows_help { <Help on.close={@shows_help = false}/> }
  if @shows_robes { <Wardrobe on.close={@shows_robes = false}/> }
}
