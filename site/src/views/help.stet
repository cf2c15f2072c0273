// How to play.
import widgets/dialog
import widgets/shortcuts
import ../keys

pub view Help(on.close) {
  <dialog.Dialog class="help" aria-label="How to play" on.close={on.close()}>
    <header>
      <h2>"How to play"</h2>
      <button class="ghost" on.click={on.close()}>"Close"</button>
    </header>
    <p><Premise/></p>
    <ol>
      <li>
        <b>"Study the loom. "</b>
        "Choose pedals, singly or together, and weave a row. Each new row costs yarn. If you run out "
        "you can borrow more, but the old weaver’s notes always make your own enough."
      </li>
      <li>
        <b>"Fill in the chart. "</b>
        "Give each thread a frame, and mark the pedals that lift each frame. Number the frames as you "
        "like. Checking is free if a thread has no frame, the chart goes against a row or a note, or "
        "a pedal has fewer than two marks. Any other wrong chart costs a row and the seal for insight."
      </li>
      <li>
        <b>"Weave the strip. "</b>
        "Use your chart to find pedals for each of the robe’s rows, and sew the strip in. It has yarn "
        "of its own."
      </li>
    </ol>
    <h3>"Keys"</h3>
    <shortcuts.Sheet commands={keys.commands}/>
    <p class="muted">"In the chart, the arrow keys move and Space marks a square."</p>
  </dialog.Dialog>
}

pub view Premise() {
  "Under the cloth, each thread passes through one frame, and each pedal lifts several frames. "
  "A thread rises when a pressed pedal lifts its frame."
}
