// How to play.
import widgets/dialog
import widgets/shortcuts
import ../keys

pub view Help(on.close) {
  <dialog.Dialog class="help" aria-label="How to play" on.close={on.close()}>
    <header>
      <h2>"How to play"</h2>
      <button class="ghost" on.click={on.close()}>"Close"</button>
    </header>
    <p><Premise/></p>
    <ol>
      <li>
        <b>"Study the loom. "</b>
        "Choose pedals, singly or together, and weave a row. Each new row costs yarn. If you run out "
        "you can borrow more, but the old weaver’s notes always make your own enough."
      </li>
      <li>
        <b>"Fill in the chart. "</b>
        "Give each thread a frame, and mark the pedals that lift each frame. Number the frames as you "
        "like. Checking is free if a thread has no frame, the chart goes against a row or a note, or "
        "a pedal has fewer than two marks. Any other wrong chart costs a row and the seal for insight."
      </li>
      <li>
        <b>"Weave the strip. "</b>
        "Use your chart to find pedals for each of the robe’s rows, and sew the strip in. It has yarn "
        "of its own."
      </li>
    </ol>
    <p>
      "“Undo”, Ctrl+Z or Cmd+Z takes back your latest change to the chart, even “Rub out”, until the "
      "chart is accepted. It costs nothing, and gives back no yarn or seal. There’s no redo."
    </p>
    <GuildRules/>
    <h3>"Keys"</h3>
    <shortcuts.Sheet commands={keys.commands}/>
    <p class="muted">"In the chart, the arrow keys move and Space marks a square."</p>
  </dialog.Dialog>
}

view GuildRules() {
  <h3>"The guild’s robes"</h3>
  <p>"G1, G2 and so on are harder, and have their own section of “Robes”."</p>
  <ul>
    <li>
      <b>"Read the robe first. "</b>
      "Each pedal, pressed alone, wove one of its rows, and any other row took several pedals. A row "
      "has a tick while some pedals would weave it on your chart."
    </li>
    <li>
      <b>"Leave one possible loom. "</b>
      "The possible looms are the ways to give each pedal one of the robe’s rows so that the notes "
      "hold, every row of the robe can be woven, and your own rows come out as they did. The yarn is "
      "just enough to be sure of leaving one, if you choose each row well."
    </li>
    <li>
      <b>"Ask the guild "</b>
      "for the best row to weave next. That costs no yarn, but loses the seal for insight."
    </li>
    <li>
      <b>"Two more checks are free: "</b>
      "if a pedal alone weaves none of the robe’s rows, or no pedals would weave one of them."
    </li>
  </ul>
}

pub view Premise() {
  "Under the cloth, each thread passes through one frame, and each pedal lifts several frames. "
  "A thread rises when a pressed pedal lifts its frame."
}
