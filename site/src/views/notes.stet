// What the old weaver wrote about the loom, each note with a hint that's folded away.
import ../bench
import ../note_words
import ./help { Premise }

pub view Notes() {
  live puzzle = bench.robe.puzzle

  <div class="notes">
    <h3 class="small-caps">"The old weaver’s notes"</h3>
    if @puzzle.is_guilds() {
      <Slip wording={note_words.standing_note} hint={note_words.standing_hint}/>
    } else if @puzzle.notes.is_empty() {
      <div class="note light"><p><Premise/></p></div>
    }
    for at, note in @puzzle.notes key at {
      <Slip
        wording={note_words.wording(note)}
        hint={if @puzzle.is_guilds() { note_words.robe_hint(note) } else { note_words.hint(note) }}
      />
    }
  </div>
}

view Slip(wording: Str, hint: Str) {
  <div class="note light">
    <p>{wording}</p>
    <details>
      <summary>"How does that help?"</summary>
      {hint}
    </details>
  </div>
}
