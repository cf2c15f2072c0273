// The job in hand: the torn robe, its story, and what the old weaver wrote about its loom.
import ../bench
import ../note_words
import ./help { Premise }
import ./robe_view { RobePicture }

pub view Commission() {
  live robe = bench.robe

  <section class="commission" aria-label="The robe">
    <div class="torn">
      <RobePicture
        id={0}
        pattern={@robe.puzzle.pattern}
        mend={none}
        role="img"
        aria-label="The robe, with its middle strip missing"
      />
    </div>
    <hgroup>
      <h2 id="robe-title" tabindex="-1">{@robe.title}</h2>
      <p>{@robe.story}</p>
    </hgroup>
    <div class="notes">
      <h3>"The old weaver’s notes"</h3>
      if @robe.puzzle.notes.is_empty() {
        <div class="note light"><p><Premise/></p></div>
      } else {
        for at, note in @robe.puzzle.notes key at {
          <div class="note light">
            <p>{note_words.wording(note)}</p>
            <details>
              <summary>"How does that help?"</summary>
              {note_words.hint(note)}
            </details>
          </div>
        }
      }
    </div>
  </section>
}
