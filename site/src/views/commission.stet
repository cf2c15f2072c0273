// The job in hand: the torn robe, its story, and what the old weaver wrote about its loom.
import ../bench
import ./notes { Notes }
import ./robe_view { RobePicture }

pub view Commission() {
  live robe = bench.robe

  <section class="commission" class.guild-study={bench.is_guild_study} aria-label="The robe">
    <div class="torn">
      <RobePicture
        place={:bench}
        pattern={@robe.puzzle.pattern}
        mend={none}
        role="img"
        aria-label="The robe, with its middle strip missing"
      />
    </div>
    <hgroup>
      <h2 id="robe-title" tabindex="-1">{@robe.title}</h2>
      <p>{@robe.story}</p>
    </hgroup>
    <Notes/>
  </section>
}
