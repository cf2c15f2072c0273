import widgets/dialog
import ./bench
import ./keys
import ./sight
import ./sound { Speaker, WebAudio }
import ./views/commission { Commission }
import ./views/controls { ShuttleBar, Treadles }
import ./views/finale { Finale }
import ./views/loom_view { LoomPicture }
import ./views/masthead { Masthead }
import ./views/paper { Paper }

with Speaker = WebAudio {}

// No screen throws a player's work away without asking them first.
claim before bench.start_over(_) { dialog.confirm returned true }
claim before bench.clear_chart() { dialog.confirm returned true }

// No screen puts a question to the guild without a yes, unless there's no seal left for it to cost.
claim before bench.play(move) {
  if move == :ask_guild {
    dialog.confirm returned true or bench.has_insight() returned false
  }
}

view Page() {
  <div class="workshop dark dye-{bench.robe.dye.name}" on.keydown={keys.press(event)}>
    <Masthead/>
    if bench.shows_unread_notice { <UnreadNotice/> }
    if bench.game.stage == :sewn { <Finale/> } else { <Bench key={bench.id}/> }
    <dialog.ConfirmDialog/>
  </div>
}

view UnreadNotice() {
  <div class="alert warning unread" role="alert" on.mount={sight.show_notices()}>
    <p>"Your saved work couldn't be read, so this is a new game. The old save has been kept."</p>
    <button class="ghost" on.click={bench.dismiss_unread_notice()}>"Dismiss"</button>
  </div>
}

view Bench() {
  <main class="bench">
    <Commission/>
    <section class="loom-side" aria-label="The loom">
      <LoomPicture/>
      <div class="controls">
        <Treadles/>
        <ShuttleBar/>
      </div>
    </section>
    <Paper/>
  </main>
}
