import browser
import widgets/dialog
import ./bench
import ./keys
import ./sight
import ./sound { Speaker, WebAudio }
import ./views/commission { Commission }
import ./views/controls { ShuttleBar, Treadles }
import ./views/finale { Finale }
import ./views/loom_view { LoomPicture }
import ./views/masthead { Masthead }
import ./views/paper { Paper }
import ./views/save_notices { SaveNotices }

with Speaker = WebAudio {}

// No screen throws a player's work away without asking them first.
claim before bench.start_over(_) { dialog.confirm returned true }
claim before bench.clear_chart() { dialog.confirm returned true }
claim before bench.bring_back(_) { dialog.confirm returned true }

// No screen puts a question to the guild without a yes, unless there's no seal left for it to cost.
claim before bench.play(move) {
  if move == :ask_guild {
    dialog.confirm returned true or bench.has_insight() returned false
  }
}

// The seal is looked for in the latest save, and not in what this tab last heard of it.
claim before bench.has_insight() { bench.read_save_again() called }

view Page() {
  <div class="workshop dark dye-{bench.robe.dye.name}" on.keydown={keys.press(event)}>
    <Masthead/>
    <SaveNotices/>
    if bench.game.stage == :sewn { <Finale/> } else { <Bench key={bench.id}/> }
    <dialog.ConfirmDialog/>
  </div>
}

view Bench() {
  <main class="bench">
    <Commission/>
    <section class="loom-side" aria-label="The loom">
      <LoomPicture/>
      <div class="controls" on.mount={sight.set_controls(element)}>
        <Treadles/>
        <ShuttleBar/>
      </div>
    </section>
    <Paper/>
  </main>
}
