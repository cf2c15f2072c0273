import widgets/dialog
import ./bench
import ./views/commission { Commission }
import ./views/controls { Bobbins, Treadles, WeaveButton }
import ./views/loom_view { LoomPicture }
import ./views/paper { Paper }

view Page() {
  <div class="workshop dark dye-{bench.robe.dye.name}">
    <header class="masthead"><h1>"The Covered Loom"</h1></header>
    <main class="bench">
      <Commission/>
      <section class="loom-side" aria-label="The loom">
        <LoomPicture/>
        <div class="controls">
          <Treadles/>
          <div class="shuttle-bar"><Bobbins/><WeaveButton/></div>
        </div>
      </section>
      <Paper/>
    </main>
    <dialog.ConfirmDialog/>
  </div>
}
