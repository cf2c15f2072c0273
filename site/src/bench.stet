// The state of the page: which robe is on the bench, how its mending stands, and where the
// player's feet are.
import ./rules/game { Game }
import ./rules/pedals { Pedal, Pedals }
import ./rules/robes

// Pedals are chosen first, which shows nothing and costs nothing. Weaving presses them, and they
// stay down until the player begins to choose again.
pub type Feet = choosing(Pedals) | pressing(Pedals)

pub live robe = robes.village[0]
pub var game = Game(robes.village[0].puzzle)
pub var feet = Feet.choosing(Pedals {})

pub live chosen = if @feet is :choosing(pedals) { pedals } else { Pedals {} }
pub live pressed = if @feet is :pressing(pedals) { pedals } else { Pedals {} }

pub fn choose(pedal: Pedal) {
  var pedals = @chosen
  pedals.toggle(pedal)
  @feet = :choosing(pedals)
}

pub fn weave() {
  pedals = @chosen
  if pedals.is_empty() { return }
  match @game.stage {
    :studying => @game.weave_sample(pedals)
    :weaving => @game.weave_strip(pedals)
    :woven | :sewn => return
  }

  @feet = :pressing(pedals)
}

// Marking a thread's own frame again rubs the mark out.
pub fn mark_thread(thread: Size, frame: Size) {
  is_marked = @game.chart.threading[thread] == frame
  @game.set_frame(thread, if is_marked { none } else { frame })
}

pub fn mark_tie(frame: Size, pedal: Pedal) { @game.toggle_tie(frame, pedal) }

pub fn clear_chart() { @game.clear_chart() }

// A chart that's sent back comes with a row, so the loom is shown weaving it.
pub fn present_chart() {
  @game.present_chart()
  if @game.news is :chart_returned(pedal) { @feet = :pressing(Pedals.of([pedal])) }
  if @game.news is :chart_accepted { @feet = :choosing(Pedals {}) }
}

pub fn sew() { @game.sew() }
