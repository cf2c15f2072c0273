// The state of the page: which robe is on the bench, how its mending stands, and where the
// player's feet are.
import ./rules/game { Game }
import ./rules/pedals { Pedal, Pedals }
import ./rules/robes

// Pedals are chosen first, which shows nothing and costs nothing. Weaving presses them, and they
// stay down until the player begins to choose again.
pub type Feet = choosing(Pedals) | pressing(Pedals)

pub live robe = robes.village[0]
pub var game = Game(robes.village[0].puzzle)
pub var feet = Feet.choosing(Pedals {})

pub live chosen = if @feet is :choosing(pedals) { pedals } else { Pedals {} }
pub live pressed = if @feet is :pressing(pedals) { pedals } else { Pedals {} }

pub fn choose(pedal: Pedal) {
  var pedals = @chosen
  pedals.toggle(pedal)
  @feet = :choosing(pedals)
}

pub fn weave() {
  pedals = @chosen
  if pedals.is_empty() { return }
  @game.weave_sample(pedals)
  @feet = :pressing(pedals)
}
