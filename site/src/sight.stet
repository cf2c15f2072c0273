// Scrolls the page to what the player has to see. The views mark the copies of a row that's just
// been woven, on the loom and on the paper, with the class `just-woven`.
import browser
import page { Rect }

// The gap to leave beside a row that's been scrolled to, in pixels.
const clearance = 32.0

// The style sheet decides whether these stick to an edge of the window, so they're asked.
var advice: Element? = none
var controls: Element? = none

// `ceiling` and `floor` bound the part of the window that nothing sticks over. `controls_below` is
// the room that's left under the pedals, if they hang below the loom and so can be out of sight.
data Clearing { ceiling: F64, floor: F64, controls_below: F64? }

// How far the page can move before a row is hidden at the top, or at the bottom. Each is negative
// if it's hidden there already.
data Room { above: F64, below: F64 }

pub fn set_advice(element: Element) { @advice = element }

pub fn set_controls(element: Element) { @controls = element }

pub action show_row() {
  restart if running

  await next_draw()
  clearing = measure_clearing() else return
  distance = choose_scroll(measure_rooms(clearing), clearing.controls_below) else return
  window.scroll_by(0, distance)
}

fn measure_clearing() -> Clearing? {
  (loom, top, foot) = (try page.rect(".loom"), try page.rect(".advice"), try page.rect(".controls"))
  height = F64(Window.size().1)
  ceiling = if sticks(try @advice, "top") { top.height } else { 0.0 }
  if sticks(try @controls, "bottom") {
    Clearing { ceiling, floor: height - foot.height, controls_below: none }
  } else {
    Clearing { ceiling, floor: height, controls_below: height - bottom(loom) - foot.height }
  }
}

fn sticks(element: Element, edge: Str) -> Bool {
  style = window.get_computed_style(element)
  style.position == "sticky" and style.get_property_value(edge) != "auto"
}

// Each copy of the row has a room. The advice is on the paper, so it never covers the loom's.
fn measure_rooms(clearing: Clearing) -> List<Room> {
  var rooms = List<Room>()
  for (selector, top) in [
    (".loom .just-woven", 0.0),
    (".paper .just-woven svg", clearing.ceiling),
  ] {
    row = page.rect(selector) else continue
    rooms.push(Room { above: row.y - top, below: clearing.floor - bottom(row) })
  }

  rooms
}

// It's none if a copy is in sight already. Otherwise it goes to the nearest that fits in the window
// together with the pedals.
fn choose_scroll(rooms: [Room], controls_below: F64?) -> F64? {
  if rooms.any(room => room.above >= 0.0 and room.below >= 0.0) { return none }
  with_controls =
    rooms.map(room => Room { ..room, below: min(room.below, controls_below else room.below) })
  with_controls.min_by(room => (room.above + room.below < 0.0, room.scroll().abs()))?.scroll()
}

// In a narrow window the advice can gain or lose a line at an undo, and the button has to stay
// under the finger for the next one.
pub action hold_undo_still() {
  restart if running

  before = page.rect("#undo") else return
  if bottom(before) <= 0.0 or before.y >= F64(Window.size().1) { return }
  await next_draw()
  after = page.rect("#undo") else return
  window.scroll_by(0, after.y - before.y)
}

// The notices about saves are at the top of the page. After a reload the browser would go back to
// where the page was, at a time of its own choosing, so it's told not to until the page is left.
pub action show_notices() {
  restart if running

  window.history.scroll_restoration = :manual
  _ = await Window.next_frame()
  window.scroll_to(0, 0)
  await Window.wait_for(["pagehide"])
  window.history.scroll_restoration = :auto
}

fn bottom(box: Rect) -> F64 { box.y + box.height }

// The shortest scroll that clears both edges. If the window is too short for that, it's the top.
fn Room.scroll(self) -> F64 {
  gap = ((@above + @below) / 2.0).clamp(0.0, clearance)
  min(max(0.0, gap - @below), @above - gap)
}
