// Scrolls the page to what the player has to see. The views mark the copies of a row that's just
// been woven, on the loom and on the paper, with the class `just-woven`.
import browser
import page { Rect }

// The gap to leave beside a row that's been scrolled to, in pixels.
const clearance = 32.0

// How far the page can move before a row is hidden at the top, or at the bottom. Each is negative
// if it's hidden there already.
data Room { above: F64, below: F64 }

pub action show_row() {
  restart if running

  await next_draw()
  loom = page.rect(".loom") else return
  controls = page.rect(".controls") else return
  advice = page.rect(".advice") else return
  height = F64(Window.size().1)

  // In one column, the pedals stick to the foot of the window, and the paper's advice to its top.
  // In the study of a guild robe, the advice sticks in any window.
  is_one_column = advice.x < controls.x + controls.width
  floor = if is_one_column { height - controls.height } else { height }
  is_advice_stuck = is_one_column or page.rect(".guild-study .advice") is not none
  ceiling = if is_advice_stuck { advice.height } else { 0.0 }
  var rooms = List<Room>()
  for (selector, top) in [(".loom .just-woven", 0.0), (".paper .just-woven svg", ceiling)] {
    row = page.rect(selector) else continue
    rooms.push(Room { above: row.y - top, below: floor - bottom(row) })
  }

  if rooms.any(room => room.above >= 0.0 and room.below >= 0.0) { return }

  // Otherwise the pedals hang below the loom, and have to come into the window with the row.
  if not is_one_column {
    for edit room in rooms {
      room.below = min(room.below, height - bottom(loom) - controls.height)
    }
  }

  best = rooms.min_by(room => (room.above + room.below < 0.0, room.scroll().abs())) else return
  window.scroll_by(0, best.scroll())
}

// In a narrow window the advice can gain or lose a line at an undo, and the button has to stay
// under the finger for the next one.
pub action hold_undo_still() {
  restart if running

  before = page.rect("#undo") else return
  if bottom(before) <= 0.0 or before.y >= F64(Window.size().1) { return }
  await next_draw()
  after = page.rect("#undo") else return
  window.scroll_by(0, after.y - before.y)
}

// The notices about saves are at the top of the page. After a reload the browser would go back to
// where the page was, at a time of its own choosing, so it's told not to until the page is left.
pub action show_notices() {
  restart if running

  window.history.scroll_restoration = :manual
  _ = await Window.next_frame()
  window.scroll_to(0, 0)
  await Window.wait_for(["pagehide"])
  window.history.scroll_restoration = :auto
}

fn bottom(box: Rect) -> F64 { box.y + box.height }

// The shortest scroll that clears both edges. If the window is too short for that, it's the top.
fn Room.scroll(self) -> F64 {
  gap = ((@above + @below) / 2.0).clamp(0.0, clearance)
  min(max(0.0, gap - @below), @above - gap)
}
