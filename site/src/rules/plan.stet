// The shortest plans for telling possible looms apart. A plan chooses each row after seeing the
// last, and has to work whichever of the looms is under the cloth.
import ./pedals { Pedal, Pedals, can_press }
import ./stringing { Stringing }

// The looms that are left once these pedals have been pressed, if `truth` is under the cloth.
pub spec fn left_after(pressed: Pedals, truth: Stringing, looms: [Stringing]) -> [Stringing] {
  looms.filter(loom => loom.weave(pressed) == truth.weave(pressed))
}

// Whether this many rows are sure to leave just one of these looms.
pub spec fn is_enough(rows: Int, looms: [Stringing], pedals: Pedals) -> Bool {
  decreases max(rows, 0)

  looms.size <= 1
    or rows > 0 and any pressed: Pedals {
      can_press(pedals, pressed) and every truth in looms {
        is_enough(rows - 1, left_after(pressed, truth, looms), pedals)
      }
    }
}

// Whether a plan of this many rows can begin with these pedals.
pub spec fn opens_plan(pressed: Pedals, rows: Int, looms: [Stringing], pedals: Pedals) -> Bool {
  rows > 0 and can_press(pedals, pressed) and every truth in looms {
    is_enough(rows - 1, left_after(pressed, truth, looms), pedals)
  }
}

// Every way to press pedals, with fewer pedals first, and then by the alphabet.
const presses: List<Pedals> = List
  .filled_by(63, at => Pedals.of(Pedal.all.filter(pedal => ((at + 1) >> Int(pedal)) % 2 == 1)))
  .sorted_by(pressed => (pressed.list().size, pressed.letters()))

// `opening` is none if there's nothing to weave.
pub data Plan { rows: Size, opening: Pedals? }

// It's none if it would take more than `most_rows`.
pub fn shortest_plan(looms: [Stringing], pedals: Pedals, most_rows: Size) -> Plan? {
  claim (result is not none) == is_enough(most_rows, looms, pedals)
  claim if result is some(plan) {
    plan.rows <= most_rows
      and is_enough(plan.rows, looms, pedals)
      and (every fewer in 0..plan.rows { not is_enough(fewer, looms, pedals) })
      and match plan.opening {
        some(pressed) => looms.size > 1 and opens_plan(pressed, plan.rows, looms, pedals)
        none => looms.size <= 1
      }
  }

  if looms.size <= 1 { return Plan { rows: 0, opening: none } }
  for rows in 1..=most_rows {
    if first_opening(looms, pedals, rows) is some(opening) {
      proof more_rows_are_enough(rows, most_rows, looms, pedals)
      return Plan { rows, opening }
    }
  }

  none
}

fn first_opening(looms: [Stringing], pedals: Pedals, rows: Size) -> Pedals? {
  require rows > 0 and looms.size > 1
  claim (result is not none) == is_enough(rows, looms, pedals)
  claim if result is some(pressed) { opens_plan(pressed, rows, looms, pedals) }

  for at, pressed in presses {
    invariant every tried in presses[..at] { not opens_plan(tried, rows, looms, pedals) }

    if can_press(pedals, pressed) and is_sure(pressed, looms, pedals, rows) { return pressed }
  }

  prove every pressed: Pedals { not opens_plan(pressed, rows, looms, pedals) }
  none
}

// Whether the rest of the rows are enough, however the row of these pedals comes out.
fn is_sure(pressed: Pedals, looms: [Stringing], pedals: Pedals, rows: Size) -> Bool {
  require rows > 0
  claim result == every truth in looms {
    is_enough(rows - 1, left_after(pressed, truth, looms), pedals)
  }

  for truth in looms {
    left = looms.filter(loom => loom.weaves_like(truth, pressed))
    if left.size <= 1 { continue }
    if rows == 1 or first_opening(left, pedals, rows - 1) is none { return false }
  }

  true
}

pub proof fn more_rows_are_enough(rows: Int, more: Int, looms: [Stringing], pedals: Pedals) {
  require rows <= more
  claim if is_enough(rows, looms, pedals) { is_enough(more, looms, pedals) }
  claim every pressed: Pedals {
    if opens_plan(pressed, rows, looms, pedals) { opens_plan(pressed, more, looms, pedals) }
  }

  decreases max(rows, 0)

  if rows > 0 {
    prove every pressed: Pedals {
      every truth in looms {
        left = left_after(pressed, truth, looms)
        if is_enough(rows - 1, left, pedals) { is_enough(more - 1, left, pedals) }
      }
    } by {
      more_rows_are_enough(rows - 1, more - 1, left_after(pressed, truth, looms), pedals)
    }
  }
}

// Ruling looms out never makes the plan longer.
pub proof fn enough_for_fewer(rows: Int, few: [Stringing], many: [Stringing], pedals: Pedals) {
  require few.all_distinct(loom => loom) and every loom in few { many.has(loom) }
  claim if is_enough(rows, many, pedals) { is_enough(rows, few, pedals) }
  decreases max(rows, 0)

  if rows > 0 {
    prove every pressed: Pedals {
      every truth in few {
        if is_enough(rows - 1, left_after(pressed, truth, many), pedals) {
          is_enough(rows - 1, left_after(pressed, truth, few), pedals)
        }
      }
    } by {
      enough_for_fewer(
        rows - 1,
        left_after(pressed, truth, few),
        left_after(pressed, truth, many),
        pedals,
      )
    }
  }
}
