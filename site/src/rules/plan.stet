// The shortest plans for telling possible looms apart. A plan chooses each row after seeing the
// last, and has to work whichever of the looms is under the cloth.
import ./pedals { Pedal, Pedals }
import ./puzzle { can_press }
import ./stringing { Stringing }

// Whether this many rows are sure to leave just one of these looms.
pub spec fn is_enough(rows: Int, looms: [Stringing], pedals: Pedals) -> Bool {
  decreases max(rows, 0)

  looms.size <= 1
    or rows > 0 and any pressed: Pedals {
      can_press(pedals, pressed) and every truth in looms {
        is_enough(rows - 1, looms.filter(it => it.weave(pressed) == truth.weave(pressed)), pedals)
      }
    }
}

// Whether a plan of this many rows can begin with these pedals.
pub spec fn opens_plan(pressed: Pedals, rows: Int, looms: [Stringing], pedals: Pedals) -> Bool {
  rows > 0 and can_press(pedals, pressed) and every truth in looms {
    is_enough(rows - 1, looms.filter(it => it.weave(pressed) == truth.weave(pressed)), pedals)
  }
}

// Every way to press pedals, with fewer pedals first, and then by the alphabet.
const presses: List<Pedals> = List
  .filled_by(63, at => Pedals.of(Pedal.all.filter(pedal => ((at + 1) >> Int(pedal)) % 2 == 1)))
  .sorted_by(pressed => (pressed.list().size, pressed.letters()))

// `opening` is none if there's nothing to weave.
pub data Plan { rows: Size, opening: Pedals? }

// It's none if it would take more than `most_rows`.
pub fn shortest_plan(looms: [Stringing], pedals: Pedals, most_rows: Size) -> Plan? {
  claim (result is not none) == is_enough(most_rows, looms, pedals)
  claim if result is some(plan) {
    plan.rows <= most_rows
      and is_enough(plan.rows, looms, pedals)
      and (every fewer in 0..plan.rows { not is_enough(fewer, looms, pedals) })
      and match plan.opening {
        some(pressed) => looms.size > 1 and opens_plan(pressed, plan.rows, looms, pedals)
        none => looms.size <= 1
      }
  }

  if looms.size <= 1 { return Plan { rows: 0, opening: none } }
  for rows in 1..=most_rows {
    if first_opening(looms, pedals, rows) is some(opening) { return Plan { rows, opening } }
  }

  none
}

fn first_opening(looms: [Stringing], pedals: Pedals, rows: Size) -> Pedals? {
  require rows > 0

  presses.first_where(
    pressed => pedals.includes(pressed) and looms.all(truth => {
      left = looms.filter(loom => loom.weaves_like(truth, pressed))
      left.size <= 1 or (rows > 1 and first_opening(left, pedals, rows - 1) is not none)
    })
  )
}
