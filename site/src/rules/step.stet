// One change to the chart, as it's kept for undoing.
import ./chart { Chart }
import ./pedals { Pedal }

// The charts alone can't tell rubbing out a single mark from taking it off.
pub type Change = thread(thread: Size) | tie(frame: Size, pedal: Pedal) | rub_out

pub data Step { before: Chart, change: Change }

// Whether `after` differs from the chart before this step, and in just the way that the step says.
pub spec fn Step.leads_to(self, after: Chart) -> Bool {
  after != @before
    and after.width() == @before.width()
    and after.ties.size == @before.ties.size
    and match @change {
      :thread(thread) => thread < after.width()
        and after.ties == @before.ties
        and every other, entry in after.threading {
          (entry != @before.threading[other]) == (other == thread)
        }
      :tie(frame, pedal) => frame < after.ties.size
        and after.threading == @before.threading
        and every at, tied in after.ties {
          every other: Pedal {
            (tied.has(other) != @before.ties[at].has(other)) == (at == frame and other == pedal)
          }
        }
      :rub_out => after.is_blank()
    }
}
