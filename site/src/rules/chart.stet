// The player's chart of a loom, and whether it's right.
import ./loom { Loom, Row, differences }
import ./pedals { Pedal, Pedals }
import ./stringing { Stringing }

// It's like a Loom, except that a thread may not have been given a frame yet.
pub type Chart { pub readonly threading: List<Size?>, pub readonly ties: List<Pedals> }
  claim every entry in @threading {
    if entry is some(frame) { frame < @ties.size }
  }

pub fn Chart.blank(threads: Size, frames: Size) -> Chart {
  claim result.threading.size == threads and result.ties.size == frames and result.is_blank()

  Chart { threading: List.filled(threads, none), ties: List.filled(frames, Pedals {}) }
}

pub fn Chart.is_blank(self) -> Bool {
  @threading.all(entry => entry is none) and @ties.all(tied => tied == Pedals {})
}

pub fn Chart.width(self) -> Size { @threading.size }

// Puts the thread in a frame, or with none, takes it out of its frame.
pub fn Chart.set_frame(edit self, thread: Size, frame: Size?) {
  require thread < @width()
  require if frame is some(chosen) { chosen < @ties.size }

  @threading[thread] = frame
}

pub fn Chart.toggle_tie(edit self, frame: Size, pedal: Pedal) {
  require frame < @ties.size

  @ties[frame].toggle(pedal)
}

// How many threads have no frame yet.
pub fn Chart.loose_threads(self) -> Size { @threading.count(entry => entry is none) }

pub fn Chart.is_complete(self) -> Bool {
  claim result == not @threading.has(none)

  @threading.all(entry => entry is not none)
}

// How many frames the pedal is marked as lifting, whether or not they have threads.
pub fn Chart.marks(self, pedal: Pedal) -> Size { @ties.count(tied => tied.has(pedal)) }

// The pedals that would raise this thread, if the chart were true.
pub fn Chart.raisers(self, thread: Size) -> Pedals {
  require thread < @width()

  if @threading[thread] is some(frame) { @ties[frame] } else { Pedals {} }
}

// The row that a loom would weave if it were strung as the chart says.
pub fn Chart.weave(self, pressed: Pedals) -> Row {
  claim result.size == @width()
  claim every thread in 0..@width() {
    result[thread] == (@threading[thread] is some(frame) and @ties[frame].overlaps(pressed))
  }

  List.filled_by(@width(), thread => @raisers(thread).overlaps(pressed))
}

pub fn Chart.stringing(self) -> Stringing {
  claim every pressed: Pedals { result.weave(pressed) == @weave(pressed) }

  Stringing { raisers: List.filled_by(@width(), thread => @raisers(thread)) }
}

// The threads that the chart gets wrong in this row, leaving out those that have no frame yet.
pub fn Chart.disagreements(self, pressed: Pedals, row: Row) -> List<Size> {
  require row.size == @width()
  claim every thread: Size {
    result.has(thread)
      == (thread < @width()
        and @threading[thread] is not none
        and @weave(pressed)[thread] != row[thread])
  }

  differences(@weave(pressed), row).filter(thread => @threading[thread] is not none)
}

// Finds a pedal whose row the chart gets wrong. Single pedals are enough to try, since a chart that
// gets each of them right gets every combination right.
pub fn Chart.first_slip(self, loom: Loom) -> Pedal? {
  require @width() == loom.width()
  claim (result is none) == every pressed: Pedals { @weave(pressed) == loom.weave(pressed) }
  claim if result is some(pedal) { @weave(Pedals.of([pedal])) != loom.weave(Pedals.of([pedal])) }

  Pedal.all.first_where(pedal => @weave(Pedals.of([pedal])) != loom.weave(Pedals.of([pedal])))
}

pub fn Chart.fits(self, loom: Loom) -> Bool {
  require @width() == loom.width()
  claim result
    == (@is_complete() and every pressed: Pedals { @weave(pressed) == loom.weave(pressed) })

  @is_complete() and @first_slip(loom) is none
}

// Nobody is turned away for how they numbered their frames. Here the chart calls the loom's frame
// `f` by the number `numbering[f]`.
pub proof fn any_numbering_fits(chart: Chart, loom: Loom, numbering: [Size]) {
  require chart.width() == loom.width() and numbering.size == loom.ties.size
  require every frame, number in numbering {
    number < chart.ties.size and chart.ties[number] == loom.ties[frame]
  }

  require every thread, frame in loom.threading { chart.threading[thread] == numbering[frame] }
  claim chart.fits(loom)
}
