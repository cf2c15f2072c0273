// How a loom is strung, and the rows that it weaves. Threads and frames are counted from 0 here,
// and from 1 on the page.
import ./pedals { Pedal, Pedals }
import ./stringing { Stringing }

// For each thread from the left, whether it rose and so lies over the weft.
pub type Row = List<Bool>

// The threads that are up in one of these rows and down in the other.
pub fn differences(one: Row, other: Row) -> List<Size> {
  require one.size == other.size
  claim every thread: Size {
    result.has(thread) == (thread < one.size and one[thread] != other[thread])
  }

  List<Size>.filled_by(one.size, thread => thread).filter(thread => one[thread] != other[thread])
}

// `threading` has each thread's frame, and `ties` has the pedals that lift each frame.
pub type Loom { pub readonly threading: List<Size>, pub readonly ties: List<Pedals> }
  // Each thread passes through one of the loom's frames.
  claim every frame in @threading { frame < @ties.size }

pub fn Loom.of(threading: [Size], ties: [Pedals]) -> Loom? {
  claim (result is none) == threading.any(frame => frame >= ties.size)
  claim if result is some(loom) { loom.threading == threading and loom.ties == ties }

  if threading.any(frame => frame >= ties.size) { return none }
  Loom { threading, ties }
}

// Strings a loom from a weaver's shorthand: a frame's number for each thread, as in "12321", and a
// word of pedals for each frame, as in "A AB B".
pub fn Loom.drafted(threading: Str, ties: Str) -> Loom? {
  var frames = List<Size>()
  for digit in threading.bytes { frames.push(try Size.of(Int(digit) - '1')) }
  Loom.of(frames, ties.words().list().map(word => Pedals.named(word)))
}

pub fn Loom.width(self) -> Size { @threading.size }

pub fn Loom.lifts(self, pedal: Pedal, frame: Size) -> Bool {
  require frame < @ties.size

  @ties[frame].has(pedal)
}

// The pedals that raise this thread.
pub fn Loom.raisers(self, thread: Size) -> Pedals {
  require thread < @width()

  @ties[@threading[thread]]
}

pub fn Loom.stringing(self) -> Stringing {
  claim every pressed: Pedals { result.weave(pressed) == @weave(pressed) }

  Stringing { raisers: @threading.map(frame => @ties[frame]) }
}

pub fn Loom.weave(self, pressed: Pedals) -> Row {
  claim result.size == @width()

  // A thread rises exactly when a pressed pedal lifts its frame.
  claim every thread in 0..@width() {
    result[thread] == any pedal: Pedal { pressed.has(pedal) and @lifts(pedal, @threading[thread]) }
  }

  @threading.map(frame => @ties[frame].overlaps(pressed))
}
