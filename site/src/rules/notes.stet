// The old weaver's notes. Each is a fact about the pedals that holds for every frame, and each lets
// a thoughtful player get by with fewer rows than the loom has pedals.
import ./chart { Chart }
import ./loom { Loom }
import ./pedals { Pedal, Pedals }

pub type Note =
  | opposite(Pedal, Pedal)
  | overlap(Pedal, Pedal, Pedal)
  | difference(Pedal, Pedal, Pedal)
  | apart(Pedal, Pedal, Pedal)
  | shared_out(Pedal, Pedal, Pedal, Pedal)

// Whether a frame could be tied to just these pedals.
pub fn Note.allows(self, tied: Pedals) -> Bool {
  match self {
    :opposite(p, q) => tied.has(q) != tied.has(p)
    :overlap(p, q, r) => tied.has(r) == (tied.has(p) and tied.has(q))
    :difference(p, q, r) => tied.has(r) == (tied.has(p) != tied.has(q))
    :apart(p, q, r) => [p, q, r].count(pedal => tied.has(pedal)) <= 1
    :shared_out(p, q, r, s) => [p, q, r, s].count(pedal => tied.has(pedal)) == 1
  }
}

pub fn Note.pedals(self) -> Pedals {
  match self {
    :opposite(p, q) => Pedals.of([p, q])
    :overlap(p, q, r) | :difference(p, q, r) | :apart(p, q, r) => Pedals.of([p, q, r])
    :shared_out(p, q, r, s) => Pedals.of([p, q, r, s])
  }
}

// Rows from which all of the note's pedals can be worked out.
pub fn Note.telling_rows(self) -> List<Pedals> {
  claim every pressed in result { not pressed.is_empty() and @pedals().includes(pressed) }

  match self {
    :opposite(p, _) => [Pedals.of([p])]
    :overlap(p, q, _) | :difference(p, q, _) => [Pedals.of([p]), Pedals.of([q])]
    :apart(p, q, r) | :shared_out(p, q, r, _) => [Pedals.of([p, q]), Pedals.of([q, r])]
  }
}

pub fn all_allow(notes: [Note], tied: Pedals) -> Bool { notes.all(note => note.allows(tied)) }

// The rows that a thrifty weaver would try: those for each note, and one for each of the loom's
// pedals that no note mentions.
pub fn thrifty_rows(notes: [Note], pedals: Pedals) -> List<Pedals> {
  claim if notes.all(note => pedals.includes(note.pedals())) {
    every pressed in result { not pressed.is_empty() and pedals.includes(pressed) }
  }

  unmentioned = pedals.list().filter(pedal => not notes.any(note => note.pedals().has(pedal)))
  notes.flat_map(note => note.telling_rows()) + unmentioned.map(pedal => Pedals.of([pedal]))
}

// Those rows leave nothing to luck: a finished chart that follows the notes, and gets them right,
// is accepted.
pub proof fn thrifty_rows_are_enough(notes: [Note], pedals: Pedals, loom: Loom, chart: Chart) {
  require chart.width() == loom.width() and chart.is_complete()
  require every thread in 0..loom.width() {
    pedals.includes(loom.raisers(thread))
      and all_allow(notes, loom.raisers(thread))
      and pedals.includes(chart.raisers(thread))
      and all_allow(notes, chart.raisers(thread))
  }

  require every pressed in thrifty_rows(notes, pedals) {
    chart.weave(pressed) == loom.weave(pressed)
  }

  claim chart.fits(loom)

  prove every thread in 0..loom.width() { chart.raisers(thread) == loom.raisers(thread) } by {
    thrifty_rows_tell_apart(notes, pedals, chart.raisers(thread), loom.raisers(thread))
  }
}

// Two threads that behave alike in those rows are raised by the same pedals.
proof fn thrifty_rows_tell_apart(notes: [Note], pedals: Pedals, one: Pedals, other: Pedals) {
  require pedals.includes(one) and all_allow(notes, one)
  require pedals.includes(other) and all_allow(notes, other)
  require every pressed in thrifty_rows(notes, pedals) {
    one.overlaps(pressed) == other.overlaps(pressed)
  }

  claim one == other

  prove every note in notes {
    every pedal: Pedal {
      if note.pedals().has(pedal) { one.has(pedal) == other.has(pedal) }
    }
  } by {
    telling_rows_tell_apart(note, one, other)
  }

  prove every pedal: Pedal { one.has(pedal) == other.has(pedal) } by {
    if pedals.has(pedal) and not notes.any(note => note.pedals().has(pedal)) {
      prove thrifty_rows(notes, pedals).has(Pedals.of([pedal]))
    }
  }
}

proof fn telling_rows_tell_apart(note: Note, one: Pedals, other: Pedals) {
  require note.allows(one) and note.allows(other)
  require every pressed in note.telling_rows() { one.overlaps(pressed) == other.overlaps(pressed) }
  claim every pedal: Pedal {
    if note.pedals().has(pedal) { one.has(pedal) == other.has(pedal) }
  }
}
