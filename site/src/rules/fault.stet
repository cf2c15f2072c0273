// The faults that a player could have seen in their chart, which a check points out for free.
import ./notes { Note }
import ./pedals { Pedal, Pedals }

pub type Fault =
  | unfinished
  | against_row(pressed: Pedals)
  | against_note(note: Note, frame: Size)
  | short_of_marks(pedal: Pedal, marks: Size)
  | stray_pedal(pedal: Pedal)
  | against_robe(row: Size)

// The kinds, in the order that they're looked for. Only a guild robe has the last two.
pub type FaultKind =
  | unfinished
  | against_row
  | against_note
  | short_of_marks
  | stray_pedal
  | against_robe

pub spec fn Fault.kind(self) -> FaultKind {
  match self {
    :unfinished => :unfinished
    :against_row(_) => :against_row
    :against_note(_, _) => :against_note
    :short_of_marks(_, _) => :short_of_marks
    :stray_pedal(_) => :stray_pedal
    :against_robe(_) => :against_robe
  }
}

// A saved check keeps the terms that it was made on, and the first version charged for more.
pub type Terms = first_version | current

pub spec fn Terms.is_free(self, kind: FaultKind) -> Bool {
  self == :current or kind is :unfinished | :against_row | :against_note
}
