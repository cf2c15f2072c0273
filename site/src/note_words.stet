// The old weaver's notes, in words.
import ./rules/notes { Note }

pub fn wording(note: Note) -> Text {
  match note {
    :opposite(p, q) => "{q.letter} lifts just the frames that {p.letter} leaves down."
    :overlap(p, q, r) =>
      "{r.letter} lifts just the frames that both {p.letter} and {q.letter} lift."
    :difference(p, q, r) =>
      "{r.letter} lifts just the frames that {p.letter} or {q.letter} lifts, but not both."
    :apart(p, q, r) =>
      "No frame is lifted by more than one of {p.letter}, {q.letter} and {r.letter}."
    :shared_out(p, q, r, s) =>
      "Every frame is lifted by exactly one of {p.letter}, {q.letter}, {r.letter} and {s.letter}."
  }
}

// How the note saves yarn, for a player who asks.
pub fn hint(note: Note) -> Text {
  rows = "Weave {note.telling_rows().map(pressed => pressed.label()).join(", then ")}."
  match note {
    :opposite(_, q) => "{rows} The threads that stay down are {q.letter}’s."
    :overlap(_, _, r) => "{rows} The threads that rise both times are {r.letter}’s."
    :difference(_, _, r) => "{rows} The threads that rise just once are {r.letter}’s."
    :apart(p, q, r) => "{rows} A thread that rises both times is {q.letter}’s, only the first time {p.letter}’s, and only the second time {r.letter}’s."
    :shared_out(p, q, r, s) => "{rows} A thread that rises both times is {q.letter}’s, only the first time {p.letter}’s, only the second time {r.letter}’s, and neither time {s.letter}’s."
  }
}
