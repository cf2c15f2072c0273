// The old weaver's notes, in words.
import ./rules/notes { Note }

pub fn wording(note: Note) -> Text {
  match note {
    :opposite(p, q) => "{q.letter} lifts just the frames that {p.letter} leaves down."
    :overlap(p, q, r) =>
      "{r.letter} lifts just the frames that both {p.letter} and {q.letter} lift."
    :difference(p, q, r) =>
      "{r.letter} lifts just the frames that {p.letter} or {q.letter} lifts, but not both."
    :apart(p, q, r) =>
      "No frame is lifted by more than one of {p.letter}, {q.letter} and {r.letter}."
    :shared_out(p, q, r, s) =>
      "Every frame is lifted by exactly one of {p.letter}, {q.letter}, {r.letter} and {s.letter}."
  }
}

// How the note saves yarn, for a player who asks.
pub fn hint(note: Note) -> Text {
  rows = "Weave {note.telling_rows().map(pressed => pressed.label()).join(", then ")}."
  match note {
    :opposite(_, q) => "{rows} The threads that stay down are {q.letter}’s."
    :overlap(_, _, r) => "{rows} The threads that rise both times are {r.letter}’s."
    :difference(_, _, r) => "{rows} The threads that rise just once are {r.letter}’s."
    :apart(p, q, r) => "{rows} A thread that rises both times is {q.letter}’s, only the first time {p.letter}’s, and only the second time {r.letter}’s."
    :shared_out(p, q, r, s) => "{rows} A thread that rises both times is {q.letter}’s, only the first time {p.letter}’s, only the second time {r.letter}’s, and neither time {s.letter}’s."
  }
}

// Every guild robe has this note too.
pub const standing_note = "Each pedal, pressed alone, wove one of the robe's rows."

pub const standing_hint = "Any other row took several pedals. Look for the rows that can’t be made by laying others together, since each of those is a pedal’s own."

// What to look for in a guild robe. Which rows to weave is left to the player.
pub fn robe_hint(note: Note) -> Text {
  match note {
    :opposite(p, q) => "Look for two of the robe’s rows in which each thread is up exactly once. They could be {p.letter}’s and {q.letter}’s, either way round."
    :overlap(p, q, r) => "Look for a row of the robe that has just the threads that two others share. It could be {r.letter}’s, and they could be {p.letter}’s and {q.letter}’s, either way round."
    :difference(p, q, r) => "Look for three of the robe’s rows in which each thread is up twice or not at all. They could be {p.letter}’s, {q.letter}’s and {r.letter}’s, in any order."
    :apart(p, q, r) => "Look for three of the robe’s rows in which no thread is up more than once. They could be {p.letter}’s, {q.letter}’s and {r.letter}’s, in any order."
    :shared_out(p, q, r, s) => "Look for four of the robe’s rows in which each thread is up exactly once. They could be {p.letter}’s, {q.letter}’s, {r.letter}’s and {s.letter}’s, in any order."
  }
}
