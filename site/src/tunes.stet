// The notes that the loom plays. Each thread has a pitch, so each row has a tune of its own.
import ./rules/loom { Row }

// `at` is in seconds from the start, and `pitch` in semitones above middle C.
pub data Pluck { at: F64, pitch: Int }

const pentatonic = [0, 2, 4, 7, 9]

// The shuttle plucks each raised thread as it passes. The pitch climbs toward the middle thread.
pub fn of_row(row: Row) -> List<Pluck> {
  var tune = List<Pluck>()
  for thread, is_up in row {
    if not is_up { continue }
    step = min(thread, row.size - 1 - thread)
    pitch = 12 * (step / 5) + pentatonic[step % 5]
    tune.push(Pluck { at: 0.15 + 0.6 * F64(thread) / F64(row.size), pitch })
  }

  tune
}

pub const refusal = in_turn([-5, -8], 0.14)
pub const acceptance = in_turn([0, 4, 7, 12], 0.11)
pub const sewing = in_turn([0, 2, 4, 7, 9, 12, 14, 16, 19, 24], 0.16)

fn in_turn(pitches: [Int], gap: F64) -> List<Pluck> {
  List.filled_by(pitches.size, at => Pluck { at: F64(at) * gap, pitch: pitches[at] })
}

expect of_row([true, false, false, true, true, false, true]).map(it => it.pitch) == [0, 7, 4, 0]
