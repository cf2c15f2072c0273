import random
import ./slow_guild { as_slow, slow_looms }

// Reads rows that are drawn with # for a thread that's up.
fn clues_of(pedals: Str, notes: [Note], pictures: Str) -> Clues {
  rows = pictures.words().list().map(word => word.bytes.map(byte => byte == '#'))
  Clues { pedals: Pedals.named(pedals), notes, width: rows[0].size, rows }
}

// Spells each possible loom by the numbers of its pedals' rows.
fn spelled(clues: Clues) -> List<Text> {
  clues.possible_looms()
    .map(
      loom => clues.pedals.list()
        .map(pedal => {
          at = clues.rows.find(loom.weave(Pedals.of([pedal])))
            else panic("that isn't one of the rows")
          "{at + 1}"
        })
        .join("")
    )
    .sorted()
}

test "a row that can't be made from the others has to be a pedal's" {
  expect spelled(clues_of("AB", [], "##.. .##. ###.")) == ["12", "21"]
  expect spelled(clues_of("AB", [], "##.. .##. ..##")).is_empty()
}

test "a spare pedal may have any row, even another pedal's" {
  expect spelled(clues_of("ABC", [], "#. .#")) == ["112", "121", "122", "211", "212", "221"]
  expect spelled(clues_of("ABC", [], "#.. .#. ##.")).has("123")
}

test "the notes hold on every possible loom" {
  expect spelled(clues_of("ABC", [:opposite(:a, :c)], "##.. .##. ..##")) == ["123", "321"]
}

test "on small robes of any kind, the possible looms are those that the slow model finds" {
  set_time_limit(120s)
  notes: List<Note> = [
    :opposite(:b, :d), :overlap(:a, :d, :c), :difference(:b, :c, :d), :apart(:a, :b, :d),
    :shared_out(:a, :b, :c, :d),
  ]
  var rng = random.new(1), solved = 0
  for _ in 0..1500 {
    width = 1 + rng.below(4)
    rows = List.filled_by(1 + rng.below(6), _ => List.filled_by(width, _ => rng.below(2) == 0))
    clues = Clues {
      pedals: Pedals.named("ABCD"),
      notes: rng.sample(notes, rng.below(3)),
      width,
      rows,
    }

    looms = clues.possible_looms()
    expect looms.map(loom => as_slow(loom, 4)).sorted() == slow_looms(clues)
    if not looms.is_empty() { solved += 1 }
  }

  expect solved > 500
}
