// The pedals of a loom, one at a time and in sets.
import json { Json }

pub table Pedal | letter: Str {
  a             | "A"
  b             | "B"
  c             | "C"
  d             | "D"
  e             | "E"
  f             | "F"
}

// A set of pedals, such as those that are pressed together, or those that are tied to one frame.
pub data Pedals {
  a: Bool = false,
  b: Bool = false,
  c: Bool = false,
  d: Bool = false,
  e: Bool = false,
  f: Bool = false,
}

pub Pedal is Json
pub Pedals is Json

pub fn Pedals.has(self, pedal: Pedal) -> Bool {
  match pedal {
    :a => @a
    :b => @b
    :c => @c
    :d => @d
    :e => @e
    :f => @f
  }
}

// Adds the pedal if it's missing, and otherwise takes it out.
pub fn Pedals.toggle(edit self, pedal: Pedal) {
  claim every other: Pedal { @has(other) == ((old self).has(other) != (other == pedal)) }

  match pedal {
    :a => @a = not @a
    :b => @b = not @b
    :c => @c = not @c
    :d => @d = not @d
    :e => @e = not @e
    :f => @f = not @f
  }
}

pub fn Pedals.of(members: [Pedal]) -> Pedals {
  claim every pedal: Pedal { result.has(pedal) == members.has(pedal) }

  Pedals {
    a: members.has(:a),
    b: members.has(:b),
    c: members.has(:c),
    d: members.has(:d),
    e: members.has(:e),
    f: members.has(:f),
  }
}

// Reads a set from its letters, as in "AC".
pub fn Pedals.named(letters: Str) -> Pedals {
  Pedals.of(Pedal.all.filter(pedal => letters.contains(pedal.letter)))
}

pub fn Pedals.is_empty(self) -> Bool {
  claim result == every pedal: Pedal { not @has(pedal) }

  self == Pedals {}
}

pub fn Pedals.overlaps(self, other: Pedals) -> Bool {
  claim result == any pedal: Pedal { @has(pedal) and other.has(pedal) }

  (@a and other.a)
    or (@b and other.b)
    or (@c and other.c)
    or (@d and other.d)
    or (@e and other.e)
    or (@f and other.f)
}

pub fn Pedals.includes(self, other: Pedals) -> Bool {
  claim result == every pedal: Pedal { @has(pedal) or not other.has(pedal) }

  Pedal.all.all(pedal => @has(pedal) or not other.has(pedal))
}

// Whether a loom that has these `pedals` can weave a row with those that are `pressed`.
pub fn can_press(pedals: Pedals, pressed: Pedals) -> Bool {
  claim result
    == ((any pedal: Pedal { pressed.has(pedal) })
      and every pedal: Pedal { pedals.has(pedal) or not pressed.has(pedal) })

  not pressed.is_empty() and pedals.includes(pressed)
}

pub fn Pedals.list(self) -> List<Pedal> {
  claim every pedal: Pedal { result.has(pedal) == @has(pedal) }

  Pedal.all.filter(pedal => @has(pedal))
}

// Spells the set as `named` reads it.
pub fn Pedals.letters(self) -> Text { @list().map(pedal => pedal.letter).join("") }

// Names the set as the page does, as in "A + C".
pub fn Pedals.label(self) -> Text { @list().map(pedal => pedal.letter).join(" + ") }

expect Pedals.named("CA").label() == "A + C"
expect Pedals.named("").is_empty() and not Pedals.named("F").is_empty()
