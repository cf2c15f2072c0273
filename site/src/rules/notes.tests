// Lists each way to tie a frame to these pedals that the note allows.
fn allowed(note: Note, ways: Str) -> Text {
  ways.words().list().filter(word => note.allows(Pedals.named(word))).join(" ")
}

const of_three = "- A B C AB AC BC ABC"

expect allowed(:opposite(:a, :c), of_three) == "A C AB BC"
expect allowed(:overlap(:a, :b, :c), of_three) == "- A B ABC"
expect allowed(:difference(:a, :b, :c), of_three) == "- AB AC BC"
expect allowed(:apart(:a, :b, :c), of_three) == "- A B C"
expect allowed(:shared_out(:a, :b, :c, :d), of_three + " D AD DE") == "A B C D DE"

test "a pedal that no note mentions gets a row to itself" {
  rows = thrifty_rows([:apart(:a, :c, :d)], Pedals.named("ABCD"))
  expect rows.map(pressed => pressed.label()) == ["A + C", "C + D", "B"]
}
