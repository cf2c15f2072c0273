import ./helpers { picture, strung }

test "a pedal raises the threads of each frame that it lifts" {
  loom = strung("1234321", "A AB BC C")
  expect picture(loom.weave(Pedals.named("A"))) == "##...##"
  expect picture(loom.weave(Pedals.named("B"))) == ".##.##."
  expect picture(loom.weave(Pedals.named("C"))) == "..###.."
}

test "a frame that two pressed pedals lift still rises" {
  expect picture(strung("1234321", "A AB BC C").weave(Pedals.named("AB"))) == "###.###"
}

test "nothing rises without a pedal that's tied to something" {
  letters = each("", "F")
  expect picture(strung("1234", "A AB BC C").weave(Pedals.named(letters))) == "...."
}

expect Loom.drafted("125", "A AB BC C") is none
expect Loom.drafted("120", "A AB BC C") is none
