import ./ink_helpers { bounds_in, engraved, marks }

test "a triplet has a 3, and a bracket unless its beam is under the number" {
  expect engraved("C/3 D/3 E/3 ".repeat(2))[0].ink.labels
      .count(label => label.lettering is :triplet)
    == 2
  expect marks("C/3 D/3 E/3", "bracket") == []
  expect marks("C2/3 D/3", "bracket").size == 4
}

test "a triplet's bracket is above a slur or a tie" {
  (text, curve) = each(("D'/3 E'/3 D'/3\nah _ _", "slur"), ("G'/3 G'/3 G'7/3", "tie"))
  system = engraved(text)[0]
  expect bounds_in(system, "bracket")[0].bottom < bounds_in(system, curve)[0].top
}
