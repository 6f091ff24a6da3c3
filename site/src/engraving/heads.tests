import ./ink_helpers { bounds_in, engraved, marks }

test "notes off the staff get ledger lines" {
  expect marks("D G'", "ledger_line") == []
  expect marks("C G, A' C''", "ledger_line").map(mark => mark.y)
    == [300, 300, 400, -300, -300, -400]
}

test "a dot is always in a space" {
  expect marks("G. F/ F. F/ C.", "dot").map(mark => mark.y) == [50, 150, 250]
}

test "a dot is clear of its own note's flags" {
  system = engraved(each("G/.", "F/4."))[0]
  expect bounds_in(system, "flag_up")[0].right < bounds_in(system, "dot")[0].left
}
