import ./ink_helpers { bounds_in, engraved, marks_in }
import ./systems { System }

// Each part of a bracket: its hooks, its number, and the notes that have a piece under it.
fn brackets(system: System) -> Text {
  hooks = marks_in(system, "ending_hook").map(mark => F64(mark.x))
  bounds_in(system, "ending")
    .map(line => {
      number = system.ink.labels.first_where(
        label => label.lettering is :ending and line.left < F64(label.x) < line.right
      )
      notes = system.pieces.filter(piece => line.left < F64(piece.x) < line.right)
      (if hooks.has(line.left) { "[" } else { "" })
        + (number?.text else "")
        + notes.map(piece => "{"CDEFGAB"[piece.note..=piece.note]}").join("")
        + (if hooks.has(line.right) { "]" } else { "" })
    })
    .join(" ")
}

test "the first ending's bracket is closed, and the second's is open and ends with its bar" {
  expect engraved("|: C4 [1 D4 :| [2 E4 F4").map(brackets) == ["[1.D] [2.E"]
  expect engraved("C |: D4 [1 E4 :| [2 F G6").map(brackets) == ["[1.EE] [2.FG"]
}

test "an ending that's a bar of silence has its bracket" {
  expect engraved("|: R4 :|: R4 [1 R4 :| [2 R4").map(brackets) == ["[1.E] [2.F"]
}

test "the second ending's bracket stops at a repeat sign inside its bar" {
  expect engraved("C4 [1 D4 :| [2 E2 |: F2 G2 :|").map(brackets) == ["[1.D] [2.E"]
}

test "the first ending's bracket runs on over line breaks, and is numbered once" {
  expect engraved("|: C4 [1 D12 :| [2 E4 F4", width: 1000).map(brackets)
    == ["", "[1.D", "D", "D]", "[2.E", ""]
  long = engraved("|: C4 [1 D64 :| [2 E4 F4", width: 4800).map(brackets)
  expect long.size > 2 and long.join("").replace(" ", "") == "[1.{"D".repeat(16)}][2.E"
}
