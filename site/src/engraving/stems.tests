import ../score { Score }
import ../song { Song }
import ./ink_helpers { bounds_in, marks }
import ./systems

fn stems_of(text: Str) -> List<(Int, Int)> {
  marks(text, "stem").map(mark => (mark.top, mark.bottom))
}

test "stems go down from the middle line and above, and always reach that line" {
  expect stems_of("A B F, R C4") == [(-300, 34), (16, 350), (0, 484)]
}

test "a beam's stems all go the way that its farthest note asks for" {
  expect stems_of("C/ C'/").map(stem => stem.1) == [284, -66]
  expect stems_of("A/ G'/").map(stem => stem.0) == [66, -234]
}

test "notes have a beam or a flag for each halving" {
  expect ["C/ D/ E/ F/", "C/4 D/4 E/", "C/4 D/ E/4"].map(text => marks(text, "beam").size)
    == [2, 2, 3]
  expect ["C/ D/", "C. D/", "C/8"].map(text => marks(text, "flag_up").size) == [0, 1, 3]
}

test "a sixteenth's stub points at its dotted eighth" {
  expect marks("G/. G/4", "beam")[1].x < marks("G/. G/4", "stem")[1].x
  expect marks("G/4 G/.", "beam")[1].x == marks("G/4 G/.", "stem")[0].x
}

test "no beam crosses a repeat sign or the start of an ending" {
  song = Song { text: "G/ C'. E/ D/ :|: G/ C'. C :|", meter: :six_eight, pickup: 12 }
  system = systems.engrave(Score(song), 9000)[0]
  [beam] = bounds_in(system, "beam") else panic("only the E and the D are beamed")
  expect (beam.left, beam.right) == (F64(system.pieces[2].x + 50), F64(system.pieces[3].x + 62))
  expect system.pieces[4].ink.marks.any(mark => mark.name == "flag_up")
  expect marks("R/ |: R7/2 E/ [1 F/ R3 G/ :| [2 A/", "beam") == []
}
