import ../score { Score }
import ../song { Song }
import ./ink_helpers { bounds_in, engraved, marks, marks_in }
import ./systems

test "ties join a note's own pieces, and not repeated notes or rests" {
  expect ["C9", "C4 C4", "C R8"].map(text => marks(text, "tie").size) == [2, 0, 0]
}

test "a tie curves away from the stem" {
  expect marks("R3 G2 R2 D'2", "tie").map(mark => mark.y) == [172, -172]
}

test "a tie between opposite stems crosses neither" {
  system = engraved("R3 C/ C'3/2")[0]
  tie = marks_in(system, "tie")[0]
  expect tie.y == -122 and tie.x > marks_in(system, "stem")[1].x
}

test "a tie that's cut by a line break shows on both lines" {
  drawn = engraved("C C C C2 C C C", width: 3000)
  expect drawn.map(system => marks_in(system, "tie").size) == [1, 1]
}

test "a slur runs from its syllable's first note to its last, clear of those between" {
  system = engraved("G A C A G\nso ah _ _ me")[0]
  slur = bounds_in(system, "slur")[0]
  expect (slur.left, slur.right) == (F64(system.pieces[1].x), F64(system.pieces[3].x))
  expect slur.bottom > bounds_in(system, "black_head")[2].bottom + 50.0
}

test "only the first verse has slurs" { expect marks("C D\none two\nah _", "slur") == [] }

test "notes that share a syllable are slurred, even over a line break" {
  expect marks("C D E F G A\nA-_ _ men so _", "slur").size == 2
  expect marks("C R D\nah _", "slur") == []
  expect engraved("C C C C D E F G\nso la la la _", width: 3000)
      .map(system => marks_in(system, "slur").size)
    == [1, 1]
}

test "two notes at one height aren't slurred, since that would be read as a tie" {
  expect marks("{each("G G", "R3 F F", "R3 F# F#")}\nah _", "slur") == []
}

test "two notes at one height are slurred if a sign tells them apart, or a third note joins them" {
  expect marks(each("F F#\nah _", "R3 F# F\nah _", "G G A\nah _ _", "A G G\nah _ _"), "slur").size
    == 1
}

test "a slur goes with the courtesy sign that told it from a tie, and the other slurs stay" {
  (text, slurs) = each(
    ("F#4 F4\nah _", 0),
    ("F#5 F\nah _", 1),
    ("F4 F#8\nah _", 1),
    ("G4 F# F\nla ah _", 1),
    ("F#4 F'4\nah _", 1),
    ("F#4 F2 G2\nah _ _", 1),
  )

  system = systems.engrave(Score(Song { text, has_courtesy_signs: false }), 9000)[0]
  expect marks_in(system, "slur").size == slurs and marks_in(system, "extender").size == 1
  expect marks(text, "slur").size == 1
}

test "a line begins with the end of a slur only if the line before began one" {
  expect engraved("C C C R D E F G\nso la la _", width: 3000)
      .map(system => marks_in(system, "slur").size)
    == [0, 0]
}

test "a verse that has skipped decides slurs only from there on, where the first has no words" {
  tune = "|: C2 D2 [1 E4 :| [2 G2 F2"
  expect marks("{tune}\none\nah _ [2 six", "slur") == []
  expect marks("{tune}\none\nah * * six _", "slur") == []
  expect marks("{tune}\nla la la la la\n[2 six _", "slur") == []
  expect marks("{tune}\none\n[2 six\nA B\n* *\nah _", "slur").size == 1
}

test "no slur or held syllable crosses a closing sign, even at a line break" {
  drawn = engraved("|: C2 D2 :| E4\nah _ _", width: each(9000, 1000))
  d = F64(drawn[0].pieces[1].x)
  expect drawn.flat_map(system => bounds_in(system, "slur")).map(slur => slur.right) == [d]
  expect drawn.flat_map(system => bounds_in(system, "extender")).map(line => line.right)
    == [d + 62.0]
}

test "a slur may cross an opening repeat sign, or go into a first ending" {
  system = engraved("C4 |: D4 [1 E4 :| [2 F4\nah _ _ _")[0]
  expect bounds_in(system, "slur").map(slur => (slur.left, slur.right))
    == [(F64(system.pieces[0].x), F64(system.pieces[2].x))]
}
