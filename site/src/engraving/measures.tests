import ../score { Score }
import ../song { Song }
import ./ink_helpers { bounds_in, engraved, lyrics_in, marks_in }
import ./systems

test "a bar of silence is a whole rest in any meter" {
  system = systems.engrave(Score(Song { text: "R7", meter: :three_four }), 9000)[0]
  expect system.pieces.flat_map(piece => piece.ink.marks).map(mark => mark.name)
    == ["whole_rest", "whole_rest", "quarter_rest"]
}

test "rests that were typed apart stay apart, so that each can be clicked" {
  expect engraved("R2 R R")[0].pieces.map(piece => piece.note) == [0, 1, 2]
}

test "a flag is clear of the next note's sign" {
  system = engraved("R/ R/4 E/4 F#")[0]
  expect marks_in(system, "flag_up")[0].x + 105 < marks_in(system, "sharp")[0].x
}

test "long syllables push short notes apart" {
  syllables = lyrics_in(engraved("C/8 D/8 E/8\nstrengths {each("", "*", "_")} through")[0])

  // In Times at this size, the two words are 642 and 544 units wide.
  expect syllables[1].x - syllables[0].x > (642 + 544) / 2
}

test "the ledger lines of short notes don't run together" {
  [first, second] = bounds_in(engraved("C/4 C/4")[0], "ledger_line") else panic("each C has one")
  expect first.right < second.left
}

test "no room is kept for a courtesy sign that's left out" {
  song = Song { text: "F#4 F4", has_courtesy_signs: false }
  places = systems.engrave(Score(song), 9000)[0].pieces.map(piece => piece.x)
  expect places == engraved("F#4 G4")[0].pieces.map(piece => piece.x)
  expect places[1] < engraved(song.text)[0].pieces[1].x
}
