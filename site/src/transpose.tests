import ./examples

fn moved(text: Str, semitones: Int) -> Text? {
  song = try transposed(Song { text }, semitones)
  "{song.key.label()}: {song.text}"
}

test "letters are respelled for the new key, and all else is kept" {
  expect moved("C2  E/. | R B H\nwords: a bed, a", 1)
    == "D♭ major: Db2  F/. | R C' H\nwords: a bed, a"
  expect moved("C F# Bb", -1) == "B major: B, E# A"
}

test "a note that would need three sharps is respelled" { expect moved("E##", -1) == "B major: E#" }

test "a tune that would leave the range is refused" {
  expect moved("C B''", 1) is none and moved("C,,", -1) is none
}

test "going up and then down gives the song back" {
  (example, semitones) = (each(examples.all), each(1..12))
  up = transposed(example, semitones) else panic("the examples have room to move")
  expect transposed(up, -semitones) == example
}
