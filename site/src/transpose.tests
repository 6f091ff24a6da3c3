import ./examples
import ./music/clef { Clef }

fn moved(text: Str, semitones: Int) -> Text {
  song = transposed(Song { text }, semitones)
  "{song.key.label()}: {song.text}"
}

test "letters are respelled for the new key, and all else is kept" {
  expect moved("C2  E/. | R B\nwords: a bed, a", 1) == "D♭ major: Db2  F/. | R C'\nwords: a bed, a"
  expect moved("C F# Bb", -1) == "B major: B, E# A"
}

test "a note that would need three sharps is respelled" { expect moved("E##", -1) == "B major: E#" }

test "a tune that would leave the range is refused" {
  expect moved("C B''", 1) fails :too_far
  expect moved("C,,", -1) fails :too_far
}

test "going up and then down gives the song back" {
  (example, semitones) = (each(examples.all), each(1..12))
  up = transposed(example, semitones)
  expect transposed(up, -semitones) == example
}

type Semitones = Int where -6 <= it <= 6
type Length = Int where 1 <= it <= 200

table Octave | mark: Str {
  low        | ","
  home       | ""
  high       | "'"
}

test "in any key and clef, the new text has the same tune, moved by just that much" (
  typed: List<(Letter, Accidental, Octave, Length)>,
  signature: Key,
  clef: Clef,
  semitones: Semitones,
) {
  words = typed.map(
    ((letter, sign, octave, ticks)) => "{letter.name}{sign.symbol}{octave.mark}{ticks}/24"
  )
  song = Song { text: words.map(word => "R {word}\nlà").join("\n"), key: signature, clef }
  new_song = transposed(song, semitones)
  (before, after) = (read_tune(song).notes, read_tune(new_song).notes)
  expect before.size == 2 * typed.size and after.size == before.size
  for i, was in before {
    expect after[i].note.pitch?.midi() == was.note.pitch.map(pitch => pitch.midi() + semitones)
    expect after[i].note.ticks == was.note.ticks
    expect after[i].lyrics.map(lyric => lyric.sung) == was.lyrics.map(lyric => lyric.sung)
  }

  // Each fifth moves the tonic by seven semitones.
  expect (7 * (new_song.key.fifths - signature.fifths) - semitones) % 12 == 0
  expect new_song.key.mode == signature.mode
}

test "a mistyped note isn't left behind in the old key" {
  expect moved(each("C D/5 E", "C H E", "G A\nCDEF GABC"), 2) fails :unread_note
}

test "a miscounted bar or a spare syllable doesn't stop a transposition" {
  expect moved("C |\nla la", 2) == "D major: D |\nla la"
}

table Slip    | before: Str | after: Str {
  nothing     | ""          | ""
  stray_start | "("         | ""
  stray_end   | ""          | "x"
  no_length   | ""          | "0"
  too_long    | ""          | "99"
  uneven      | ""          | "/5"
}

fn mended(song: Song) -> Song {
  var text = song.text
  for slip in Slip.all.filter(slip => slip is not :nothing) {
    text = text.replace(slip.before + slip.after, "")
  }

  Song { ..song, text }
}

test "slips can be mended before or after a transposition, with the same result" (
  typed: List<(Letter, Slip)>,
  semitones: Semitones,
) {
  song = Song {
    text: typed.map(((letter, slip)) => "{slip.before}{letter.label}{slip.after}").join(" "),
  }

  new_song = transposed(song, semitones) catch refusal {
    expect refusal is :unread_note and mended(song) != song
    return
  }

  expect mended(new_song) == transposed(mended(song), semitones)
}

test "transposing leaves repeat symbols alone" {
  expect moved("|: C4 [1 D4 :| [2 E4 F4", 1) == "D♭ major: |: Db4 [1 Eb4 :| [2 F4 Gb4"
  expect moved("|:C4:|:D4:|", 2) == "D major: |:D4:|:E4:|"
}

test "a wrong repeat doesn't stop a transposition" {
  expect moved("|: C4 D :|", 2) == "D major: |: D4 E :|"
  expect moved("|: C4 D4", 2) == "D major: |: D4 E4"
  expect moved("|: C4 [1 D4 :| E4", 2) == "D major: |: D4 [1 E4 :| F#4"
  expect moved("C4 |: :|", 2) == "D major: D4 |: :|"
  expect moved("C/3 |: D/3 E/3 F3 G/3 :|", 2) == "D major: D/3 |: E/3 F#/3 G3 A/3 :|"
}
