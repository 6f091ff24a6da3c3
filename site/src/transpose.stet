// Moves a song up or down, by rewriting its letters and its key.
import ./limits { has_too_much_text, too_long_message }
import ./music/key { Key }
import ./music/pitch { Accidental, Letter, Pitch }
import ./reading/notes
import ./reading/tune { read_tune }
import ./song { Song }

pub table Refusal | message: Text {
  unread_note     | "Correct the marked notes first, so that they move with the rest."
  too_long        | too_long_message
  too_far         | "That would take a note too far from the staff."
}

// Fails with a Refusal.
pub fn transposed(song: Song, semitones: Int) -> Song {
  tune = read_tune(song)

  // A note that can't be read would stay in the old key. In too long a text, it isn't marked.
  if tune.has_unread_note {
    fail if has_too_much_text(song) { Refusal.too_long } else { Refusal.unread_note }
  }

  // A semitone is seven fifths. Of the keys that sound the same, this picks the one from five flats
  // to six sharps.
  fifths = (song.key.fifths + 7 * semitones + 5).floor_mod(12) - 5
  var text = "", copied = 0
  for typed in tune.notes {
    pitch = typed.note.pitch else continue
    moved = move_pitch(pitch, semitones, fifths - song.key.fifths)
    word = notes.with_pitch(song.text[typed.span.start..typed.span.end], moved, song.clef.octave)
      else fail Refusal.too_far
    text.add(song.text[copied..typed.span.start])
    text.add(word)
    copied = typed.span.end
  }

  Song { ..song, key: Key { ..song.key, fifths }, text: text + song.text[copied..] }
}

// A pitch moves as far round the circle of fifths as its key does, which keeps its role in the key.
fn move_pitch(pitch: Pitch, semitones: Int, fifths: Int) -> Pitch {
  proved require (fifths - 7 * semitones) % 12 == 0
  claim result.midi() == pitch.midi() + semitones

  spelled = spelling(pitch.letter.fifths + 7 * pitch.accidental.semitones + fifths)
  Pitch { ..spelled, octave: spelled.octave + (pitch.midi() + semitones - spelled.midi()) / 12 }
}

// The pitch that's this many fifths above C, in any octave.
fn spelling(fifths: Int) -> Pitch {
  claim (result.midi() - 7 * fifths) % 12 == 0

  // Beyond F double flat and B double sharp, a plainer note that sounds the same stands in.
  place = if -15 <= fifths <= 19 { fifths } else { fifths % 12 }
  for accidental in Accidental.all {
    for letter in Letter.all {
      if letter.fifths + 7 * accidental.semitones == place { return Pitch { letter, accidental } }
    }
  }

  panic("every place in that range has a spelling")
}
