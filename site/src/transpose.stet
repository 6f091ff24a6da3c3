// Moves a song up or down, by rewriting its letters and its key.
import ./music/key { Key }
import ./music/pitch { Accidental, Letter, Pitch }
import ./reading/notes
import ./reading/tune { read_tune }
import ./song { Song }

// Returns none if a note would end up too far from the staff to be typed, or if one can't be read,
// since that one would stay in the old key.
pub fn transposed(song: Song, semitones: Int) -> Song? {
  tune = read_tune(song)
  if tune.has_unread_note { return none }

  // A semitone is seven fifths. Of the keys that sound the same, this picks the one from five flats
  // to six sharps.
  fifths = (song.key.fifths + 7 * semitones + 5).floor_mod(12) - 5
  var text = "", copied = 0
  for typed in tune.notes {
    pitch = typed.note.pitch else continue
    moved = move_pitch(pitch, semitones, fifths - song.key.fifths)
    text.add(song.text[copied..typed.span.start])
    text.add(
      try notes.with_pitch(song.text[typed.span.start..typed.span.end], moved, song.clef.octave)
    )
    copied = typed.span.end
  }

  Song { ..song, key: Key { ..song.key, fifths }, text: text + song.text[copied..] }
}

// A pitch moves as far round the circle of fifths as its key does, which keeps its role in the key.
fn move_pitch(pitch: Pitch, semitones: Int, fifths: Int) -> Pitch {
  proved require (fifths - 7 * semitones) % 12 == 0
  claim result.midi() == pitch.midi() + semitones

  spelled = spelling(pitch.letter.fifths + 7 * pitch.accidental.semitones + fifths)
  Pitch { ..spelled, octave: spelled.octave + (pitch.midi() + semitones - spelled.midi()) / 12 }
}

// The pitch that's this many fifths above C, in any octave.
fn spelling(fifths: Int) -> Pitch {
  claim (result.midi() - 7 * fifths) % 12 == 0

  // Beyond F double flat and B double sharp, a plainer note that sounds the same stands in.
  place = if -15 <= fifths <= 19 { fifths } else { fifths % 12 }
  for accidental in Accidental.all {
    for letter in Letter.all {
      if letter.fifths + 7 * accidental.semitones == place { return Pitch { letter, accidental } }
    }
  }

  panic("every place in that range has a spelling")
}
