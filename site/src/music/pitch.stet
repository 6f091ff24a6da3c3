// Pitches, spelled as they're written, so that F sharp and G flat are different values.

// `semitones` counts up from C, and `fifths` is the letter's place in the circle of fifths.
pub table Letter | label: Str | semitones: Int | fifths: Int {
  c              | "C"        | 0              | 0
  d              | "D"        | 2              | 2
  e              | "E"        | 4              | 4
  f              | "F"        | 5              | -1
  g              | "G"        | 7              | 1
  a              | "A"        | 9              | 3
  b              | "B"        | 11             | 5
}

// The letters are a tone apart, except for the semitone from E to F.
claim every letter: Letter {
  letter.semitones == 2 * Int(letter) - if letter is :c | :d | :e { 0 } else { 1 }
}

pub table Accidental | semitones: Int | typed: Str | symbol: Str | label: Str {
  double_flat        | -2             | "bb"       | "♭♭"        | "double flat"
  flat               | -1             | "b"        | "♭"         | "flat"
  natural            | 0              | ""         | ""          | "natural"
  sharp              | 1              | "#"        | "♯"         | "sharp"
  double_sharp       | 2              | "##"       | "♯♯"        | "double sharp"
}

claim every sign: Accidental { sign.semitones == Int(sign) - Int(Accidental.natural) }

// Octave 4 runs from middle C up to the next B.
pub data Pitch { letter: Letter, accidental: Accidental = :natural, octave: Int = 4 }

// Counts lines and spaces, so two pitches have the same step if they sit at the same height.
pub fn Pitch.step(self) -> Int { @octave * 7 + Int(@letter) }

// Counts semitones as MIDI does, where middle C is 60.
pub fn Pitch.midi(self) -> Int {
  (@octave + 1) * 12 + @letter.semitones + @accidental.semitones
}

pub fn Pitch.label(self) -> Text { "{@letter.label}{@accidental.symbol}" }

expect Pitch { letter: :a }.midi() == 69
expect Pitch { letter: :c, accidental: :flat }.midi() == Pitch { letter: :b, octave: 3 }.midi()
expect Pitch { letter: :c, accidental: :flat }.step() == Pitch { letter: :b, octave: 3 }.step() + 1
expect Pitch { letter: :f, accidental: :sharp }.label() == "F♯"
expect Accidental.all.all(sign => sign.label == sign.name.replace("_", " "))
