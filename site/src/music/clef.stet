// Clefs, which say where on the staff each pitch sits.
import ./pitch { Pitch }

// A letter that's typed without ' or , is in the clef's `octave`.
pub table Clef | label: Str | octave: Int | middle_line: Pitch {
  treble       | "Treble"   | 4           | Pitch { letter: :b, octave: 4 }
  alto         | "Alto"     | 4           | Pitch { letter: :c, octave: 4 }
  bass         | "Bass"     | 3           | Pitch { letter: :d, octave: 3 }
}

// How many lines and spaces a pitch is above the middle line. The top line is 4.
pub fn Clef.place_of(self, pitch: Pitch) -> Int { pitch.step() - @middle_line.step() }

expect Clef.all.map(clef => clef.place_of(Pitch { letter: :c })) == [-6, 0, 6]
