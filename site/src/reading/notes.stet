// Reads one typed note, such as "F#'3/2": a letter, a sign, octave marks and a length.
import ../music/bars { Note }
import ../music/pitch { Accidental, Letter, Pitch }
import ../music/value { Ticks, ticks_per_quarter }

// These two limits keep a slip of the finger from drawing pages of ties or of ledger lines.
pub const max_octave_marks = 2
const max_quarters = 64

const signs: List<(Text, Accidental)> = [
  ("##", :double_sharp), ("♯♯", :double_sharp), ("bb", :double_flat), ("♭♭", :double_flat),
  ("#", :sharp), ("♯", :sharp), ("b", :flat), ("♭", :flat), ("♮", :natural),
]

pub table Mistake | advice: Str {
  not_a_note      | "isn’t a note. Use the letters A to G, or R for a rest."
  bad_ending      | "can’t be read. Put a space after each note, and write lengths like 2, /2 or 3/2."
  too_far         | "is too far from the staff. Use at most two octave marks."
  no_length       | "has no length."
  too_long        | "is too long. A note can last up to 64 quarters."
  uneven          | "has a length that can’t be written. Divide by 2, 4 or 8, or by 3 or 6 for triplets."
}

// A letter with no octave marks is in `home_octave`. Fails with a Mistake.
pub fn read_note(word: Str, home_octave: Int) -> Note {
  (pitch, length) = split_pitch(word, home_octave)
  Note { pitch, ticks: read_length(length) }
}

// Reads the pitch at the start of a word, and returns it with the text of the length.
pub fn split_pitch(word: Str, home_octave: Int) -> (Pitch?, Str) {
  initial = word.first_bytes(1).lower_ascii()
  if initial == "r" { return (none, word[1..]) }
  letter = Letter.from_name(initial) else fail Mistake.not_a_note
  (accidental, after_sign) = split_sign(word[1..])
  (octaves, length) = split_octave_marks(after_sign)
  if octaves.abs() > max_octave_marks { fail Mistake.too_far }
  (Pitch { letter, accidental, octave: home_octave + octaves }, length)
}

// Retypes a note with another pitch, and leaves its length as it was typed.
pub fn with_pitch(word: Str, pitch: Pitch, home_octave: Int) -> Text? {
  (_, length) = split_pitch(word, home_octave) catch _ { return none }
  octaves = pitch.octave - home_octave
  if octaves.abs() > max_octave_marks { return none }
  mark = if octaves > 0 { "'" } else { "," }
  "{pitch.letter.label}{pitch.accidental.typed}{mark.repeat(octaves.abs())}{length}"
}

fn split_sign(text: Str) -> (Accidental, Str) {
  for (typed, accidental) in signs {
    if text.strip_prefix(typed) is some(rest) { return (accidental, rest) }
  }

  (:natural, text)
}

fn split_octave_marks(text: Str) -> (Int, Str) {
  var octaves = 0, at = 0
  for mark in text.chars {
    match mark {
      // Phones and word processors turn an apostrophe into a curly one.
      '\'' | '’' | '‘' => octaves += 1
      ',' => octaves -= 1
      else => return (octaves, text[at..])
    }

    at += mark.utf8_size()
  }

  (octaves, "")
}

// A number of quarter notes. It's kept as a fraction, so that nothing is rounded.
data Fraction { above: i128, below: i128 }

fn read_length(text: Str) -> Ticks {
  quarters = read_dotted(text) else fail Mistake.bad_ending
  if quarters.above == 0 or quarters.below == 0 { fail Mistake.no_length }
  if quarters.above > quarters.below * max_quarters { fail Mistake.too_long }
  if quarters.above * ticks_per_quarter % quarters.below != 0 { fail Mistake.uneven }
  Int(quarters.above * ticks_per_quarter / quarters.below)
}

// A dot adds half, and a second dot adds a quarter more.
fn read_dotted(text: Str) -> Fraction? {
  if text.strip_suffix("..") is some(rest) { return (try read_fraction(rest)).times(7, 4) }
  if text.strip_suffix(".") is some(rest) { return (try read_fraction(rest)).times(3, 2) }
  read_fraction(text)
}

// Reads "3/2", "/4", "2" or "". A slash with nothing after it halves the length.
fn read_fraction(text: Str) -> Fraction? {
  (above, below) = text.cut('/')
  number = try read_decimal(if above.is_empty() { "1" } else { above })
  divisor = below else "1"
  number.times(1, if divisor.is_empty() { 2 } else { try read_digits(divisor) })
}

fn read_decimal(text: Str) -> Fraction? {
  (units, after_point) = text.cut('.')
  if after_point == "" { return none }
  decimals = after_point else ""
  Fraction {
    above: try read_digits(units + decimals),
    below: try read_digits("1" + "0".repeat(decimals.size)),
  }
}

fn read_digits(text: Str) -> u32? { u32.of(try text.parse_digits(10)) }

fn Fraction.times(self, above: u32, below: u32) -> Fraction {
  Fraction { above: @above * above, below: @below * below }
}
