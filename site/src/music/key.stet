// Keys and their signatures.
import ./pitch { Accidental, Letter }

const order_of_sharps: List<Letter> = [:f, :c, :g, :d, :a, :e, :b]
const order_of_flats: List<Letter> = [:b, :e, :a, :d, :g, :c, :f]
const tonics = "C♭ G♭ D♭ A♭ E♭ B♭ F C G D A E B F♯ C♯ G♯ D♯ A♯"

// The number of sharps in a signature, or minus the number of flats.
pub type Fifths = Int where -7 <= it <= 7
pub type Mode = major | minor
pub data Key { fifths: Fifths = 0, mode: Mode = :major }

pub fn Key.all(mode: Mode) -> List<Key> { List.filled_by(15, i => Key { fifths: i - 7, mode }) }

// The letters that the signature alters, in the order in which it's printed.
pub fn Key.signature(self) -> List<Letter> {
  if @fifths >= 0 { order_of_sharps[..@fifths] } else { order_of_flats[..-@fifths] }
}

// The sign that the signature is made of.
pub fn Key.sign(self) -> Accidental {
  if @fifths >= 0 { :sharp } else { :flat }
}

// What a note on this letter means when no sign in its bar says otherwise.
pub fn Key.accidental_of(self, letter: Letter) -> Accidental {
  claim result == if @signature().has(letter) { @sign() } else { :natural }

  if letter.fifths < @fifths - 1 { return :sharp }
  if letter.fifths > @fifths + 5 { return :flat }
  :natural
}

pub fn Key.label(self) -> Text {
  // A minor key's tonic is three fifths above that of the major key with the same signature.
  place = @fifths + if @mode is :minor { 10 } else { 7 }
  "{tonics.words().list()[place]} {@mode.name}"
}

expect Key { fifths: 3 }.signature() == [:f, :c, :g]
expect Key { fifths: -2 }.signature() == [:b, :e]
expect Key {}.label() == "C major"
expect Key { fifths: -3 }.label() == "E♭ major"
expect Key { fifths: -7, mode: :minor }.label() == "A♭ minor"
expect Key { fifths: 7, mode: :minor }.label() == "A♯ minor"

// A key is chosen by its name, so a wrong name would print the wrong signature.
test "each key is named for its tonic, as its own signature spells it" {
  chosen = Key { fifths: each(-7..=7), mode: each(Mode.all) }

  // A fifth is four letters up, and the minor key with no signature is A.
  letter = Letter.all[(4 * chosen.fifths + if chosen.mode is :minor { 5 } else { 0 }).floor_mod(7)]
  expect chosen.label()
    == "{letter.name.upper_ascii()}{chosen.accidental_of(letter).symbol} {chosen.mode.name}"
}
