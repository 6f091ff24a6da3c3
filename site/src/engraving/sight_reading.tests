// Types tunes, and reads the engraved music back as a musician would from paper. This shares none
// of its arithmetic with the code that drew it.
import ../music/clef { Clef }
import ../music/key { Key }
import ../music/meter { Meter }
import ../score { Score }
import ../song { Song }
import ./staves { Staff, Written }
import ./systems

type LetterIndex = Int where 0 <= it <= 6
type UpToTwo = Int where -2 <= it <= 2
type Length = Int where 1 <= it <= 200
type Short = Int where 1 <= it <= 4
type Width = Int where 3000 <= it <= 12_000

// The shortest bar has 36 ticks, and the longest 144. A link can hold any pickup at all.
type Pickup = Int where -1 <= it <= 150

table Division | parts: Int {
  halves       | 2
  thirds       | 3
  fourths      | 4
  sixths       | 6
}

type TypedLength = short(Short, Division) | thirty_seconds(Length) | ticks(Length)

data Typed {
  letter: LetterIndex = 0,
  alteration: UpToTwo = 0,
  octaves: UpToTwo = 0,
  length: TypedLength,
  is_rest: Bool = false,
}

// A pitch is its lines and spaces up from middle C, and its alteration. A silence has none.
data Heard { pitch: (Int, Int)?, ticks: Int }

fn Typed.quarters(self) -> (Int, Int) {
  match @length {
    :short(count, division) => (count, division.parts)
    :thirty_seconds(count) => (count, 8)
    :ticks(count) => (count, 24)
  }
}

fn Typed.text(self) -> Text {
  (above, below) = @quarters()
  if @is_rest { return "R{above}/{below}" }
  sign = (if @alteration < 0 { "b" } else { "#" }).repeat(@alteration.abs())
  marks = (if @octaves < 0 { "," } else { "'" }).repeat(@octaves.abs())
  "{"CDEFGAB"[@letter..=@letter]}{sign}{marks}{above}/{below}"
}

fn Typed.meant(self, clef: Clef) -> Heard {
  (above, below) = @quarters()
  step = @letter + 7 * @octaves - (if clef is :bass { 7 } else { 0 })
  Heard { pitch: if @is_rest { none } else { (step, @alteration) }, ticks: 24 * above / below }
}

// Rests aren't tied, so those that follow each other are heard as one.
fn hear(edit heard: List<Heard>, next: Heard) {
  if next.pitch is none and heard.last() is some(last) and last.pitch is none {
    heard[heard.size - 1].ticks += next.ticks
  } else {
    heard.push(next)
  }
}

data Reader { heard: List<Heard> = [], bar_lengths: List<Int> = [], is_tied: Bool = false }

fn Reader.read_bar(edit self, bar: [Written], signature: [(Int, Int)], bar_ticks: Int) {
  // A whole rest that's alone fills its bar, whatever the meter.
  is_silent = bar is [only] and only.step is none and only.ticks == 96
  var signs = Map<Int, Int>()
  for written in bar {
    expect written.is_tied_back == @is_tied
    @is_tied = written.is_tied_on
    step = written.step else {
      expect not written.is_tied_back and not written.is_tied_on
      hear(edit @heard, Heard {
        pitch: none,
        ticks: if is_silent { bar_ticks } else { written.ticks },
      })

      continue
    }

    if written.sign is some(sign) { signs[step] = sign }
    if written.is_tied_back {
      expect @heard.last()?.pitch?.0 == step and written.sign is none
      @heard[@heard.size - 1].ticks += written.ticks
    } else {
      in_key = signature.first_where(sign => sign.0 == step.floor_mod(7))?.1 else 0
      @heard.push(Heard { pitch: (step, signs.get(step) else in_key), ticks: written.ticks })
    }
  }

  @bar_lengths.push(if is_silent { bar_ticks } else { bar.sum(written => written.ticks) })
}

fn check_reads_back(notes: [Typed], settings: Song, width: Int = 8800) {
  song = Song { ..settings, text: notes.map(note => note.text()).join(" ") }
  engraved = systems.engrave(Score(song), width)
  [count, unit] = engraved[0].ink.labels
      .filter(label => label.lettering is :meter)
      .sorted_by(label => label.y)
      .filter_map(label => label.text.to_int())
    else panic("a meter has two numbers")
  bar_ticks = 96 * count / unit

  var reader = Reader {}
  for i, system in engraved {
    staff = Staff(system)
    signature = staff.signature()
    for bar in staff.bars() { reader.read_bar(bar, signature, bar_ticks) }
    if i + 1 < engraved.size { expect staff.bar_lines().last()?.right == F64(system.width) }
  }

  var meant = List<Heard>()
  for note in notes { hear(edit meant, note.meant(song.clef)) }
  expect reader.heard == meant and not reader.is_tied

  has_pickup = 0 < song.pickup < bar_ticks
  for i in 0..reader.bar_lengths.size - 1 {
    expect reader.bar_lengths[i] == if i == 0 and has_pickup { song.pickup } else { bar_ticks }
  }
}

test "what's drawn reads back as what was typed" (
  notes: List<Typed>,
  signature: Key,
  meter: Meter,
  clef: Clef,
  pickup: Pickup?,
  width: Width,
) {
  settings = Song { key: signature, meter, clef, pickup: pickup else 0 }
  check_reads_back(notes, settings, width: width)

  // One stray third turns most of what follows into triplets, so try the tune without them too.
  check_reads_back(notes.filter(note => note.meant(clef).ticks % 3 == 0), settings, width: width)
}

// Generated tunes might miss a symbol, so this draws them all, with stems both up and down.
test "a run of any one length reads back, as notes or between rests" {
  ticks = each(1, 2, 3, 4, 6, 8, 9, 12, 16, 18, 24, 32, 36, 48, 72, 96, 144)
  low = Typed { length: :ticks(ticks) }
  (high, rest) = (Typed { ..low, octaves: 1 }, Typed { ..low, is_rest: true })
  for meter in Meter.all {
    check_reads_back([rest, low, rest, low, low, low, high, high, high, high, rest, high], Song {
      meter,
    })
  }
}

test "every pitch reads back, in every key and clef" {
  var notes = List<Typed>()
  for alteration in [0, 1, -1, 2, -2] {
    for step in 0..35 {
      notes.push(Typed { letter: step % 7, alteration, octaves: step / 7 - 2, length: :ticks(24) })
    }
  }

  check_reads_back(notes, Song { key: Key { fifths: each(-7..=7) }, clef: each(Clef.all) })
}

type Syllable = word | hyphenated | held | skipped

table typed_as(syllable: Syllable) -> Str {
  :word       => "strength"
  :hyphenated => "a-"
  :held       => "_"
  :skipped    => "*"
}

test "syllables never overlap or leave the line, in any rhythm" (
  notes: List<(Length, Bool, Syllable)>,
  meter: Meter,
  width: Width,
) {
  letters = notes.map(((ticks, is_rest, _)) => "{if is_rest { "R" } else { "A" }}{ticks}/24")
  text = "R {letters.join(" ")}\nwords: {notes.map(note => typed_as(note.2)).join(" ")}"
  for system in systems.engrave(Score(Song { text, meter }), width) {
    var edge = 0
    for label in system.pieces.flat_map(piece => piece.ink.labels) {
      // In Times at this size, "strength" is 564 units wide, and "a" is 78.
      half = if label.text == "a" { 39 } else { 282 }
      expect edge < label.x - half
      edge = label.x + half
    }

    expect edge <= system.width
  }
}
