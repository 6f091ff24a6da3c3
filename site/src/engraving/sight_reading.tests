// Types tunes, and reads the engraved music back as a musician would from paper. This shares none
// of its arithmetic with the code that drew it.
import ../music/clef { Clef }
import ../music/key { Key }
import ../music/meter { Meter }
import ../score { Score, TooLong }
import ../song { Song }
import ./figures { Bounds }
import ./ink_helpers { all_ink, lyrics_in }
import ./musician { SignReader, with_full_rest }
import ./staves { Staff, Written }
import ./symbols
import ./systems { System }

type LetterIndex = Int where 0 <= it <= 6
type UpToTwo = Int where -2 <= it <= 2
type Length = Int where 1 <= it <= 200
type Short = Int where 1 <= it <= 4
type Verses = Int where 0 <= it <= 2
type Width = Int where 3000 <= it <= 12_000

// The shortest bar has 36 ticks, and the longest 144. A link can hold any pickup at all.
type Pickup = absent | sixteenths(Sixteenths) | ticks(PickupTicks)
type Sixteenths = Int where 1 <= it <= 24
type PickupTicks = Int where -1 <= it <= 150

fn Pickup.length(self) -> Int {
  match self {
    :absent => 0
    :sixteenths(count) => 6 * count
    :ticks(count) => count
  }
}

table Division | parts: Int {
  halves       | 2
  thirds       | 3
  fourths      | 4
  sixths       | 6
}

type TypedLength = short(Short, Division) | thirty_seconds(Length) | ticks(Length)

data Typed {
  letter: LetterIndex = 0,
  alteration: UpToTwo = 0,
  octaves: UpToTwo = 0,
  length: TypedLength,
  is_rest: Bool = false,
  verses: Verses = 0,
  // Whether it holds the syllable before, in each verse that gives it none of its own.
  is_held: Bool = false,
}

// A pitch is its lines and spaces up from middle C, and its alteration. A silence has none.
data Heard { pitch: (Int, Int)?, ticks: Int, syllables: List<Text> = [] }

fn Typed.quarters(self) -> (Int, Int) {
  match @length {
    :short(count, division) => (count, division.parts)
    :thirty_seconds(count) => (count, 8)
    :ticks(count) => (count, 24)
  }
}

fn Typed.text(self) -> Text {
  (above, below) = @quarters()
  if @is_rest { return "R{above}/{below}" }
  sign = (if @alteration < 0 { "b" } else { "#" }).repeat(@alteration.abs())
  marks = (if @octaves < 0 { "," } else { "'" }).repeat(@octaves.abs())
  "{"CDEFGAB"[@letter..=@letter]}{sign}{marks}{above}/{below}"
}

fn Typed.syllables(self) -> List<Text> {
  name = ["do", "re", "mi", "fa", "sol", "la", "ti"][@letter]
  List.filled_by(if @is_rest { 0 } else { @verses }, verse => "{name}{verse + 1}")
}

fn Typed.lyric(self, verse: Int) -> Text {
  if @syllables().get(verse) is some(syllable) { return syllable }
  if @is_held { "_" } else { "*" }
}

// Each line of notes has two lines of lyrics beneath it.
fn text_of(notes: [Typed]) -> Text {
  var text = ""
  for line in notes.chunks(5) {
    text += line.map(note => note.text()).join(" ") + "\n"
    sung = line.filter(note => not note.is_rest)
    for verse in 0..2 { text += sung.map(note => note.lyric(verse)).join(" ") + "\n" }
  }

  text
}

fn Typed.meant(self, clef: Clef) -> Heard {
  (above, below) = @quarters()
  step = @letter + 7 * @octaves - (if clef is :bass { 7 } else { 0 })
  Heard {
    pitch: if @is_rest { none } else { (step, @alteration) },
    ticks: 24 * above / below,
    syllables: @syllables(),
  }
}

// Rests aren't tied, so those that follow each other are heard as one.
fn hear(edit heard: List<Heard>, next: Heard) {
  if next.pitch is none and heard.last() is some(last) and last.pitch is none {
    heard[heard.size - 1].ticks += next.ticks
  } else {
    heard.push(next)
  }
}

data Reader {
  signs: SignReader,
  heard: List<Heard> = [],
  bar_lengths: List<Int> = [],
  is_tied: Bool = false,
  // The index in `heard` of the note that began the slur that's still open.
  slur_start: Int? = none,
}

// Wherever its ends are, a curve from one head to the next is taken for a tie if they're at one
// height, unless the second has a sign that changes its pitch.
fn Reader.follow_slur(edit self, written: Written) {
  if written.ends_slur {
    start = @slur_start.take() else panic("a slur ends that never began")
    if @heard[start..] is [first, _] and first.pitch is some((step, alteration)) {
      expect written.is_tied_back
        or written.step != step
        or (written.sign else alteration) != alteration
    }
  }

  if written.begins_slur {
    expect @slur_start is none
    @slur_start = @heard.size - 1
  }
}

fn Reader.read_bar(edit self, bar: [Written], signature: [(Int, Int)]) {
  @signs.begin_bar()
  for written in bar {
    expect written.is_tied_back == @is_tied
    @is_tied = written.is_tied_on
    head = @signs.read(written, signature) else {
      expect not written.is_tied_back and not written.is_tied_on and @slur_start is none
      hear(edit @heard, Heard { pitch: none, ticks: written.ticks })
      continue
    }

    expect (written.sign is not none) == head.is_doubtful
    if written.is_tied_back {
      expect @heard.last()?.pitch?.0 == head.step and written.syllables == []
      @heard[@heard.size - 1].ticks += written.ticks
    } else {
      @heard.push(Heard {
        pitch: (head.step, head.alteration),
        ticks: written.ticks,
        syllables: written.syllables,
      })
    }

    @follow_slur(written)
  }

  @bar_lengths.push(bar.sum(written => written.ticks))
}

// Sharps go up by fifths from F, and flats go up by fourths from B.
fn signature_of(fifths: Int) -> List<(Int, Int)> {
  List.filled_by(fifths.abs(), i => if fifths > 0 {
    ((3 + 4 * i) % 7, 1)
  } else {
    ((6 + 3 * i) % 7, -1)
  })
}

// Notes that would have flags are beamed together if they begin in the same beat.
fn check_beams(bar: [Written], meter: Meter, start: Int) {
  beat_ends = List.filled_by(meter.beats.size, i => meter.beats[..=i].sum() * 96 / meter.unit)
  var time = start
  for i, written in bar {
    is_pair = i + 1 < bar.size and bar[i..=i + 1].all(is_short_note)
    expect written.is_beamed_on
      == (is_pair and not beat_ends.any(end => time < end <= time + written.ticks))
    time += written.ticks
  }
}

// A triplet quarter lasts 16 ticks, and has no flag.
fn is_short_note(written: Written) -> Bool {
  written.step is not none and written.ticks < 24 and written.ticks != 16
}

// Lines are stacked by their frames, so ink that left its frame could run into the next line.
pub fn check_is_legible(staff: Staff, system: System) {
  (top, bottom) = (system.top, system.top + system.height)
  for mark in staff.seen + staff.brackets {
    expect F64(top) <= mark.bounds.top and mark.bounds.bottom <= F64(bottom)
    expect 0.0 <= mark.bounds.left and mark.bounds.right <= F64(system.width)
  }

  // Only flags may touch each other, or their own head.
  symbols = staff.seen.filter(mark => mark.look is :symbol(name) and not name.starts_with("flag"))
  for i in 1..symbols.size { expect not symbols[i - 1].bounds.touches(symbols[i].bounds) }

  lowest = staff.seen.filter(mark => mark.look is not :level).map(mark => mark.bounds.bottom).max()
    else 0.0
  for label in staff.labels {
    // In Times, letters rise by under 0.7 of the font's size, and drop by under a quarter.
    size = label.lettering.size
    expect top <= label.y - size * 7 / 10 and label.y + size / 4 <= bottom
    if label.lettering is :lyric { expect lowest < F64(label.y - size * 7 / 10) }
  }
}

// The reader above finds a mark even under other ink, where a musician wouldn't.
pub fn check_nothing_is_covered(staff: Staff, system: System) {
  marks = staff.seen.filter(mark => not staff.lines.has(mark))
  for dot in marks.filter(mark => mark.name() == "dot") {
    // A curve's bounds are mostly empty, and may well hold a dot.
    expect marks.filter(mark => mark.look is not :arch and mark.bounds.touches(dot.bounds)) == [dot]
  }

  levels = marks.filter(mark => mark.look is :level)
  for line in levels {
    expect levels.filter(other => other.bounds.touches(line.bounds)) == [line]
  }

  drawn = all_ink(system).marks
  for three in staff.labels.filter(label => label.lettering is :triplet) {
    // In Times, a numeral is half as wide as the font's size.
    size = F64(three.lettering.size)
    bounds = Bounds { left: -size / 4.0, top: -0.7 * size, right: size / 4.0, bottom: 0.0 }.moved(
      F64(three.x),
      F64(three.y),
    )

    // Looking at the ink itself is slow, and is needed only near a sloping beam or a curve.
    if staff.seen.any(mark => mark.bounds.touches(bounds)) {
      expect drawn.filter(mark => symbols.has_ink_in(mark, bounds)) == []
    }
  }
}

fn check_reads_back(notes: [Typed], settings: Song, width: Int = 8800) {
  song = Song { ..settings, text: text_of(notes) }
  engraved = systems.engrave(Score(song), width) catch TooLong(_) { return }
  [count, unit] = engraved[0].ink.labels
      .filter(label => label.lettering is :meter)
      .sorted_by(label => label.y)
      .filter_map(label => label.text.to_int())
    else panic("a meter has two numbers")
  expect (count, unit) == (song.meter.count, song.meter.unit)
  bar_ticks = 96 * count / unit
  has_pickup = 0 < song.pickup < bar_ticks and (song.pickup is 6 | 18 or song.pickup % 12 == 0)

  var reader = Reader { signs: SignReader { has_courtesy_signs: song.has_courtesy_signs } }
  for i, system in engraved {
    staff = Staff(system)
    signature = staff.signature()
    expect signature == signature_of(song.key.fifths)
    for bar in staff.bars() {
      is_pickup = has_pickup and reader.bar_lengths.is_empty()
      check_beams(bar, song.meter, if is_pickup { bar_ticks - song.pickup } else { 0 })
      reader.read_bar(with_full_rest(bar, bar_ticks), signature)
    }

    check_is_legible(staff, system)
    check_nothing_is_covered(staff, system)
    if i + 1 < engraved.size { expect staff.bar_lines().last()?.right == F64(system.width) }
  }

  var meant = List<Heard>()
  for note in notes { hear(edit meant, note.meant(song.clef)) }
  expect reader.heard == meant and not reader.is_tied and reader.slur_start is none

  for i in 0..reader.bar_lengths.size - 1 {
    expect reader.bar_lengths[i] == if i == 0 and has_pickup { song.pickup } else { bar_ticks }
  }
}

test "what's drawn reads back as what was typed" (
  notes: List<Typed>,
  signature: Key,
  meter: Meter,
  clef: Clef,
  pickup: Pickup,
  width: Width,
) {
  settings = Song { key: signature, meter, clef, pickup: pickup.length() }
  check_reads_back(notes, settings, width: width)
  check_reads_back(notes, Song { ..settings, has_courtesy_signs: false }, width: width)

  // One stray third turns most of what follows into triplets, so try the tune without them too.
  check_reads_back(notes.filter(note => note.meant(clef).ticks % 3 == 0), settings, width: width)
}

// Generated tunes might miss a symbol, so this draws them all, with stems both up and down.
test "a run of any one length reads back, as notes or between rests" {
  ticks = each(1, 2, 3, 4, 6, 8, 9, 12, 16, 18, 24, 32, 36, 48, 72, 96, 144)
  low = Typed { length: :ticks(ticks) }
  (high, rest) = (Typed { ..low, octaves: 1 }, Typed { ..low, is_rest: true })
  for meter in Meter.all {
    check_reads_back([rest, low, rest, low, low, low, high, high, high, high, rest, high], Song {
      meter,
    })
  }
}

test "every pitch reads back, in every key and clef" {
  var notes = List<Typed>()
  for alteration in [0, 1, -1, 2, -2] {
    for step in 0..35 {
      notes.push(Typed { letter: step % 7, alteration, octaves: step / 7 - 2, length: :ticks(24) })
    }
  }

  check_reads_back(notes, Song { key: Key { fifths: each(-7..=7) }, clef: each(Clef.all) })
}

type Neighbor = Int where 0 <= it <= 1

// Generated tunes seldom stay at one height, which is where slurs and ties look alike.
test "a tune that keeps repeating its notes reads back, whichever syllables are held" (
  chosen: List<(Typed, Neighbor, Neighbor, Short)>,
  meter: Meter,
  width: Width,
) {
  notes = chosen.map(((note, letter, alteration, eighths)) => Typed {
    ..note,
    letter,
    alteration,
    octaves: 0,
    length: :short(eighths, :halves),
    verses: 0,
  })

  for has_courtesy_signs in [true, false] {
    check_reads_back(notes, Song { meter, has_courtesy_signs }, width: width)
  }
}

test "a syllable that's held over a bar line reads back, whichever signs its two notes have" {
  first = Typed { letter: 3, alteration: each(-1..=1), length: :ticks(each(96, 120)), verses: 1 }
  second = Typed { letter: 3, alteration: each(-1..=1), length: :ticks(24), is_held: true }
  check_reads_back([first, second], Song {
    key: Key { fifths: each(0, 1) },
    has_courtesy_signs: each(true, false),
  })
}

type Syllable = word | hyphenated | held | skipped

table typed_as(syllable: Syllable) -> Str {
  :word       => "strength"
  :hyphenated => "a-"
  :held       => "_"
  :skipped    => "*"
}

test "syllables never overlap or leave the line, in any rhythm" (
  notes: List<(Length, Bool, Syllable)>,
  meter: Meter,
  width: Width,
) {
  letters = notes.map(((ticks, is_rest, _)) => "{if is_rest { "R" } else { "A" }}{ticks}/24")
  text = "R {letters.join(" ")}\nwords: {notes.map(note => typed_as(note.2)).join(" ")}"
  typed = Score(Song { text, meter }) catch TooLong(_) { return }
  for system in systems.engrave(typed, width) {
    var edge = 0
    for label in lyrics_in(system) {
      // In Times at this size, "strength" is 564 units wide, and "a" is 78.
      half = if label.text == "a" { 39 } else { 282 }
      expect edge < label.x - half
      edge = label.x + half
    }

    expect edge <= system.width
  }
}
