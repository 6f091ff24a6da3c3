// Reads engraved music back from the names and places of its marks, as a musician would from paper.
// This shares none of its arithmetic with the code that drew them.
import ../music/clef { Clef }
import ../music/key { Key }
import ../music/meter { Meter }
import ../score { Score }
import ../song { Song }
import ./ink { Mark }
import ./systems { DrawnPiece, System }

type LetterIndex = Int where 0 <= it <= 6
type Alteration = Int where -2 <= it <= 2
type Length = Int where 1 <= it <= 200
type Width = Int where 3000 <= it <= 12_000

// `step` counts lines and spaces up from middle C.
data Heard { step: Int, alteration: Int, ticks: Int }
data Typed { letter: LetterIndex, alteration: Alteration, is_high: Bool, thirty_seconds: Length }

fn Typed.text(self) -> Text {
  sign = if @alteration < 0 { "b".repeat(-@alteration) } else { "#".repeat(@alteration) }
  "{"CDEFGAB"[@letter..=@letter]}{sign}{if @is_high { "'" } else { "" }}{@thirty_seconds}/8"
}

fn Typed.meant(self, clef: Clef) -> Heard {
  octaves = (if @is_high { 1 } else { 0 }) - (if clef is :bass { 1 } else { 0 })
  Heard { step: @letter + 7 * octaves, alteration: @alteration, ticks: 3 * @thirty_seconds }
}

table alteration_of(name: Str) -> Int? {
  "double_flat"  => -2
  "flat"         => -1
  "natural"      => 0
  "sharp"        => 1
  "double_sharp" => 2
  else           => none
}

// Each clef is drawn on the line of the note that it names.
table step_named_by(name: Str) -> Int? {
  "treble_clef" => 4
  "alto_clef"   => 0
  "bass_clef"   => -4
  else          => none
}

fn named(marks: [Mark], ending: Str) -> List<Mark> {
  marks.filter(mark => mark.name.ends_with(ending))
}

fn step_at(system: System, y: Int) -> Int {
  clef = named(system.ink.marks, "_clef")[0]
  (step_named_by(clef.name) else panic("there are three clefs")) + (clef.y - y) / 50
}

fn in_signature(system: System, step: Int) -> Int {
  level = system.ink.marks.filter(mark => (step_at(system, mark.y) - step) % 7 == 0)
  level.filter_map(mark => alteration_of(mark.name)).first() else 0
}

// A beam's outline begins "M-6 0l", and then gives its width.
fn crosses(beam: Mark, x: Int) -> Bool {
  width = (beam.outline.cut('l').1 else "").cut(' ').0.to_int() else panic("a beam has a width")
  beam.x <= x <= beam.x + width
}

fn ticks_of(system: System, piece: DrawnPiece) -> Int {
  marks = piece.ink.marks
  var ticks = 96
  if named(marks, "stem") is [stem] {
    flags = marks.count(mark => mark.name.starts_with("flag"))
    beams = named(system.ink.marks, "beam").count(beam => crosses(beam, stem.x))
    ticks = if named(marks, "half_head").is_empty() { 24 >> (flags + beams) } else { 48 }
  }

  if named(marks, "dot").is_empty() { ticks } else { ticks * 3 / 2 }
}

data Reader {
  heard: List<Heard> = [],
  bar_lengths: List<Int> = [],
  ticks_in_bar: Int = 0,
  signs_in_bar: Map<Int, Int> = Map(),
  is_tied: Bool = false,
}

fn Reader.read_system(edit self, system: System) {
  var left = 0
  for line in named(system.ink.marks, "bar_line") {
    for piece in system.pieces {
      if left < piece.x < line.x { @read_piece(system, piece) }
    }

    @bar_lengths.push(replace(edit @ticks_in_bar, 0))
    @signs_in_bar = Map()
    left = line.x
  }
}

fn Reader.read_piece(edit self, system: System, piece: DrawnPiece) {
  step = step_at(system, named(piece.ink.marks, "_head")[0].y)
  ticks = ticks_of(system, piece)
  for mark in piece.ink.marks {
    if alteration_of(mark.name) is some(alteration) {
      @signs_in_bar[step_at(system, mark.y)] = alteration
    }
  }

  if @is_tied and @heard.last()?.step == step {
    @heard[@heard.size - 1].ticks += ticks
  } else {
    @heard.push(Heard {
      step,
      alteration: @signs_in_bar.get(step) else in_signature(system, step),
      ticks,
    })
  }

  @ticks_in_bar += ticks
  @is_tied = named(piece.ink.marks, "tie").any(tie => tie.x > piece.x)
}

test "what's drawn reads back as what was typed" (
  notes: List<Typed>,
  signature: Key,
  meter: Meter,
  clef: Clef,
  has_pickup: Bool,
  width: Width,
) {
  text = notes.map(note => note.text()).join(" ")
  song = Song { text, key: signature, meter, clef, pickup: if has_pickup { 12 } else { 0 } }
  engraved = systems.engrave(Score(song), width)
  var reader = Reader {}
  for system in engraved { reader.read_system(system) }

  expect reader.heard == notes.map(note => note.meant(clef))

  [count, unit] = engraved[0].ink.labels.filter_map(label => label.text.to_int())
    else panic("a meter has two numbers")
  for i in 0..reader.bar_lengths.size - 1 {
    expect reader.bar_lengths[i] == if i == 0 and has_pickup { 12 } else { 96 * count / unit }
  }

  for system in engraved[..engraved.size - 1] {
    expect named(system.ink.marks, "bar_line").last()?.x == system.width - 7
  }
}

type Syllable = word | hyphenated | held | skipped

table typed_as(syllable: Syllable) -> Str {
  :word       => "strength"
  :hyphenated => "a-"
  :held       => "_"
  :skipped    => "*"
}

test "syllables never overlap or leave the line, in any rhythm" (
  notes: List<(Length, Bool, Syllable)>,
  meter: Meter,
  width: Width,
) {
  letters = notes.map(((ticks, is_rest, _)) => "{if is_rest { "R" } else { "A" }}{ticks}/24")
  text = "R {letters.join(" ")}\nwords: {notes.map(note => typed_as(note.2)).join(" ")}"
  for system in systems.engrave(Score(Song { text, meter }), width) {
    var edge = 0
    for label in system.pieces.flat_map(piece => piece.ink.labels) {
      // In Times at this size, "strength" is 564 units wide, and "a" is 78.
      half = if label.text == "a" { 39 } else { 282 }
      expect edge < label.x - half
      edge = label.x + half
    }

    expect edge <= system.width
  }
}
