import ../examples
import ../music/meter { Meter }
import ../score { Score, TooLong }
import ../song { Song }
import ./figures { Figure }
import ./ink_helpers { bounds_in, engraved, lyrics_in, marks_in }
import ./systems { System }

test "a syllable is under the first piece of its note, and each verse is below the last" {
  system = engraved("C5 R D\nla di\nho")[0]
  note_xs = system.pieces.map(piece => piece.x)
  [la, ho, di] = lyrics_in(system) else panic("there are three syllables")
  expect [la.x, ho.x, di.x] == [note_xs[0], note_xs[0], note_xs[3]]
  expect la.y == di.y and la.y > 480 and ho.y > la.y + 175
}

test "a hyphen joins a word's syllables, and a line follows its last one while that's held" {
  system = engraved("C D E F G\nA-_men _ so")[0]
  expect marks_in(system, "hyphen").size == 1 and marks_in(system, "extender").size == 1
  expect system.pieces[2].x < marks_in(system, "extender")[0].x < system.pieces[3].x
}

test "a hyphen is midway between its syllables, in its own verse" {
  system = engraved("C2 D2\none two\nla-la")[0]
  [first, second] =
    lyrics_in(system).filter(label => label.text == "la") else panic("the word has two syllables")
  hyphen = bounds_in(system, "hyphen")[0].center()
  expect (hyphen.x - F64(first.x + second.x) / 2.0).abs() < 1.0
  expect F64(first.y - 80) < hyphen.y < F64(first.y)
}

test "an extension line ends with its last note, or else short of the next word" {
  roomy = engraved("C D E F\nah _ _ *")[0]
  expect bounds_in(roomy, "extender")[0].right == F64(roomy.pieces[2].x + 62)

  // In Times at this size, "strengths" is 642 units wide.
  tight = engraved("C D/4 E\nah _ strengths")[0]
  expect bounds_in(tight, "extender")[0].right < F64(tight.pieces[2].x - 642 / 2)
}

test "Amazing Grace has extension lines under its tied note when bar 8 begins a line" {
  system = systems.engrave(Score(examples.amazing_grace), 4800)
      .first_where(system => system.ink.labels.any(label => label.text == "8"))
    else panic("bar 8 begins a line at this width")
  (tied, next) = (system.pieces[0], system.pieces[1])
  expect next.ink.labels.map(label => label.text) == ["I", "How"]
  extenders = bounds_in(system, "extender").filter(line => line.left < F64(next.x))
  expect extenders.map(line => line.center().y.floor())
    == next.ink.labels.map(label => F64(label.y))

  // In Times at this size, "How" is 340 units wide.
  for line in extenders {
    expect line.left < F64(tied.x - 62) and F64(tied.x) < line.right < F64(next.x - 340 / 2)
  }
}

test "a syllable that's held for several lines has an extension line or a hyphen on each" {
  (words, drawn, other) = each(("see now", "extender", "hyphen"), ("Glo-ry", "hyphen", "extender"))
  held = engraved("A64 G4\n{words}", width: 4800).filter(system => system.pieces[0].note == 0)
  expect held.size >= 3
  for system in held {
    expect marks_in(system, drawn).size == 1 and marks_in(system, other) == []
  }
}

test "a verse that has skipped to the second ending keeps its row, and has its own slur there" {
  system = engraved("|: C2 D2 [1 E4 :| [2 G2 F2\none two three\nfour five [2 six _")[0]
  [one, four, _, _, three, six] = lyrics_in(system) else panic("there are six words")
  [_, _, e, g, f] = system.pieces.map(piece => piece.x) else panic("there are five notes")
  expect (three.text, three.x, three.y) == ("three", e, one.y)
  expect (six.text, six.x, six.y) == ("six", g, four.y)
  expect bounds_in(system, "extender").map(line => line.right) == [F64(f + 62)]
  expect bounds_in(system, "slur").map(slur => (slur.left, slur.right)) == [(F64(g), F64(f))]
}

test "a word that's finished after the jump back has its hyphen before the closing sign" {
  system = engraved("|: C4 [1 D4 :| [2 E4 F4 G4\nmen A-")[0]
  expect system.pieces[1].x
    < marks_in(system, "hyphen")[0].x
    < marks_in(system, "repeat_thick")[1].x
}

type Sixteenths = Int where 1 <= it <= 80
type Width = Int where 3000 <= it <= 9000

table Sung   | typed: Str {
  word       | "strength"
  hyphenated | "strength-"
  held       | "_"
  nothing    | "*"
}

// In Times at this size, "strength" is 564 units wide.
const half_word = 282
const half_head = 62

// Under a tune of As, the first verse is above this height and the second is below it.
const between_verses = 660

data Typed { sixteenths: Sixteenths, is_rest: Bool, verses: [Sung; 2] }

fn text_of(notes: [Typed]) -> Text {
  var text = ""
  for line in notes.chunks(4) {
    for note in line {
      text += "{if note.is_rest { "R" } else { "A" }}{note.sixteenths}/4 "
    }

    sung = line.filter(note => not note.is_rest)
    for verse in 0..2 {
      text += "\nwords: {sung.map(note => note.verses[verse].typed).join(" ")}"
    }

    text += "\n"
  }

  text
}

// The note whose syllable is sung to this one.
fn origin(notes: [Typed], index: Int, verse: Int) -> Int? {
  if index < 0 or notes[index].is_rest { return none }
  match notes[index].verses[verse] {
    :held => origin(notes, index - 1, verse)
    :nothing => none
    else => index
  }
}

data Dash { name: Text, left: Int, right: Int }

// A verse's hyphens and extension lines, from left to right.
fn dashes(pieces: [systems.DrawnPiece], verse: Int) -> List<Dash> {
  pieces
    .flat_map(piece => piece.ink.marks)
    .filter(mark => mark.name is "hyphen" | "extender" and (mark.y > between_verses) == (verse > 0))
    .map(mark => Dash { name: mark.name, left: mark.x, right: right_of(mark) })
}

fn right_of(mark: Mark) -> Int {
  mark.x + (Figure(mark.outline).bounds().right.to_int() else panic("a mark is finite"))
}

fn check_line(notes: [Typed], verse: Int, system: System, next_line: System?) {
  line_end = right_of(system.ink.marks[0])
  expect dashes(system.pieces.filter(piece => origin(notes, piece.note, verse) is none), verse)
    == []
  for sung in Set.of(system.pieces.filter_map(piece => origin(notes, piece.note, verse))) {
    pieces = system.pieces.filter(piece => origin(notes, piece.note, verse) == sung)
    (first, last) = (pieces[0].x, pieces[pieces.size - 1].x)
    words = lyrics_in(system).filter(label => (label.y > between_verses) == (verse > 0))
    arrives = not words.any(word => word.x == first)
    leaves = next_line is some(next) and origin(notes, next.pieces[0].note, verse) == sung
    if not arrives and not leaves { continue }

    [dash] = dashes(pieces, verse) else panic("a held syllable has nothing to show it on a line")
    limit = words.first_where(word => word.x > last).map(word => word.x - half_word) else line_end
    expect (if arrives { first - 200 } else { first + half_word }) < dash.left < dash.right <= limit
    expect dash.name == if notes[sung].verses[verse] is :word { "extender" } else { "hyphen" }
    if dash.name == "hyphen" { continue }
    if arrives {
      expect dash.left < first - half_head
      expect min(last + half_head, limit - 70) <= dash.right < last + 100
    } else {
      expect dash.right == line_end
    }
  }
}

test "a held syllable shows on every line that it reaches, and nowhere else" (
  notes: List<Typed>,
  meter: Meter,
  width: Width,
) {
  typed = Score(Song { text: text_of(notes), meter }) catch TooLong(_) { return }
  lines = systems.engrave(typed, width)
  for i, system in lines {
    for verse in 0..2 { check_line(notes, verse, system, lines.get(i + 1)) }
  }
}
