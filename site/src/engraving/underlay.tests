import ../music/meter { Meter }
import ../score { Score, TooLong }
import ../song { Song }
import ./figures { Figure }
import ./ink_helpers { lyrics_in }
import ./systems { System }

type Sixteenths = Int where 1 <= it <= 80
type Width = Int where 3000 <= it <= 9000

table Sung   | typed: Str {
  word       | "strength"
  hyphenated | "strength-"
  held       | "_"
  nothing    | "*"
}

// In Times at this size, "strength" is 564 units wide.
const half_word = 282
const half_head = 62

// Under a tune of As, the first verse is above this height and the second is below it.
const between_verses = 660

data Typed { sixteenths: Sixteenths, is_rest: Bool, verses: [Sung; 2] }

fn text_of(notes: [Typed]) -> Text {
  var text = ""
  for line in notes.chunks(4) {
    for note in line {
      text += "{if note.is_rest { "R" } else { "A" }}{note.sixteenths}/4 "
    }

    sung = line.filter(note => not note.is_rest)
    for verse in 0..2 {
      text += "\nwords: {sung.map(note => note.verses[verse].typed).join(" ")}"
    }

    text += "\n"
  }

  text
}

// The note whose syllable is sung to this one.
fn origin(notes: [Typed], index: Int, verse: Int) -> Int? {
  if index < 0 or notes[index].is_rest { return none }
  match notes[index].verses[verse] {
    :held => origin(notes, index - 1, verse)
    :nothing => none
    else => index
  }
}

data Dash { name: Text, left: Int, right: Int }

// A verse's hyphens and extension lines, from left to right.
fn dashes(pieces: [systems.DrawnPiece], verse: Int) -> List<Dash> {
  pieces
    .flat_map(piece => piece.ink.marks)
    .filter(mark => mark.name is "hyphen" | "extender" and (mark.y > between_verses) == (verse > 0))
    .map(mark => Dash { name: mark.name, left: mark.x, right: right_of(mark) })
}

fn right_of(mark: Mark) -> Int {
  mark.x + (Figure(mark.outline).bounds().right.to_int() else panic("a mark is finite"))
}

fn check_line(notes: [Typed], verse: Int, system: System, next_line: System?) {
  line_end = right_of(system.ink.marks[0])
  expect dashes(system.pieces.filter(piece => origin(notes, piece.note, verse) is none), verse)
    == []
  for sung in Set.of(system.pieces.filter_map(piece => origin(notes, piece.note, verse))) {
    pieces = system.pieces.filter(piece => origin(notes, piece.note, verse) == sung)
    (first, last) = (pieces[0].x, pieces[pieces.size - 1].x)
    words = lyrics_in(system).filter(label => (label.y > between_verses) == (verse > 0))
    arrives = not words.any(word => word.x == first)
    leaves = next_line is some(next) and origin(notes, next.pieces[0].note, verse) == sung
    if not arrives and not leaves { continue }

    [dash] = dashes(pieces, verse) else panic("a held syllable has nothing to show it on a line")
    limit = words.first_where(word => word.x > last).map(word => word.x - half_word) else line_end
    expect (if arrives { first - 200 } else { first + half_word }) < dash.left < dash.right <= limit
    expect dash.name == if notes[sung].verses[verse] is :word { "extender" } else { "hyphen" }
    if dash.name == "hyphen" { continue }
    if arrives {
      expect dash.left < first - half_head
      expect min(last + half_head, limit - 70) <= dash.right < last + 100
    } else {
      expect dash.right == line_end
    }
  }
}

test "a held syllable shows on every line that it reaches, and nowhere else" (
  notes: List<Typed>,
  meter: Meter,
  width: Width,
) {
  typed = Score(Song { text: text_of(notes), meter }) catch TooLong(_) { return }
  engraved = systems.engrave(typed, width)
  for i, system in engraved {
    for verse in 0..2 { check_line(notes, verse, system, engraved.get(i + 1)) }
  }
}
