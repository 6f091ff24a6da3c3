import ../examples
import ../music/key { Key }
import ../song { Song }
import ./ink_helpers { all_ink, bounds_in, engraved, lyrics_in, marks, marks_in }

test "full lines end at the margin, and a short last line doesn't" {
  ends = engraved("C D E F ".repeat(7), width: 6000)
    .map(system => marks_in(system, "bar_line").last()?.x else 0)
  expect ends[..2] == [5993, 5993] and ends.size == 3 and ends[2] < 3000
}

fn System.end(self) -> Int { (marks_in(self, "final_line").first()?.x else 0) + 24 }

test "the last line is stretched only once it's three quarters full" {
  text = "C D E F G A B C'"
  natural = engraved(text, width: 20_000)[0].end()
  widest = natural * 4 / 3
  expect engraved(text, width: widest)[0].end() == widest
  expect engraved(text, width: widest + 1)[0].end() == natural
}

test "a bar moves to the next line only when it no longer fits" {
  text = "C D E F G A B C'"
  natural = engraved(text, width: 20_000)[0].end()
  expect [natural, natural - 1].map(width => engraved(text, width: width).size) == [1, 2]
}

fn waltz(text: Str, width: Int) -> List<System> {
  engrave(Score(Song { text, meter: :three_four }), width)
}

// The bars on each line, at a width where just `room` bars of "G A B" fit on the first.
fn bars_by_line(text: Str, room: Int) -> List<Int> {
  width = waltz("G A B ".repeat(room), 20_000)[0].end()
  systems = waltz(text, width)
  for system in systems[..systems.size - 1] {
    expect marks_in(system, "bar_line").last()?.x == width - 7
  }

  systems.map(system => marks_in(system, "bar_line").size)
}

test "a line of four bars or more gives one up to a last bar that would stand alone" {
  expect bars_by_line("G A B ".repeat(6), 5) == [4, 2]
  expect bars_by_line("G A B ".repeat(9), 4) == [4, 3, 2]
  expect bars_by_line("G A B ".repeat(4), 3) == [3, 1]
  expect bars_by_line("G A B ".repeat(7), 5) == [5, 2]
}

test "it doesn't if the two wouldn't fit" {
  expect bars_by_line("G A B ".repeat(4) + "G#/4 Gbb/4 ".repeat(6), 4) == [4, 1]
}

test "each later line has the number of its first bar, which doesn't count a pickup" {
  (pickup, first) = each((0, ""), (24, "C "))
  systems = engrave(Score(Song { text: first + "C D E F ".repeat(5), pickup }), 4500)
  expect systems
      .flat_map(system => system.ink.labels)
      .filter(label => label.lettering is :bar_number)
      .map(label => label.text)
    == ["3", "5"]
}

test "a bar that's too wide widens its own system only" {
  systems = engraved("C#/4 C/4 ".repeat(8) + "C4", width: 3000)
  expect systems[0].width > 3000 and systems[1].width == 3000
}

test "notes off the staff get ledger lines" {
  expect marks("D G'", "ledger_line") == []
  expect marks("C G, A' C''", "ledger_line").map(mark => mark.y)
    == [300, 300, 400, -300, -300, -400]
}

test "a dot is always in a space" {
  expect marks("G. F/ F. F/ C.", "dot").map(mark => mark.y) == [50, 150, 250]
}

test "a bar of silence is a whole rest in any meter" {
  system = engrave(Score(Song { text: "R7", meter: :three_four }), 9000)[0]
  expect system.pieces.flat_map(piece => piece.ink.marks).map(mark => mark.name)
    == ["whole_rest", "whole_rest", "quarter_rest"]
}

test "rests that were typed apart stay apart, so that each can be clicked" {
  expect engraved("R2 R R")[0].pieces.map(piece => piece.note) == [0, 1, 2]
}

fn stems_of(text: Str) -> List<(Int, Int)> {
  marks(text, "stem").map(mark => (mark.top, mark.bottom))
}

test "stems go down from the middle line and above, and always reach that line" {
  expect stems_of("A B F, R C4") == [(-300, 34), (16, 350), (0, 484)]
}

test "a beam's stems all go the way that its farthest note asks for" {
  expect stems_of("C/ C'/").map(stem => stem.1) == [284, -66]
  expect stems_of("A/ G'/").map(stem => stem.0) == [66, -234]
}

test "notes have a beam or a flag for each halving" {
  expect ["C/ D/ E/ F/", "C/4 D/4 E/", "C/4 D/ E/4"].map(text => marks(text, "beam").size)
    == [2, 2, 3]
  expect ["C/ D/", "C. D/", "C/8"].map(text => marks(text, "flag_up").size) == [0, 1, 3]
}

test "a sixteenth's stub points at its dotted eighth" {
  expect marks("G/. G/4", "beam")[1].x < marks("G/. G/4", "stem")[1].x
  expect marks("G/4 G/.", "beam")[1].x == marks("G/4 G/.", "stem")[0].x
}

test "ties join a note's own pieces, and not repeated notes or rests" {
  expect ["C9", "C4 C4", "C R8"].map(text => marks(text, "tie").size) == [2, 0, 0]
}

test "a tie curves away from the stem" {
  expect marks("R3 G2 R2 D'2", "tie").map(mark => mark.y) == [172, -172]
}

test "a tie between opposite stems crosses neither" {
  system = engraved("R3 C/ C'3/2")[0]
  tie = marks_in(system, "tie")[0]
  expect tie.y == -122 and tie.x > marks_in(system, "stem")[1].x
}

test "a tie that's cut by a line break shows on both lines" {
  systems = engraved("C C C C2 C C C", width: 3000)
  expect systems.map(system => marks_in(system, "tie").size) == [1, 1]
}

test "a triplet has a 3, and a bracket unless its beam is under the number" {
  expect engraved("C/3 D/3 E/3 ".repeat(2))[0].ink.labels
      .count(label => label.lettering is :triplet)
    == 2
  expect marks("C/3 D/3 E/3", "bracket") == []
  expect marks("C2/3 D/3", "bracket").size == 4
}

test "a flag is clear of the next note's sign" {
  system = engraved("R/ R/4 E/4 F#")[0]
  expect marks_in(system, "flag_up")[0].x + 105 < marks_in(system, "sharp")[0].x
}

test "a syllable is under the first piece of its note, and each verse is below the last" {
  system = engraved("C5 R D\nla di\nho")[0]
  note_xs = system.pieces.map(piece => piece.x)
  [la, ho, di] = lyrics_in(system) else panic("there are three syllables")
  expect [la.x, ho.x, di.x] == [note_xs[0], note_xs[0], note_xs[3]]
  expect la.y == di.y and la.y > 480 and ho.y > la.y + 175
}

test "long syllables push short notes apart" {
  syllables = lyrics_in(engraved("C/8 D/8 E/8\nstrengths {each("", "*", "_")} through")[0])

  // In Times at this size, the two words are 642 and 544 units wide.
  expect syllables[1].x - syllables[0].x > (642 + 544) / 2
}

test "a hyphen joins a word's syllables, and a line follows its last one while that's held" {
  system = engraved("C D E F G\nA-_men _ so")[0]
  expect marks_in(system, "hyphen").size == 1 and marks_in(system, "extender").size == 1
  expect system.pieces[2].x < marks_in(system, "extender")[0].x < system.pieces[3].x
}

test "a hyphen is midway between its syllables, in its own verse" {
  system = engraved("C2 D2\none two\nla-la")[0]
  [first, second] =
    lyrics_in(system).filter(label => label.text == "la") else panic("the word has two syllables")
  hyphen = bounds_in(system, "hyphen")[0].center()
  expect (hyphen.x - F64(first.x + second.x) / 2.0).abs() < 1.0
  expect F64(first.y - 80) < hyphen.y < F64(first.y)
}

test "an extension line ends with its last note, or else short of the next word" {
  roomy = engraved("C D E F\nah _ _ *")[0]
  expect bounds_in(roomy, "extender")[0].right == F64(roomy.pieces[2].x + 62)

  // In Times at this size, "strengths" is 642 units wide.
  tight = engraved("C D/4 E\nah _ strengths")[0]
  expect bounds_in(tight, "extender")[0].right < F64(tight.pieces[2].x - 642 / 2)
}

test "a slur runs from its syllable's first note to its last, clear of those between" {
  system = engraved("G A C A G\nso ah _ _ me")[0]
  slur = bounds_in(system, "slur")[0]
  expect (slur.left, slur.right) == (F64(system.pieces[1].x), F64(system.pieces[3].x))
  expect slur.bottom > bounds_in(system, "black_head")[2].bottom + 50.0
}

test "only the first verse has slurs" { expect marks("C D\none two\nah _", "slur") == [] }

test "notes that share a syllable are slurred, even over a line break" {
  expect marks("C D E F G A\nA-_ _ men so _", "slur").size == 2
  expect marks("C R D\nah _", "slur") == []
  expect engraved("C C C C D E F G\nso la la la _", width: 3000)
      .map(system => marks_in(system, "slur").size)
    == [1, 1]
}

test "two notes at one height aren't slurred, since that would be read as a tie" {
  expect marks("{each("G G", "R3 F F", "R3 F# F#")}\nah _", "slur") == []
}

test "they are if a sign tells them apart, or if the slur takes in a third note" {
  expect marks(each("F F#\nah _", "R3 F# F\nah _", "G G A\nah _ _", "A G G\nah _ _"), "slur").size
    == 1
}

test "a slur goes with the courtesy sign that told it from a tie, and the other slurs stay" {
  (text, slurs) = each(
    ("F#4 F4\nah _", 0),
    ("F#5 F\nah _", 1),
    ("F4 F#8\nah _", 1),
    ("G4 F# F\nla ah _", 1),
    ("F#4 F'4\nah _", 1),
    ("F#4 F2 G2\nah _ _", 1),
  )

  system = engrave(Score(Song { text, has_courtesy_signs: false }), 9000)[0]
  expect marks_in(system, "slur").size == slurs and marks_in(system, "extender").size == 1
  expect marks(text, "slur").size == 1
}

test "a line begins with the end of a slur only if the line before began one" {
  expect engraved("C C C R D E F G\nso la la _", width: 3000)
      .map(system => marks_in(system, "slur").size)
    == [0, 0]
}

test "a dot is clear of its own note's flags" {
  system = engraved(each("G/.", "F/4."))[0]
  expect bounds_in(system, "flag_up")[0].right < bounds_in(system, "dot")[0].left
}

test "the ledger lines of short notes don't run together" {
  [first, second] = bounds_in(engraved("C/4 C/4")[0], "ledger_line") else panic("each C has one")
  expect first.right < second.left
}

test "a triplet's bracket is above a slur or a tie" {
  (text, curve) = each(("D'/3 E'/3 D'/3\nah _ _", "slur"), ("G'/3 G'/3 G'7/3", "tie"))
  system = engraved(text)[0]
  expect bounds_in(system, "bracket")[0].bottom < bounds_in(system, curve)[0].top
}

test "Amazing Grace has extension lines under its tied note when bar 8 begins a line" {
  system = engrave(Score(examples.amazing_grace), 4800)
      .first_where(system => system.ink.labels.any(label => label.text == "8"))
    else panic("bar 8 begins a line at this width")
  (tied, next) = (system.pieces[0], system.pieces[1])
  expect next.ink.labels.map(label => label.text) == ["I", "How"]
  extenders = bounds_in(system, "extender").filter(line => line.left < F64(next.x))
  expect extenders.map(line => line.center().y.floor())
    == next.ink.labels.map(label => F64(label.y))

  // In Times at this size, "How" is 340 units wide.
  for line in extenders {
    expect line.left < F64(tied.x - 62) and F64(tied.x) < line.right < F64(next.x - 340 / 2)
  }
}

test "a syllable that's held for several lines has an extension line or a hyphen on each" {
  (words, drawn, other) = each(("see now", "extender", "hyphen"), ("Glo-ry", "hyphen", "extender"))
  held = engraved("A64 G4\n{words}", width: 4800).filter(system => system.pieces[0].note == 0)
  expect held.size >= 3
  for system in held {
    expect marks_in(system, drawn).size == 1 and marks_in(system, other) == []
  }
}

table sketch_of(name: Str) -> Text? {
  "bar_line" or "repeat_thin"                 => "|"
  "final_line" or "repeat_thick"              => "I"
  "repeat_dot"                                => "."
  "whole_head" or "half_head" or "black_head" => "o"
  "whole_rest"                                => "-"
  "sharp"                                     => "#"
  else                                        => none
}

// A line from left to right, with an I for a thick line.
fn sketch(system: System) -> Text {
  all = all_ink(system).marks
  all.sorted_by(mark => mark.x).filter_map(mark => sketch_of(mark.name)).join("").replace("..", ":")
}

test "a repeat sign replaces the bar line that it falls on, even the final one" {
  expect engraved("|: C4 D4 :| E4").map(sketch) == ["I|:o|o:|Io|I"]
  expect engraved("C4 D4 :|").map(sketch) == ["o|o:|I"]
  expect engraved("|:C4:|:D4:|").map(sketch) == ["I|:o:|I|:o:|I"]
  expect engraved("R4 |: R8 :|").map(sketch) == ["-I|:-|-:|I"]
}

test "a repeat of 500 bars is drawn" {
  expect engraved("C4 ".repeat(500) + ":|").map(sketch).join("") == "o|".repeat(499) + "o:|I"
}

test "one inside a bar leaves it one bar, on one line" {
  song = Song { text: "D G2 B G2 :|: B D'2 B G2 :|", meter: :three_four, pickup: 24 }
  expect engrave(Score(song), 9000).map(sketch) == ["o|oo|o:|I|:o|oo|o:|I"]
  narrow = engrave(Score(song), 1000)[2]
  expect sketch(narrow) == "o:|I|:o|" and narrow.ink.labels.map(label => label.text) == ["2"]
}

test "at a line break, a closing sign ends its line, and an opening one follows the signature" {
  song = Song { text: "C4 |: D4 :|: E4 :| G4", key: Key { fifths: 1 } }
  expect engrave(Score(song), 1000).map(sketch) == ["#o|", "#I|:o:|I", "#I|:o:|I", "#o|I"]
}

test "no beam crosses a repeat sign or the start of an ending" {
  song = Song { text: "G/ C'. E/ D/ :|: G/ C'. C :|", meter: :six_eight, pickup: 12 }
  system = engrave(Score(song), 9000)[0]
  [beam] = bounds_in(system, "beam") else panic("only the E and the D are beamed")
  expect (beam.left, beam.right) == (F64(system.pieces[2].x + 50), F64(system.pieces[3].x + 62))
  expect system.pieces[4].ink.marks.any(mark => mark.name == "flag_up")
  expect marks("R/ |: R7/2 E/ [1 F/ R3 G/ :| [2 A/", "beam") == []
}

test "a wrong repeat's signs aren't drawn, even where a good one shares its symbol" {
  expect engraved("|: C4 :|: D4").map(sketch) == ["I|:o:|Io|I"]
  text = each("|: C4 D :|", "|: C4 D4", "|: C4 [1 D4 :| E4", "C4 |: :|", "C/3 |: D/3 E/3 F3 G/3 :|")
  expect engraved(text) == engraved(text.replace("|:", "").replace(":|", "").replace("[1", ""))
}

// Each part of a bracket: its hooks, its number, and the notes that have a piece under it.
fn brackets(system: System) -> Text {
  hooks = marks_in(system, "ending_hook").map(mark => F64(mark.x))
  bounds_in(system, "ending")
    .map(line => {
      number = system.ink.labels.first_where(
        label => label.lettering is :ending and line.left < F64(label.x) < line.right
      )
      notes = system.pieces.filter(piece => line.left < F64(piece.x) < line.right)
      (if hooks.has(line.left) { "[" } else { "" })
        + (number?.text else "")
        + notes.map(piece => "{"CDEFGAB"[piece.note..=piece.note]}").join("")
        + (if hooks.has(line.right) { "]" } else { "" })
    })
    .join(" ")
}

test "the first ending's bracket is closed, and the second's is open and ends with its bar" {
  expect engraved("|: C4 [1 D4 :| [2 E4 F4").map(brackets) == ["[1.D] [2.E"]
  expect engraved("C |: D4 [1 E4 :| [2 F G6").map(brackets) == ["[1.EE] [2.FG"]
}

test "the second ends sooner at a repeat sign" {
  expect engraved("C4 [1 D4 :| [2 E2 |: F2 G2 :|").map(brackets) == ["[1.D] [2.E"]
}

test "the first runs on over line breaks, and is numbered once" {
  expect engraved("|: C4 [1 D12 :| [2 E4 F4", width: 1000).map(brackets)
    == ["", "[1.D", "D", "D]", "[2.E", ""]
  long = engraved("|: C4 [1 D64 :| [2 E4 F4", width: 4800).map(brackets)
  expect long.size > 2 and long.join("").replace(" ", "") == "[1.{"D".repeat(16)}][2.E"
}

test "a verse that has skipped to the second ending keeps its row, and has its own slur there" {
  system = engraved("|: C2 D2 [1 E4 :| [2 G2 F2\none two three\nfour five [2 six _")[0]
  [one, four, _, _, three, six] = lyrics_in(system) else panic("there are six words")
  [_, _, e, g, f] = system.pieces.map(piece => piece.x) else panic("there are five notes")
  expect (three.text, three.x, three.y) == ("three", e, one.y)
  expect (six.text, six.x, six.y) == ("six", g, four.y)
  expect bounds_in(system, "extender").map(line => line.right) == [F64(f + 62)]
  expect bounds_in(system, "slur").map(slur => (slur.left, slur.right)) == [(F64(g), F64(f))]
}

test "it decides slurs only from there on, and where the first verse has no words" {
  tune = "|: C2 D2 [1 E4 :| [2 G2 F2"
  expect marks("{tune}\none\nah _ [2 six", "slur") == []
  expect marks("{tune}\none\nah * * six _", "slur") == []
  expect marks("{tune}\nla la la la la\n[2 six _", "slur") == []
  expect marks("{tune}\none\n[2 six\nA B\n* *\nah _", "slur").size == 1
}

test "no slur or held syllable crosses a closing sign, even at a line break" {
  systems = engraved("|: C2 D2 :| E4\nah _ _", width: each(9000, 1000))
  d = F64(systems[0].pieces[1].x)
  expect systems.flat_map(system => bounds_in(system, "slur")).map(slur => slur.right) == [d]
  expect systems.flat_map(system => bounds_in(system, "extender")).map(line => line.right)
    == [d + 62.0]
}

test "they may cross an opening sign, or go into a first ending" {
  system = engraved("C4 |: D4 [1 E4 :| [2 F4\nah _ _ _")[0]
  expect bounds_in(system, "slur").map(slur => (slur.left, slur.right))
    == [(F64(system.pieces[0].x), F64(system.pieces[2].x))]
}

test "a word that's finished after the jump back has its hyphen before the closing sign" {
  system = engraved("|: C4 [1 D4 :| [2 E4 F4 G4\nmen A-")[0]
  expect system.pieces[1].x
    < marks_in(system, "hyphen")[0].x
    < marks_in(system, "repeat_thick")[1].x
}

test "no room is kept for a courtesy sign that's left out" {
  song = Song { text: "F#4 F4", has_courtesy_signs: false }
  places = engrave(Score(song), 9000)[0].pieces.map(piece => piece.x)
  expect places == engraved("F#4 G4")[0].pieces.map(piece => piece.x)
  expect places[1] < engraved(song.text)[0].pieces[1].x
}
