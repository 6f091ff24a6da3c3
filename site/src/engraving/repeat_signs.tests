// Checks where repeat signs stand among the bar lines and the notes.
import ../music/key { Key }
import ../score { Score }
import ../song { Song }
import ./ink_helpers { all_ink, engraved }
import ./systems { System }

table sketch_of(name: Str) -> Text? {
  "bar_line" or "repeat_thin"                 => "|"
  "final_line" or "repeat_thick"              => "I"
  "repeat_dot"                                => "."
  "whole_head" or "half_head" or "black_head" => "o"
  "whole_rest"                                => "-"
  "sharp"                                     => "#"
  else                                        => none
}

// A line from left to right, with an I for a thick line.
fn sketch(system: System) -> Text {
  all = all_ink(system).marks
  all.sorted_by(mark => mark.x).filter_map(mark => sketch_of(mark.name)).join("").replace("..", ":")
}

test "a repeat sign replaces the bar line that it falls on, even the final one" {
  expect engraved("|: C4 D4 :| E4").map(sketch) == ["I|:o|o:|Io|I"]
  expect engraved("C4 D4 :|").map(sketch) == ["o|o:|I"]
  expect engraved("|:C4:|:D4:|").map(sketch) == ["I|:o:|I|:o:|I"]
  expect engraved("R4 |: R8 :|").map(sketch) == ["-I|:-|-:|I"]
}

test "bars of silence have their repeat signs and bar lines between them" {
  expect engraved("|: R4 :|: R4 [1 R4 :| [2 R4").map(sketch) == ["I|:-:|I|:-|-:|I-|I"]
}

test "a repeat of 500 bars is drawn" {
  expect engraved("C4 ".repeat(500) + ":|").map(sketch).join("") == "o|".repeat(499) + "o:|I"
}

test "a repeat sign inside a bar leaves it one bar, on one line" {
  song = Song { text: "D G2 B G2 :|: B D'2 B G2 :|", meter: :three_four, pickup: 24 }
  expect systems.engrave(Score(song), 9000).map(sketch) == ["o|oo|o:|I|:o|oo|o:|I"]
  narrow = systems.engrave(Score(song), 1000)[2]
  expect sketch(narrow) == "o:|I|:o|" and narrow.ink.labels.map(label => label.text) == ["2"]
}

test "at a line break, a closing sign ends its line, and an opening one follows the signature" {
  song = Song { text: "C4 |: D4 :|: E4 :| G4", key: Key { fifths: 1 } }
  expect systems.engrave(Score(song), 1000).map(sketch) == ["#o|", "#I|:o:|I", "#I|:o:|I", "#o|I"]
}

test "a wrong repeat's signs aren't drawn, even where a good one shares its symbol" {
  expect engraved("|: C4 :|: D4").map(sketch) == ["I|:o:|Io|I"]
  text = each("|: C4 D :|", "|: C4 D4", "|: C4 [1 D4 :| E4", "C4 |: :|", "C/3 |: D/3 E/3 F3 G/3 :|")
  expect engraved(text) == engraved(text.replace("|:", "").replace(":|", "").replace("[1", ""))
}
