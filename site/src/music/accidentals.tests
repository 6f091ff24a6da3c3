import ../score { Score }
import ../song { Song }

// The signs in each bar of 4/4.
fn printed(
  fifths: key.Fifths,
  text: Str,
  pickup: Int = 0,
  has_courtesy_signs: Bool = true,
) -> Text {
  Score(Song { text, key: Key { fifths }, pickup, has_courtesy_signs }).bars
    .map(bar => bar.map(signed => signed.sign?.name else "-").join(" "))
    .join(" | ")
}

test "the key signature saves a sign, and a natural cancels it" {
  expect printed(1, "F# F F F#") == "- natural - sharp"
}

test "a sign lasts until the bar line" {
  expect printed(0, "F#2 F#2 F#4 F") == "sharp - | sharp | natural"
}

test "a sign holds only in its own octave" { expect printed(0, "F# F#' F#") == "sharp sharp -" }

test "a tie carries a sharp over the bar line, and the next note says what it is either way" {
  expect printed(0, "F#5 F#") == "sharp | - sharp"
  expect printed(0, "F#5 F F") == "sharp | - natural -"
}

test "a double sharp is lowered by a single one" {
  expect printed(5, "F## F#") == "double_sharp sharp"
}

test "a courtesy sign follows a change to the same letter, in this bar or the one before" {
  expect printed(0, "F#4 F4") == "sharp | natural"
  expect printed(0, "F#4 G4 F4") == "sharp | - | -"
  expect printed(0, "F#4 R4 F4") == "sharp | - | -"
  expect printed(1, "F4 F#4 F#4") == "natural | sharp | -"
}

test "a courtesy sign goes by the latest note of its letter, in any octave" {
  expect printed(0, "F#' F F G") == "sharp natural - -"
  expect printed(0, "F# F' F# G") == "sharp natural sharp -"
  expect printed(0, "F#2 F'2 F") == "sharp natural | -"
  expect printed(1, "F2 R2 R2 F#'2") == "natural - | - sharp"
}

test "a tied piece can call for a later courtesy sign, though it gets no sign itself" {
  expect printed(0, "F#8 F4") == "sharp | - | natural"
}

test "a note gets a sign that's called for as the tune is played" {
  expect printed(0, "|: F4 G4 F#4 :|") == "natural | - | sharp"
  expect printed(0, "|: F4 F#4 G4 :|") == "- | sharp | -"
  expect printed(0, "|: F#4 [1 G4 A4 :| [2 F4") == "sharp | - | - | natural"
  expect printed(1, "|: F#4 G4 F4 :|") == "sharp | - | natural"
  expect printed(0, "F2 F#2 :|", pickup: 48) == "natural | sharp"
}

test "a note keeps a sign that's called for only as the tune is written" {
  expect printed(0, "|: G4 [1 F#4 :| [2 F4") == "- | sharp | natural"
}

test "a repeat sign may be taken for a bar line, but the start of a first ending may not" {
  expect printed(0, "G2 F#2 :|: F#2 F#2 :|", pickup: 48) == "- | sharp sharp | sharp"
  expect printed(0, "G2 F#2 [1 F#2 G2 :| [2 G2", pickup: 48) == "- | sharp - | - -"
}

test "a wrong repeat adds no sign" { expect printed(0, "|: F4 F# :|") == "- | sharp" }

fn unticked(fifths: key.Fifths, text: Str, pickup: Int = 0) -> Text {
  printed(fifths, text, pickup: pickup, has_courtesy_signs: false)
}

test "without courtesy signs, a note has none if the key and its bar leave no doubt" {
  for (fifths, text, with_them, without) in [
    (0, "F#4 F4", "sharp | natural", "sharp | -"),
    (0, "F# F' G2", "sharp natural -", "sharp - -"),
    (1, "F4 F#4", "natural | sharp", "natural | -"),
    (-1, "B4 Bb4", "natural | flat", "natural | -"),
    (0, "F# F' F# G", "sharp natural sharp -", "sharp - - -"),
  ] {
    expect printed(fifths, text) == with_them and unticked(fifths, text) == without
  }
}

test "a sign that's needed is there with courtesy signs and without" {
  for (fifths, text, signs) in [
    (0, "F# F F# F#", "sharp natural sharp -"),
    (0, "F# F#' G2", "sharp sharp -"),
    (1, "F F# G2", "natural sharp -"),
  ] {
    expect printed(fifths, text) == signs and unticked(fifths, text) == signs
  }
}

test "a note that differs from one tied into its bar needs its sign, ticked or not" {
  for (fifths, text, signs) in [
    (0, "G3 F#2 F", "- sharp | - natural"),
    (0, "F#5 F", "sharp | - natural"),
    (1, "G3 F2 F#", "- natural | - sharp"),
    (0, "F#5 F F", "sharp | - natural -"),
    (0, "F#5 G F", "sharp | - - natural"),
    (0, "|: F#5 F G2 :|", "sharp | - natural -"),
    (0, "F#5 F#", "sharp | - sharp"),
    (0, "F#5 F# F", "sharp | - sharp natural"),
  ] {
    expect printed(fifths, text) == signs and unticked(fifths, text) == signs
  }
}

test "after a tied note, a sign in another octave or a later bar is only a reminder" {
  expect unticked(0, "F#5 F'") == "sharp | - -"
  expect unticked(0, "F#5 G3 F") == "sharp | - - | -"
}

test "without courtesy signs, the reminders that a repeat calls for are left out" {
  expect unticked(0, "|: F4 G4 F#4 :|") == "- | - | sharp"
  expect unticked(0, "|: F#4 [1 G4 A4 :| [2 F4") == "sharp | - | - | -"
}

test "a sign stays if any reading needs it, though its written bar gives the pitch" {
  expect unticked(0, "F2 F#2 :|", pickup: 48) == "natural | sharp"
  expect unticked(0, "G2 F#2 :|: F#2 F#2 :|", pickup: 48) == "- | sharp sharp | sharp"
  expect unticked(0, "|: G2 F#2 [1 G2 G2 :| [2 F2", pickup: 48) == "- | sharp - | - natural"
}
