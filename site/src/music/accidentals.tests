import ../score { Score }
import ../song { Song }

// The signs in each bar of 4/4.
fn printed(fifths: key.Fifths, text: Str) -> Text {
  Score(Song { text, key: Key { fifths } }).bars
    .map(bar => bar.map(signed => signed.sign?.name else "-").join(" "))
    .join(" | ")
}

test "the key signature saves a sign, and a natural cancels it" {
  expect printed(1, "F# F F F#") == "- natural - sharp"
}

test "a sign lasts until the bar line" {
  expect printed(0, "F#2 F#2 F#4 F") == "sharp - | sharp | natural"
}

test "a sign holds only in its own octave" { expect printed(0, "F# F#' F#") == "sharp sharp -" }

test "a tie carries a sharp over the bar line, and the next note says what it is either way" {
  expect printed(0, "F#5 F#") == "sharp | - sharp"
  expect printed(0, "F#5 F F") == "sharp | - natural -"
}

test "a double sharp is lowered by a single one" {
  expect printed(5, "F## F#") == "double_sharp sharp"
}

test "a courtesy sign follows a change to the same letter, in this bar or the one before" {
  expect printed(0, "F#4 F4") == "sharp | natural"
  expect printed(0, "F#4 G4 F4") == "sharp | - | -"
  expect printed(0, "F#4 R4 F4") == "sharp | - | -"
  expect printed(1, "F4 F#4 F#4") == "natural | sharp | -"
}

test "it goes by the latest note of that letter, in any octave" {
  expect printed(0, "F#' F F G") == "sharp natural - -"
  expect printed(0, "F# F' F# G") == "sharp natural sharp -"
  expect printed(0, "F#2 F'2 F") == "sharp natural | -"
  expect printed(1, "F2 R2 R2 F#'2") == "natural - | - sharp"
}

test "any piece of that note counts, though a tied piece gets no sign itself" {
  expect printed(0, "F#8 F4") == "sharp | - | natural"
}
