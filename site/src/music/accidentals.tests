import ./bars { Note }

const f = Pitch { letter: :f }
const f_sharp = Pitch { letter: :f, accidental: :sharp }
const high_f_sharp = Pitch { ..f_sharp, octave: 5 }

// The signs in each bar of 4/4, for notes whose lengths are given in quarters.
fn printed(fifths: key.Fifths, notes: [(Pitch, Int)]) -> Text {
  written =
    bars.divide(notes.map(((pitch, beats)) => Note { pitch, ticks: beats * 24 }), :four_four, 96)
  written
    .map(
      bar => add_signs(Key { fifths }, bar.pieces)
        .map(signed => signed.sign?.name else "-")
        .join(" ")
    )
    .join(" | ")
}

test "the key signature saves a sign, and a natural cancels it" {
  expect printed(1, [(f_sharp, 1), (f, 1), (f, 1), (f_sharp, 1)]) == "- natural - sharp"
}

test "a sign lasts until the bar line" {
  expect printed(0, [(f_sharp, 2), (f_sharp, 2), (f_sharp, 4), (f, 1)]) == "sharp - | sharp | -"
}

test "a sign holds only in its own octave" {
  expect printed(0, [(f_sharp, 1), (high_f_sharp, 1), (f_sharp, 1)]) == "sharp sharp -"
}

test "a tie carries a sharp over the bar line, and the next note says what it is either way" {
  expect printed(0, [(f_sharp, 5), (f_sharp, 1)]) == "sharp | - sharp"
  expect printed(0, [(f_sharp, 5), (f, 1), (f, 1)]) == "sharp | - natural -"
}

test "a double sharp is lowered by a single one" {
  double = Pitch { ..f, accidental: :double_sharp }
  expect printed(5, [(double, 1), (f_sharp, 1)]) == "double_sharp sharp"
}
