import ./song { Song }

fn last_note(song: Song) -> Text? {
  typed = Score(song)
  explain(typed, typed.tune.notes.size - 1)?.details
}

test "a sharp that follows its own tied note is put down to the key" {
  expect last_note(Song { text: "F#5 F#" })
    == "Bar 2: quarter note. It needs a sharp because C major has F."
}

test "a rest in the pickup is described by its length" {
  expect explain(Score(Song { text: "R/ G", pickup: 12 }), 0)?.details == "Pickup: ½ of a quarter."
}

test "with courtesy signs, a reminder is described as one even if a repeat also needs it" {
  song = Song { text: "|: G2 F#2 [1 G2 G2 :| [2 F2", pickup: 48 }
  expect last_note(song)
    == "Bar 2: half note. Its natural is a reminder that it differs from the last F."
  expect last_note(Song { ..song, has_courtesy_signs: false })
    == "Bar 2: half note. Its natural is there because a repeat could leave it in doubt."
}
