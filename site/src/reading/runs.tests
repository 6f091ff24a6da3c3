import ../song { Song }

test "a lit note, its syllable and a mistake each get a run" {
  text = "C D2 H\nFrè-re"
  runs = runs_of(text, tune.read_tune(Song { text }), 1).filter(run => run.tint is not :notes)
  expect runs.map(run => "{run.tint.name} {run.text}")
    == ["lit_note D2", "problem H", "lyrics Frè-", "lit_lyric re"]
}

// The editor draws these behind the real text, so a lost character would put the caret out of step.
test "the runs spell out the whole text" (notes: Text, lyrics: Text) {
  text = "C {notes}\n{lyrics}"
  expect runs_of(text, tune.read_tune(Song { text }), 0).map(run => run.text).join("") == text
}
