import ./score { Score }

test "every example is free of mistakes, and gives all its notes the same number of verses" {
  for example in all {
    tune = Score(example).tune
    expect tune.problems == []
    expect tune.notes.all(typed => typed.lyrics.size == tune.notes[0].lyrics.size)
  }
}

test "the chorus of Jingle Bells is written in 10 bars, and plays for 16" {
  chorus = Score(jingle_bells)
  expect chorus.bars.size == 10
  expect chorus.played.sum(step => chorus.tune.notes[step.note].note.ticks) == 16 * 96
}

test "every example but Jingle Bells is played straight through, with just its written signs" {
  plain = Score(each(all.filter(example => example != jingle_bells)))
  expect plain.tune.repeats == [] and plain.bars == plain.readings.as_written
  expect plain.played.map(step => step.note) == List.filled_by(plain.tune.notes.size, i => i)
}
