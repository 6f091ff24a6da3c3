import ./score { Score }

test "every example is free of mistakes, and gives all its notes the same number of verses" {
  for example in all {
    tune = Score(example).tune
    expect tune.problems == []
    expect tune.notes.all(typed => typed.lyrics.size == tune.notes[0].lyrics.size)
  }
}
