// Works out when each note sounds.
import ./music/value { ticks_per_quarter }
import ./score { Score }

// A tied note is one cue, so it sounds once. A rest has no pitch.
pub data Cue { note: Int, midi: Int?, start: Duration, end: Duration }

// The cues from one of the score's steps to the end, timed from the start of that step.
pub fn cues_from(score: Score, first: Int) -> List<Cue> {
  // Each step from `first` on has one cue, at its note's pitch, which begins as the one before
  // ends.
  claim result.size == max(score.played.size - max(first, 0), 0)
  claim every i, cue in result {
    cue.note == score.played[max(first, 0) + i].note
      and cue.midi == score.tune.notes[cue.note].note.pitch?.midi()
  }

  claim every i in 1..result.size { result[i].start == result[i - 1].end }

  var cues = List<Cue>(), ticks = 0
  for index, step in score.played {
    if index < first { continue }
    typed = score.tune.notes[step.note]
    start = duration_of(ticks, score.song.tempo)
    ticks += typed.note.ticks
    cues.push(Cue {
      note: step.note,
      midi: typed.note.pitch?.midi(),
      start,
      end: duration_of(ticks, score.song.tempo),
    })
  }

  cues
}

fn duration_of(ticks: Int, tempo: Int) -> Duration {
  Duration.from_ms(ticks * 60_000 / (tempo * ticks_per_quarter))
}

// Equal temperament, with the A above middle C at 440 Hz.
pub fn frequency(midi: Int) -> F64 { 440.0 * 2.0.pow(F64(midi - 69) / 12.0) }

expect [57, 60, 81].map(midi => frequency(midi).to_fixed(1)) == ["220.0", "261.6", "880.0"]
