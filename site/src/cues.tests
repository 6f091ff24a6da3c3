import ./score { TooLong }
import ./song { Song, Tempo }

type Length = Int where 1 <= it <= 1536

test "each note ends on time, to the millisecond, however long the tune" (
  lengths: List<Length>,
  tempo: Tempo,
) {
  text = "R " + lengths.map(ticks => "C{ticks}/24").join(" ")
  typed = Score(Song { text, tempo }) catch TooLong(_) { return }
  for i, cue in cues_from(typed, 1) {
    minutes = F64(lengths[..=i].sum()) / 24.0 / F64(tempo)
    expect (F64(cue.end.ms()) - minutes * 60_000.0).abs() < 1.0
  }
}
