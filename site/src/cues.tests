import ./music/meter { Meter }
import ./score { TooLong }
import ./song { Song, Tempo }

type Length = Int where 1 <= it <= 1536

test "each note ends on time, to the millisecond, however long the tune" (
  lengths: List<Length>,
  tempo: Tempo,
) {
  text = "R " + lengths.map(ticks => "C{ticks}/24").join(" ")
  typed = Score(Song { text, tempo }) catch TooLong(_) { return }
  for i, cue in cues_from(typed, 1) {
    minutes = F64(lengths[..=i].sum()) / 24.0 / F64(tempo)
    expect (F64(cue.end.ms()) - minutes * 60_000.0).abs() < 1.0
  }
}

// The notes that are heard, as they were typed.
fn heard(text: Str, meter: Meter = :four_four, pickup: Int = 0) -> Text {
  typed = Score(Song { text, meter, pickup })
  spans = cues_from(typed, 0).map(cue => typed.tune.notes[cue.note].span)
  spans.map(span => "{text[span.start..span.end]}").join(" ")
}

test "a repeat is played twice, and the second pass skips the first ending" {
  expect heard("|: C4 D4 :| E4") == "C4 D4 C4 D4 E4"
  expect heard("C4 D4 :|") == "C4 D4 C4 D4"
  expect heard("|:C4:|:D4:|") == "C4 C4 D4 D4"
  expect heard("|: C4 [1 D4 :| [2 E4 F4") == "C4 D4 C4 E4 F4"
  expect heard("D |: G2 B [1 A2 D :| [2 G3", meter: :three_four, pickup: 24)
    == "D G2 B A2 D G2 B G3"
}

test "there's no pause at a jump from inside a bar" {
  song = Song { text: "D G2 B G2 :|: B D'2 B G2 :|", meter: :three_four, pickup: 24, tempo: 60 }
  expect Score(song).tune.problems == [] and cues_from(Score(song), 0).last()?.end == 24s
  expect heard(song.text, meter: song.meter, pickup: song.pickup)
    == "D G2 B G2 D G2 B G2 B D'2 B G2 B D'2 B G2"
}

test "a wrong repeat is played straight through, and the others still work" {
  expect heard("|: C4 D :|") == "C4 D"
  expect heard("|: C4 D4") == "C4 D4"
  expect heard("|: C4 [1 D4 :| E4") == "C4 D4 E4"
  expect heard("C4 |: :|") == "C4"
  expect heard("C/3 |: D/3 E/3 F3 G/3 :|") == "C/3 D/3 E/3 F3 G/3"
  expect heard("|: C4 :| D4 :|") == "C4 C4 D4"
  expect heard("|: C4 |: D4 :|") == "C4 D4 D4"
}
