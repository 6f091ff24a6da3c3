// Cuts the typed text into runs that the editor can color.
import ./lyrics { Turn }
import ./tune { Tune }
import ./words { Span }

pub type Tint = notes | lyrics | problem | lit_note | lit_lyric

pub data Run { start: Int, text: Text, tint: Tint }

// `lit` is the index of a note to pick out, along with its syllables in the verses whose turn it
// is.
pub fn runs_of(text: Str, tune: Tune, lit: Int?, turn: Turn = :all_verses) -> List<Run> {
  var tints = List.filled(text.size, Tint.notes)
  for line in tune.lyric_lines { paint(edit tints, line, :lyrics) }
  for problem in tune.problems { paint(edit tints, problem.span, :problem) }
  if lit is some(index) and tune.notes.get(index) is some(typed) {
    paint(edit tints, typed.span, :lit_note)
    for lyric in typed.lyrics {
      if turn.includes(lyric.verse) { paint(edit tints, lyric.span, :lit_lyric) }
    }
  }

  var runs = List<Run>(), start = 0
  for i, tint in tints {
    if tints.get(i + 1) == tint { continue }
    runs.push(Run { start, text: text[start..=i], tint })
    start = i + 1
  }

  runs
}

fn paint(edit tints: List<Tint>, span: Span, tint: Tint) {
  for i in span.start..span.end { tints[i] = tint }
}
