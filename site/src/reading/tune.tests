import ../music/pitch { Accidental, Letter }

// Each note as it was typed, with what's sung to it in each verse.
fn underlay(text: Str) -> Text {
  read_tune(text, :treble, :four_four).notes
    .map(typed => text[typed.span.start..typed.span.end] + typed.lyrics.map(describe).join(""))
    .join(" ")
}

fn describe(lyric: Lyric) -> Text {
  sung = match lyric.sung {
    :syllable(text, is_hyphenated) => if is_hyphenated { "{text}-" } else { text }
    :held => "_"
    :nothing => ""
  }

  "({lyric.verse}:{sung})"
}

fn problems(text: Str) -> List<Text> {
  read_tune(text, :treble, :four_four).problems
    .map(problem => "{text[problem.span.start..problem.span.end]}")
}

test "syllables go to the notes above them, and pass over rests" {
  expect underlay("C R D | E F\nhap-py | day") == "C(0:hap-) R D(0:py) E(0:day) F"
}

test "a short line of words doesn't shift the next line's" {
  expect underlay("C D\nla\n\nE F\nmi fa") == "C(0:la) D E(0:mi) F(0:fa)"
}

test "more lines of words are more verses" {
  expect underlay("C D\none two\nun deux") == "C(0:one)(1:un) D(0:two)(1:deux)"
}

test "a syllable can be held, skipped or joined to the next" {
  expect underlay("C D E F G\nA_-men * of~the") == "C(0:A-) D(0:_) E(0:men) F(0:) G(0:of the)"
}

test "notes and words are told apart" {
  expect underlay("C D\nE H G") == "C D E G"
  expect underlay("C D\na bed") == "C(0:a) D(0:bed)"
  expect underlay("C C\n Words: A B") == "C(0:A) C(0:B)"
  expect problems("C D\nE/5 F/5") == ["E/5", "F/5"]
}

test "repeat symbols aren't counted in telling them apart" {
  expect underlay("C4\n|: D4 :|") == "C4 D4" and underlay("C4\n|:D4[1E4:|[2F4") == "C4 D4 E4 F4"
  expect underlay("C4\n:|") == "C4"
}

test "a problem points at its own text" {
  expect problems("C H D\nçà et là-bas") == ["H", "là-bas"]
}

test "the caret finds a note by its letter or its syllable" {
  tune = read_tune("C2  D\nla-di", :treble, :four_four)
  expect [0, 2, 3, 4, 7, 9].map(offset => tune.note_at(offset) else -1) == [0, 0, -1, 1, 0, 1]
}

test "notes that are typed without spaces are marked, and aren't sung" {
  expect underlay("G A\nCDEF GABC") == "G A" and problems("G A\nCDEF GABC") == ["CDEF", "GABC"]
  expect underlay("G A\nG/A/ B") == "G A B" and problems("G A\nG/A/ B") == ["G/A/"]
  expect problems("G A\nFACE") == ["FACE"]
}

test "words that are only nearly notes are still a verse" {
  line = each("words: CDEF GABC", "a bed", "Bad face", "E H", "CAFÉ FADES")
  [.., first, second] = line.words().list() else panic("each line has two words")
  expect underlay("G A\n{line}") == "G(0:{first}) A(0:{second})" and problems("G A\n{line}") == []
}

type Octave = Int where 0 <= it <= 3
type Length = Int where 0 <= it <= 6

// One with no letter is a rest.
data Spaced { letter: Letter?, sign: Accidental, octave: Octave, length: Length, has_space: Bool }

fn Spaced.text(self) -> Text {
  octave = ["", "'", ",,", "’"][@octave]
  pitch = @letter.map(letter => "{letter.label}{@sign.typed}{octave}") else "R"
  length = ["", "2", "/", "3/2", ".", "1.5", "/5"][@length]
  "{pitch}{length}{if @has_space { " " } else { "" }}"
}

test "whichever spaces are left out, each word of a line of notes is either read or marked" (
  typed: List<Spaced>,
) {
  text = "G A\n" + typed.map(note => note.text()).join("")
  tune = read_tune(text, :treble, :four_four)
  spans = tune.notes.map(note => note.span) + tune.problems.map(problem => problem.span)
  expect tune.lyric_lines == []
  expect spans.sorted_by(span => span.start).map(span => "{text[span.start..span.end]}").join(" ")
    == text.words().list().join(" ")
}
