import ../music/pitch { Accidental, Letter }

// Each note as it was typed, with what's sung to it in each verse.
fn underlay(text: Str) -> Text {
  read_tune(Song { text }).notes
    .map(typed => text[typed.span.start..typed.span.end] + typed.lyrics.map(describe).join(""))
    .join(" ")
}

fn describe(lyric: Lyric) -> Text {
  sung = match lyric.sung {
    :syllable(text, is_hyphenated) => if is_hyphenated { "{text}-" } else { text }
    :held => "_"
    :nothing => ""
  }

  "({lyric.verse}:{sung})"
}

fn problems(text: Str) -> List<Text> {
  read_tune(Song { text }).problems.map(problem => "{text[problem.span.start..problem.span.end]}")
}

test "syllables go to the notes above them, and pass over rests" {
  expect underlay("C R D | E F\nhap-py | day") == "C(0:hap-) R D(0:py) E(0:day) F"
}

test "a short line of words doesn't shift the next line's" {
  expect underlay("C D\nla\n\nE F\nmi fa") == "C(0:la) D E(0:mi) F(0:fa)"
}

test "more lines of words are more verses" {
  expect underlay("C D\none two\nun deux") == "C(0:one)(1:un) D(0:two)(1:deux)"
}

test "a syllable can be held, skipped or joined to the next" {
  expect underlay("C D E F G\nA_-men * of~the") == "C(0:A-) D(0:_) E(0:men) F(0:) G(0:of the)"
}

test "notes and words are told apart" {
  expect underlay("C D\nE H G") == "C D E G"
  expect underlay("C D\na bed") == "C(0:a) D(0:bed)"
  expect underlay("C C\n Words: A B") == "C(0:A) C(0:B)"
  expect problems("C D\nE/5 F/5") == ["E/5", "F/5"]
}

test "the first line is always notes, even if it begins as lyrics do" {
  expect problems("words: la\nC D") == ["words:", "la"] and underlay("words: la\nC D") == "C D"
}

test "repeat symbols aren't counted in telling notes from words" {
  expect underlay("C4\n|: D4 :|") == "C4 D4" and underlay("C4\n|:D4[1E4:|[2F4") == "C4 D4 E4 F4"
  expect underlay("C4\n:|") == "C4"
}

test "a problem points at its own text" {
  expect problems("C H D\nçà et là-bas") == ["H", "là-bas"]
}

test "the caret finds a note by its letter or its syllable" {
  tune = read_tune(Song { text: "C2  D\nla-di" })
  expect [0, 2, 3, 4, 7, 9].map(offset => tune.note_at(offset) else -1) == [0, 0, -1, 1, 0, 1]
}

test "notes that are typed without spaces are marked, and aren't sung" {
  expect underlay("G A\nCDEF GABC") == "G A" and problems("G A\nCDEF GABC") == ["CDEF", "GABC"]
  expect underlay("G A\nG/A/ B") == "G A B" and problems("G A\nG/A/ B") == ["G/A/"]
  expect problems("G A\nFACE") == ["FACE"]
}

test "words that are only nearly notes are still a verse" {
  line = each("words: CDEF GABC", "a bed", "Bad face", "E H", "CAFÉ FADES")
  [.., first, second] = line.words().list() else panic("each line has two words")
  expect underlay("G A\n{line}") == "G(0:{first}) A(0:{second})" and problems("G A\n{line}") == []
}

type Octave = Int where 0 <= it <= 3
type Length = Int where 0 <= it <= 6

// One with no letter is a rest.
data Spaced { letter: Letter?, sign: Accidental, octave: Octave, length: Length, has_space: Bool }

fn Spaced.text(self) -> Text {
  octave = ["", "'", ",,", "’"][@octave]
  pitch = @letter.map(letter => "{letter.label}{@sign.typed}{octave}") else "R"
  length = ["", "2", "/", "3/2", ".", "1.5", "/5"][@length]
  "{pitch}{length}{if @has_space { " " } else { "" }}"
}

test "whichever spaces are left out, each word of a line of notes is either read or marked" (
  typed: List<Spaced>,
) {
  text = "G A\n" + typed.map(note => note.text()).join("")
  tune = read_tune(Song { text })
  spans = tune.notes.map(note => note.span) + tune.problems.map(problem => problem.span)
  expect tune.lyric_lines == []
  expect spans.sorted_by(span => span.start).map(span => "{text[span.start..span.end]}").join(" ")
    == text.words().list().join(" ")
}

test "a verse can skip to the second ending" {
  text = "|: C2 D2 [1 E4 :| [2 G2 F2\none two three\nfour five [2 six _"
  expect underlay(text) == "C2(0:one)(1:four) D2(0:two)(1:five) E4(0:three) G2(1:six) F2(1:_)"
  expect problems(text) == []
  expect underlay("C4 [1 D4 :| [2 R E\n{each("a- [2 men", "a-[2 men", "a [2 -men", "a- :|[2 men")}")
    == "C4(0:a-) D4 R E(0:men)"
}

test "a verse skips to the next second ending, even if that's the very next note" {
  tune = "C4 [1 D4 :| [2 E4 |: F4 [1 G4 :| [2 A4"
  expect underlay("{tune}\none two [2 three") == "C4(0:one) D4(0:two) E4(0:three) F4 G4 A4"
  expect underlay("{tune}\n[2 one [2 two") == "C4 D4 E4(0:one) F4 G4 A4(0:two)"
  expect underlay("{tune}\n[2 [2 one") == "C4 D4 E4 F4 G4 A4(0:one)"
  expect underlay("C4 [1 D4 :| [2\nE4\n[2 one") == "C4 D4 E4(0:one)"
}

test "a skip is marked if no second ending begins later on its line" {
  expect underlay("C2 D2\none [2 two") == "C2(0:one) D2(0:two)"
  expect problems("C2 D2\none [2 two") == ["[2"]
  expect problems("C4 :| D4\none [2 two") == ["[2"]
  expect problems("C4 [1 D4 :|\none [2 two\n[2 E4") == ["[2"]
  expect problems("C4 [1 D4 :| [2 E F\none two three [2 four") == ["[2"]
  expect problems("C4 [1 D3 :| [2 E\none [2 two") == ["[1", "[2"]
}

test "repeat symbols other than a skip are ignored in lyrics, if they stand alone" {
  text = "|: C2 D2 :|\n{each("|: one two :|", "[1 one :|: two", "one :||: two")}"
  expect underlay(text) == "C2(0:one) D2(0:two)" and problems(text) == []
  expect underlay("C D E\nsaid:| [1st [2nd") == "C(0:said:) D(0:[1st) E(0:[2nd)"
}
