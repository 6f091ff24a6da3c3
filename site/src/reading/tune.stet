// Reads all of the typed text: lines of notes, each with its verses beneath it.
import ../music/bars { Note }
import ../music/clef { Clef }
import ../music/meter { Meter }
import ../music/repeats { Repeat }
import ./lyrics { Lyric }
import ./notes
import ./repeat_symbols { Symbol, spellings }
import ./words { Span, Word }

// This begins a line of lyrics that would otherwise be taken for notes, as in the alphabet song.
const lyrics_prefix = "words:"

pub data TypedNote { note: Note, span: Span, lyrics: List<Lyric> = [] }

// A "|" that was typed this many ticks into the tune. It only asks for the counting to be checked.
pub data BarCheck { time: Int, span: Span }

pub data Problem { span: Span, message: Text }

pub data Tune {
  notes: List<TypedNote> = [],
  ticks: Int = 0,
  bar_checks: List<BarCheck> = [],
  symbols: List<Symbol> = [],
  // These leave out any repeat that's wrong.
  repeats: List<Repeat> = [],
  lyric_lines: List<Span> = [],
  problems: List<Problem> = [],
  // Whether a word on a line of notes has been left out.
  has_unread_note: Bool = false,
}

pub spec fn Tune.has_sound_repeats(self, meter: Meter) -> Bool {
  repeats.are_in_order(@repeats, @notes.size)
    and repeats.have_whole_bars(@repeats, @notes.map(typed => typed.note), meter)
}

// Reads all that it can, so that one mistake doesn't blank the music.
pub fn read_tune(text: Str, clef: Clef, meter: Meter) -> Tune {
  claim result.has_sound_repeats(meter)

  var tune = Tune {}, first_note: Int? = none, verse = 0
  for line in words.lines_of(text) {
    if words.words_of(line, []).is_empty() { continue }
    if first_note is some(first) and as_lyrics(line) is some(sung) {
      tune.lyric_lines.push(line.span())
      tune.add_lyrics(lyrics.read_lyrics(sung, verse), first)
      verse += 1
    } else {
      first_note = tune.notes.size
      verse = 0
      for word in words.words_of(line, spellings) { tune.add_word(word, clef) }
    }
  }

  (found, problems) =
    repeat_symbols.read_repeats(tune.symbols, tune.notes.map(typed => typed.note), meter)
  tune.repeats = found
  tune.problems.append(problems)
  tune
}

// A line is lyrics unless most of its words look like notes, so that one slip doesn't turn a line
// of notes into words.
fn as_lyrics(line: Word) -> Word? {
  if line.text.trim().lower_ascii().starts_with(lyrics_prefix) {
    return line.slice(try line.text.find(':') + 1, line.text.size)
  }

  found = words.words_of(line, spellings).filter(word => not spellings.has(word.text))
  is_notes = found.is_empty() or 2 * found.count(word => looks_like_note(word.text)) > found.size
  if is_notes { none } else { line }
}

// Notes that have been run together count too, as in "CDEF".
fn looks_like_note(word: Str) -> Bool {
  looks_like_one_note(word) or split_at_capitals(word).all(part => looks_like_one_note(part))
}

fn split_at_capitals(word: Str) -> List<Str> {
  var parts = List<Str>(), start = 0
  for at in 1..=word.size {
    if at < word.size and word[at] is not 'A'..='Z' { continue }
    parts.push(word[start..at])
    start = at
  }

  parts
}

// A length that's wrong, as in "C/5", still looks like a length.
fn looks_like_one_note(word: Str) -> Bool {
  (_, length) = notes.split_pitch(word, 0) catch mistake { return mistake is :too_far }
  length.bytes.all(byte => byte.is_digit() or byte is '/' | '.')
}

fn Tune.add_word(edit self, word: Word, clef: Clef) {
  span = word.span()
  if word.text == "|" {
    @bar_checks.push(BarCheck { time: @ticks, span })
    return
  }

  kinds = repeat_symbols.kinds_in(word.text)
  for kind in kinds { @symbols.push(Symbol { kind, note: @notes.size, span }) }
  if not kinds.is_empty() { return }

  note = notes.read_note(word.text, clef.octave) catch mistake {
    @problems.push(Problem { span, message: "“{word.text}” {mistake.advice}" })
    @has_unread_note = true
    return
  }

  @notes.push(TypedNote { note, span })
  @ticks += note.ticks
}

// Deals a verse out to the notes from `first_note` on. Rests get none of it.
fn Tune.add_lyrics(edit self, verse: [Lyric], first_note: Int) {
  var dealt = 0
  for index in first_note..@notes.size {
    if @notes[index].note.pitch is none { continue }
    lyric = verse.get(dealt) else return
    @notes[index].lyrics.push(lyric)
    dealt += 1
  }

  extra = verse.get(dealt) else return
  @problems.push(Problem {
    span: Span { start: extra.span.start, end: verse[verse.size - 1].span.end },
    message: "These words have {(verse.size - dealt).with_noun("syllable", "syllables")} more than the line above has notes.",
  })
}

// The note whose letter or syllable touches this place in the text.
pub fn Tune.note_at(self, offset: Int) -> Int? {
  @notes.find_last_where(typed => {
    touches(typed.span, offset) or typed.lyrics.any(lyric => touches(lyric.span, offset))
  })
}

fn touches(span: Span, offset: Int) -> Bool { span.start <= offset <= span.end }
