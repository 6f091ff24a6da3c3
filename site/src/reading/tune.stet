// Reads all of the typed text: lines of notes, each with its verses beneath it.
import ../limits { has_too_much_text, max_characters }
import ../music/bars { Note }
import ../music/clef { Clef }
import ../music/meter { Meter }
import ../music/repeats { Repeat, Step }
import ../song { Song }
import ./bar_checks { BarCheck, miscounts }
import ./lyrics { Lyric, Turn }
import ./notes
import ./problem { Problem }
import ./repeat_symbols { Symbol, are_among, spellings }
import ./words { Span, Excerpt }

// This begins a line of lyrics that would otherwise be taken for notes, as in the alphabet song.
const lyrics_prefix = "words:"

pub data TypedNote {
  note: Note,
  span: Span,
  lyrics: List<Lyric> = [],
  // This goes by its line, even if some of those verses give this note no words.
  has_several_verses: Bool = false,
}

pub data Tune {
  notes: List<TypedNote> = [],
  ticks: Int = 0,
  bar_checks: List<BarCheck> = [],
  symbols: List<Symbol> = [],
  // These leave out any repeat that's wrong.
  repeats: List<Repeat> = [],
  lyric_lines: List<Span> = [],
  // For each verse that has skipped to a second ending, the note where it first did.
  first_skips: Map<Int, Int> = Map(),
  // These are in the order of the text.
  problems: List<Problem> = [],
  // Whether a word on a line of notes has been left out.
  has_unread_note: Bool = false,
}

// A line of lyrics, for the notes from `first_note` to just before `end`.
data Verse { number: Int, line: Excerpt, first_note: Int, end: Int }

pub spec fn Tune.has_valid_repeats(self, meter: Meter) -> Bool {
  repeats.are_in_order(@repeats, @notes.size)
    and repeats.have_whole_bars(@repeats, @notes.map(typed => typed.note), meter)
}

// This is none if the text is too long, and is otherwise just what `read_tune` gives.
pub fn read_tune_within_limit(song: Song) -> Tune? {
  claim (result is none) == (song.text.char_count() > max_characters)
  claim if result is some(found) {
    found == read_tune(song) and found.has_valid_repeats(song.meter)
  }

  if has_too_much_text(song) { none } else { read_tune(song) }
}

// Reads all that it can, so that one mistake doesn't blank the music.
pub fn read_tune(song: Song) -> Tune {
  claim result.has_valid_repeats(song.meter)

  var tune = Tune {}, first_note: Int? = none, number = 0, verses = List<Verse>()
  for line in words.lines_of(song.text) {
    invariant are_among(tune.symbols, tune.notes.size)

    if words.words_of(line, []).is_empty() { continue }
    if first_note is some(first) and as_lyrics(line) is some(sung) {
      tune.lyric_lines.push(line.span())
      verses.push(Verse { number, line: sung, first_note: first, end: tune.notes.size })
      number += 1
    } else {
      first_note = tune.notes.size
      number = 0
      for word in words.words_of(line, spellings) {
        invariant are_among(tune.symbols, tune.notes.size)

        tune.add_word(word, song.clef)
      }
    }
  }

  (found, problems) =
    repeat_symbols.read_repeats(tune.symbols, tune.notes.map(typed => typed.note), song.meter)
  tune.repeats = found
  tune.problems.append(problems)

  // The lyrics come after the repeats, since they depend on which of those are right.
  for verse in verses { tune.add_verse(verse) }
  tune.problems.append(miscounts(song, tune.bar_checks, tune.ticks))
  tune.problems.sort_by(problem => problem.span.start)
  tune
}

// A line is lyrics unless most of its words look like notes, so that one slip doesn't turn a line
// of notes into words.
fn as_lyrics(line: Excerpt) -> Excerpt? {
  if line.text.trim().lower_ascii().starts_with(lyrics_prefix) {
    return line.slice(try line.text.find(':') + 1, line.text.size)
  }

  found = words.words_of(line, spellings).filter(word => not spellings.has(word.text))
  is_notes = found.is_empty() or 2 * found.count(word => looks_like_note(word.text)) > found.size
  if is_notes { none } else { line }
}

// Notes that have been run together count too, as in "CDEF".
fn looks_like_note(word: Str) -> Bool {
  looks_like_one_note(word) or split_at_capitals(word).all(part => looks_like_one_note(part))
}

fn split_at_capitals(word: Str) -> List<Str> {
  var parts = List<Str>(), start = 0
  for at in 1..=word.size {
    if at < word.size and word[at] is not 'A'..='Z' { continue }
    parts.push(word[start..at])
    start = at
  }

  parts
}

// A length that's wrong, as in "C/5", still looks like a length.
fn looks_like_one_note(word: Str) -> Bool {
  (_, length) = notes.split_pitch(word, 0) catch mistake { return mistake is :too_far }
  length.bytes.all(byte => byte.is_digit() or byte is '/' | '.')
}

fn Tune.add_word(edit self, word: Excerpt, clef: Clef) {
  proved require are_among(@symbols, @notes.size)
  claim are_among(@symbols, @notes.size)

  span = word.span()
  if word.text == "|" {
    @bar_checks.push(BarCheck { time: @ticks, span })
    return
  }

  kinds = repeat_symbols.kinds_in(word.text)
  for kind in kinds { @symbols.push(Symbol { kind, note: @notes.size, span }) }
  if not kinds.is_empty() { return }

  note = notes.read_note(word.text, clef.octave) catch mistake {
    @problems.push(Problem { span, message: "“{word.text}” {mistake.advice}" })
    @has_unread_note = true
    return
  }

  @notes.push(TypedNote { note, span })
  @ticks += note.ticks
}

spec fn Tune.has_music_of(self, other: Tune) -> Bool {
  @repeats == other.repeats
    and @notes.map(typed => typed.note) == other.notes.map(typed => typed.note)
}

// Deals a verse out to its notes. Rests get none of it.
fn Tune.add_verse(edit self, verse: Verse) {
  claim @has_music_of(old self)

  if verse.number == 1 {
    for note in verse.first_note..verse.end { @notes[note].has_several_verses = true }
  }

  var next = verse.first_note, last_skip: Int? = none, spare = List<Span>()
  for part in lyrics.read_lyrics(verse.line, verse.number) {
    match part {
      :skip(span) => {
        from = if last_skip == next { next + 1 } else { next }
        next = @skip_ahead(verse, from, span) else continue
        last_skip = next
      }
      :lyric(lyric) => {
        while next < verse.end and @notes[next].note.pitch is none { next += 1 }
        if next == verse.end {
          spare.push(lyric.span)
        } else {
          @add_lyric(next, lyric)
          next += 1
        }
      }
    }
  }

  if spare.is_empty() { return }
  @problems.push(Problem {
    span: Span { start: spare[0].start, end: spare[spare.size - 1].end },
    message: "These words have {spare.size.with_noun("syllable", "syllables")} more than the line above has notes.",
  })
}

// Returns the first note from `from` on that begins a second ending, or else marks the "[2".
fn Tune.skip_ahead(edit self, verse: Verse, from: Int, span: Span) -> Int? {
  for repeat in @repeats {
    if repeat.first_ending is none or not (from <= repeat.end < verse.end) { continue }
    if not @first_skips.has(verse.number) { @first_skips[verse.number] = repeat.end }
    return repeat.end
  }

  message = "This “[2” has no second ending to skip to on its line of notes. Remove it, or add one."
  @problems.push(Problem { span, message })
  none
}

// No syllable is held across a ":|".
fn Tune.add_lyric(edit self, note: Int, lyric: Lyric) {
  is_cut_off = lyric.sung is :held and repeats.signpost_at(@repeats, note).closes
  @notes[note].lyrics.push(if is_cut_off { Lyric { ..lyric, sung: :nothing } } else { lyric })
}

// Slurs follow the first verse. Where that has no words, they follow one that has skipped ahead.
pub fn Tune.is_held_for_slur(self, note: Int) -> Bool {
  deciding = @notes[note].lyrics.first_where(lyric => {
    lyric.sung is not :nothing
      and (lyric.verse == 0 or (@first_skips.get(lyric.verse) is some(skip) and skip <= note))
  })

  deciding is some(lyric) and lyric.sung is :held
}

// Verses take turns at a note that's played twice.
pub fn Tune.turn_at(self, step: Step) -> Turn {
  if not @notes[step.note].has_several_verses { return :all_verses }
  match step.pass {
    :only => :all_verses
    :first => :odd_verses
    :second => :even_verses
  }
}

// The note whose letter or syllable touches this place in the text.
pub fn Tune.note_at(self, offset: Int) -> Int? {
  @notes.find_last_where(typed => {
    touches(typed.span, offset) or typed.lyrics.any(lyric => touches(lyric.span, offset))
  })
}

fn touches(span: Span, offset: Int) -> Bool { span.start <= offset <= span.end }
