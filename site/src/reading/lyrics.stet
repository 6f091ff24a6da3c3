// Reads a line of lyrics into what goes under each note.
import ./repeat_symbols { spellings }
import ./words { Span, Word }

pub type Sung =
  // A syllable is hyphenated if its word goes on.
  | syllable(text: Text, is_hyphenated: Bool)
  // The syllable before is held through this note.
  | held
  | nothing

pub data Lyric { verse: Int, sung: Sung, span: Span }

// Which verses are being sung.
pub type Turn = all_verses | odd_verses | even_verses

// `verse` counts from 0, so the first verse, which is odd, has an even number.
pub fn Turn.includes(self, verse: Int) -> Bool {
  self is :all_verses or (self is :odd_verses) == (verse % 2 == 0)
}

// A "[2" skips ahead to a second ending.
pub type Entry = lyric(Lyric) | skip(Span)

pub fn read_lyrics(line: Word, verse: Int) -> List<Entry> {
  var entries = List<Entry>()
  for word in words.words_of(line, ["-", "_"]).flat_map(word => split_at_symbols(word)) {
    match word.text {
      "[2" => entries.push(:skip(word.span()))
      "-" => hyphenate_last(edit entries)
      text if spellings.has(text) => {}
      text => entries.push(:lyric(Lyric { verse, sung: read_sung(text), span: word.span() }))
    }
  }

  entries
}

// A "|" may touch a syllable, but a repeat's symbols may not, so "said:|" keeps its colon.
fn split_at_symbols(word: Word) -> List<Word> {
  parts = words.words_of(word, spellings)
  if parts.all(part => spellings.has(part.text)) { parts } else { words.words_of(word, ["|"]) }
}

fn read_sung(text: Str) -> Sung {
  match text {
    "_" => :held
    "*" => :nothing
    else => :syllable(text.replace("~", " "), false)
  }
}

fn hyphenate_last(edit entries: List<Entry>) {
  index =
    entries.find_last_where(entry => entry is :lyric(lyric) and lyric.sung is not :held) else return
  if entries[index] is :lyric(lyric) and lyric.sung is :syllable(text, _) {
    entries[index] = :lyric(Lyric { ..lyric, sung: :syllable(text, true) })
  }
}
