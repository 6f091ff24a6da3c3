// Reads a line of lyrics into what goes under each note.
import ./repeat_symbols { spellings }
import ./words { Span, Excerpt }

pub type Sung =
  // A syllable is hyphenated if its word goes on.
  | syllable(text: Text, is_hyphenated: Bool)
  // The syllable before is held through this note.
  | held
  | nothing

pub data Lyric { verse: Int, sung: Sung, span: Span }

// Which verses are being sung.
pub type Turn = all_verses | odd_verses | even_verses

// `verse` counts from 0, so the first verse, which is odd, has an even number.
pub fn Turn.includes(self, verse: Int) -> Bool {
  self is :all_verses or (self is :odd_verses) == (verse % 2 == 0)
}

// A "[2" skips ahead to a second ending.
pub type VersePart = lyric(Lyric) | skip(Span)

pub fn read_lyrics(line: Excerpt, verse: Int) -> List<VersePart> {
  var parts = List<VersePart>()
  for word in words.words_of(line, ["-", "_"]).flat_map(word => split_at_symbols(word)) {
    match word.text {
      "[2" => parts.push(:skip(word.span()))
      "-" => hyphenate_last(edit parts)
      text if spellings.has(text) => {}
      text => parts.push(:lyric(Lyric { verse, sung: read_sung(text), span: word.span() }))
    }
  }

  parts
}

// A "|" may touch a syllable, but a repeat's symbols may not, so "said:|" keeps its colon.
fn split_at_symbols(word: Excerpt) -> List<Excerpt> {
  split = words.words_of(word, spellings)
  if split.all(found => spellings.has(found.text)) { split } else { words.words_of(word, ["|"]) }
}

fn read_sung(text: Str) -> Sung {
  match text {
    "_" => :held
    "*" => :nothing
    else => :syllable(text.replace("~", " "), false)
  }
}

fn hyphenate_last(edit parts: List<VersePart>) {
  index =
    parts.find_last_where(part => part is :lyric(lyric) and lyric.sung is not :held) else return
  if parts[index] is :lyric(lyric) and lyric.sung is :syllable(text, _) {
    parts[index] = :lyric(Lyric { ..lyric, sung: :syllable(text, true) })
  }
}
