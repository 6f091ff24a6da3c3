// Reads a line of lyrics into what goes under each note.
import ./words { Span, Word }

pub type Sung =
  // A syllable is hyphenated if its word goes on.
  | syllable(text: Text, is_hyphenated: Bool)
  // The syllable before is held through this note.
  | held
  | nothing

pub data Lyric { verse: Int, sung: Sung, span: Span }

pub fn read_lyrics(line: Word, verse: Int) -> List<Lyric> {
  var lyrics = List<Lyric>()
  for word in words.words_of(line, ["-", "_", "|"]) {
    match word.text {
      "|" => {}
      "-" => hyphenate_last(edit lyrics)
      else => lyrics.push(Lyric { verse, sung: read_sung(word.text), span: word.span() })
    }
  }

  lyrics
}

fn read_sung(text: Str) -> Sung {
  match text {
    "_" => :held
    "*" => :nothing
    else => :syllable(text.replace("~", " "), false)
  }
}

fn hyphenate_last(edit lyrics: List<Lyric>) {
  index = lyrics.find_last_where(lyric => lyric.sung is not :held) else return
  if lyrics[index].sung is :syllable(text, _) { lyrics[index].sung = :syllable(text, true) }
}
