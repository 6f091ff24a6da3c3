// Cuts typed text into lines and words, and remembers where each one was.

// A part of the typed text, in bytes.
pub data Span { start: Int, end: Int }

// A line or a word, with its place in the whole text.
pub data Excerpt { text: Str, start: Int }

pub fn Excerpt.span(self) -> Span { Span { start: @start, end: @start + @text.size } }

pub fn Excerpt.slice(self, from: Int, to: Int) -> Excerpt {
  Excerpt { text: @text[from..to], start: @start + from }
}

pub fn lines_of(text: Str) -> List<Excerpt> {
  var lines = List<Excerpt>(), start = 0
  for line in text.split('\n') {
    lines.push(Excerpt { text: line, start })
    start += line.size + 1
  }

  lines
}

// Spaces separate words, and each of `symbols` is a word by itself wherever it stands. Where two of
// them match, the earlier one is taken.
pub fn words_of(line: Excerpt, symbols: [Text]) -> List<Excerpt> {
  var words = List<Excerpt>(), start = 0, at = 0
  bytes = line.text.bytes
  for character in line.text.chars {
    next = at + character.utf8_size()
    symbol_end = at + symbol_size(bytes, at, symbols)
    if start <= at and (is_space(character) or symbol_end > at) {
      if start < at { words.push(line.slice(start, at)) }
      if at < symbol_end { words.push(line.slice(at, symbol_end)) }
      start = max(next, symbol_end)
    }

    at = next
  }

  if start < at { words.push(line.slice(start, at)) }
  words
}

// This is 0 if no symbol begins there. It runs for every character, so it tries one byte first.
fn symbol_size(bytes: [u8], at: Int, symbols: [Text]) -> Int {
  for symbol in symbols {
    if symbol[0] == bytes[at] and bytes[at..].starts_with(symbol) { return symbol.size }
  }

  0
}

// Pasted text often has no-break spaces, and East Asian keyboards type a wide one.
fn is_space(character: Char) -> Bool { character.is_space() or character is '\u{a0}' | '\u{3000}' }

test "a word knows its place in the whole text" {
  found = words_of(lines_of("é\n C|D\u{a0}E")[1], ["|"])
  expect found.map(word => "{word.text}@{word.start}") == ["C@4", "|@5", "D@6", "E@9"]
}
