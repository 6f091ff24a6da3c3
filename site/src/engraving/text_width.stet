// Estimates how wide a syllable is, so that laying out needs no browser.

// Times New Roman's widths for the printable ASCII characters, in hundredths of the font's size.
const ascii_widths: List<Int> = [
  25, 33, 41, 50, 50, 83, 78, 18, 33, 33, 50, 56, 25, 33, 25, 28, 50, 50, 50, 50, 50, 50, 50, 50,
  50, 50, 28, 28, 56, 56, 56, 44, 92, 72, 67, 67, 72, 61, 56, 72, 72, 33, 39, 72, 61, 89, 72, 72,
  56, 72, 67, 56, 61, 72, 72, 94, 72, 72, 61, 33, 28, 33, 47, 50, 33, 44, 50, 44, 50, 44, 33, 50,
  50, 28, 28, 50, 28, 78, 50, 50, 50, 50, 33, 39, 28, 50, 50, 72, 50, 50, 44, 48, 20, 48, 54,
]

pub fn text_width(text: Str, font_size: Int) -> Int {
  var hundredths = 0
  for character in text.chars { hundredths += width_of(character) }
  hundredths * font_size / 100
}

// Outside ASCII, these are guesses, and the margin after a syllable covers a small error.
fn width_of(character: Char) -> Int {
  match character {
    ' '..='~' => ascii_widths[Int(character) - 32]
    '‘'..='”' => 44
    'Ш' | 'Щ' | 'Ю' => 103
    'Æ' | 'Œ' | 'Ŵ' | 'Μ' | 'Љ' | 'Њ' | 'Ж' | 'М' | 'Ы' => 94
    'Ф' | 'ш' | 'щ' | 'ю' => 79
    '\u{a0}'..='\u{1fff}' => 70
    '\u{2000}'..='\u{ffff}' => 100
    else => 130
  }
}

expect ascii_widths.size == 95
expect text_width("Wim", 100) == 94 + 28 + 78
expect text_width("さくら", 200) == 600
