// Sets the lyrics under a line of music, with their hyphens and extension lines.
import ./ink { Ink, Label, Lettering, Mark }
import ./columns { Column, Syllable }

const verse_spacing = Lettering.lyric.size * 5 / 4
const hyphen_width = 56
const hyphen_height = 42
const shortest_extender = 70
const extender_margin = 60

// The syllables of one column, with the first verse on `baseline`.
pub fn draw(columns: [Column], index: Int, baseline: Int, line_end: Int) -> Ink {
  column = columns[index]
  later = columns[index + 1..]
  var drawn = Ink {}
  for syllable in column.syllables {
    y = baseline + syllable.verse * verse_spacing
    end = column.x + syllable.width / 2
    drawn.labels.push(Label { lettering: :lyric, text: syllable.text, x: column.x, y })
    if syllable.is_hyphenated {
      drawn.marks.push(hyphen(end, next_syllable_start(later, syllable.verse) else line_end, y))
    } else if extender(later, syllable, end, y) is some(line) {
      drawn.marks.push(line)
    }
  }

  drawn
}

fn next_syllable_start(later: [Column], verse: Int) -> Int? {
  for column in later {
    if column.syllable(verse) is some(syllable) { return column.x - syllable.width / 2 }
  }

  none
}

fn hyphen(left: Int, right: Int, baseline: Int) -> Mark {
  start = (left + right - hyphen_width) / 2
  ink.horizontal("hyphen", start, start + hyphen_width, baseline - hyphen_height, 12)
}

// A word's last syllable is followed by a line for as long as it's held.
fn extender(later: [Column], syllable: Syllable, text_end: Int, baseline: Int) -> Mark? {
  start = text_end + 20
  var end = start
  for column in later {
    if not column.holds_syllable(syllable.verse) { break }
    end = column.right()
  }

  if next_syllable_start(later, syllable.verse) is some(next) {
    end = min(end, next - extender_margin)
  }

  if end - start < shortest_extender { return none }
  ink.horizontal("extender", start, end, baseline, 9)
}
