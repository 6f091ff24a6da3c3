// Sets the lyrics under a line of music, with their hyphens and extension lines.
import ./ink { Ink, Label, Lettering, Mark }
import ./columns { Column, Syllable }

const verse_spacing = Lettering.lyric.size * 5 / 4
const hyphen_width = 56
const hyphen_height = 42
const extender_gap = 20
const shortest_extender = 70
const extender_margin = 60

// A syllable that's held onto a line is taken up again this far before its first note.
const lead_in = 70

// `held_over` has the syllables that are held onto this line from an earlier one, and `following`
// is the first column of the next.
pub data SungLine { columns: [Column], end: Int, held_over: [Syllable], following: Column? }

// The syllables that are held from this line onto the next.
pub fn SungLine.held_on(self) -> List<Syllable> {
  var sung: List<Syllable> = @held_over
  for column in @columns {
    sung.retain(syllable => column.holds_syllable(syllable.verse))
    sung.extend(column.syllables)
  }

  sung.filter(syllable => @is_held_after(syllable.verse))
}

fn SungLine.is_held_after(self, verse: Int) -> Bool { @following?.holds_syllable(verse) else false }

// The syllables of one column, with the first verse on `baseline`.
pub fn draw(line: SungLine, index: Int, baseline: Int) -> Ink {
  column = line.columns[index]
  later = line.columns[index + 1..]
  var drawn = Ink { marks: if index == 0 { take_up_held(line, baseline) } else { [] } }
  for syllable in column.syllables {
    verse = syllable.verse
    y = baseline + verse * verse_spacing
    end = column.x + syllable.width / 2
    drawn.labels.push(Label { lettering: :lyric, text: syllable.text, x: column.x, y, verse })
    dash = if syllable.is_hyphenated {
      hyphen(end, next_syllable_start(later, verse) else line.end, y)
    } else {
      first_extender(line, index, verse, end + extender_gap, y) else continue
    }

    drawn.marks.push(Mark { ..dash, verse })
  }

  drawn
}

fn take_up_held(line: SungLine, baseline: Int) -> List<Mark> {
  left = line.columns[0].left() - lead_in
  line.held_over.map(syllable => {
    verse = syllable.verse
    y = baseline + verse * verse_spacing
    dash = if syllable.is_hyphenated {
      hyphen(left, next_syllable_start(line.columns, verse) else line.end, y)
    } else {
      extender(left, end_of_hold(line.columns, verse) else panic("the first column holds it"), y)
    }

    Mark { ..dash, verse }
  })
}

// A verse that has no syllable just after a ":|" stops at that sign.
fn next_syllable_start(later: [Column], verse: Int) -> Int? {
  for column in later {
    if column.syllable(verse) is some(syllable) { return column.x - syllable.width / 2 }
    if column.post.closes { return column.post_x }
  }

  none
}

fn hyphen(left: Int, right: Int, baseline: Int) -> Mark {
  start = (left + right - hyphen_width) / 2
  ink.horizontal("hyphen", start, start + hyphen_width, baseline - hyphen_height, 12)
}

// A word's last syllable is followed by a line for as long as it's held.
fn extender(left: Int, right: Int, baseline: Int) -> Mark {
  ink.horizontal("extender", left, right, baseline, 9)
}

// The part that follows the syllable itself. It may be left out only if no other part comes after.
fn first_extender(line: SungLine, index: Int, verse: Int, left: Int, baseline: Int) -> Mark? {
  later = line.columns[index + 1..]
  if line.is_held_after(verse) and later.all(column => column.holds_syllable(verse)) {
    return extender(left, line.end, baseline)
  }

  right = try end_of_hold(later, verse)
  if right - left < shortest_extender { return none }
  extender(left, right, baseline)
}

// A hold ends with its last note, or else short of the next syllable. This is none if the first of
// these columns doesn't hold one.
fn end_of_hold(later: [Column], verse: Int) -> Int? {
  count = later.find_where(column => not column.holds_syllable(verse)) else later.size
  end = (try later[..count].last()).right()
  next = next_syllable_start(later, verse) else return end
  min(end, next - extender_margin)
}
