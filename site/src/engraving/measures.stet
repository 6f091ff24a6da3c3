// Decides what stands in each bar, and how much room it needs.
import ../music/accidentals { Signed }
import ../music/bars { Piece }
import ../music/repeats
import ../score { Score }
import ./columns { Column, Syllable, beams_of }
import ./justify { Gap }
import ./staff { repeat_sign_width }

pub const sign_margin = 36
pub const flag_room = 90
pub const first_ledger = 6
pub const ledger_overhang = 28
const dot_room = 80
const note_margin = 50
const ledger_margin = 24
const bar_margin = 140
const word_margin = 70
const hyphen_margin = 120

// There's a gap before each column, one before each repeat sign inside the bar, and one more before
// the bar line.
pub data Measure { columns: List<Column>, gaps: List<Gap>, closes_repeat: Bool }

pub fn Measure.new(score: Score, index: Int) -> Measure {
  columns = score.bars[index].map(signed => Column(score, signed))
  closes_repeat = ends_with_closing_repeat_sign(score, index)
  if is_one_rest(columns, score.song.meter.bar_ticks()) {
    return silent_measure(columns[0], closes_repeat)
  }

  beams = beams_of(columns, score.song.meter)
  var gaps = List<Gap>()
  for i, column in columns {
    if i == 0 or column.post.has_repeat_sign() {
      gaps.push(Gap { ideal: 0, least: room_before(column) })
    }

    // A repeat sign keeps its neighbors apart as a bar line does.
    next = if columns.get(i + 1) is some(other) and not other.post.has_repeat_sign() {
      some(other)
    } else {
      none
    }

    is_beamed = beams.any(group => group.first <= i <= group.last)
    for_repeat_sign = room_for_repeat_sign(columns.get(i + 1)?.post.closes else closes_repeat)
    least =
      max(room_for_symbols(column, next, is_beamed) + for_repeat_sign, room_for_words(column, next))
    gaps.push(Gap { ideal: ideal_room(column.piece.value.ticks), least })
  }

  Measure { columns, gaps, closes_repeat }
}

fn ends_with_closing_repeat_sign(score: Score, index: Int) -> Bool {
  next_bar = score.bars.get(index + 1)
    else return repeats.signpost_at(score.tune.repeats, score.tune.notes.size).closes
  repeats.signpost_before(score.tune.repeats, next_bar[0].piece).closes
}

fn room_for_repeat_sign(has_repeat_sign: Bool) -> Int {
  if has_repeat_sign { repeat_sign_width } else { 0 }
}

fn is_one_rest(columns: [Column], bar_ticks: Int) -> Bool {
  columns.all(column => column.is_rest() and column.piece.note == columns[0].piece.note)
    and columns.sum(column => column.piece.value.ticks) == bar_ticks
}

// In any meter, a bar of silence is shown by a whole rest in its middle.
fn silent_measure(first: Column, closes_repeat: Bool) -> Measure {
  gaps = [first.post.opens, closes_repeat].map(has_repeat_sign => Gap {
    ideal: 450,
    least: 300 + room_for_repeat_sign(has_repeat_sign),
  })

  rest = Column { ..first, symbol: :whole_rest, piece: Piece { ..first.piece, value: :whole } }
  Measure { columns: [rest], gaps, closes_repeat }
}

// As in engraved music, a note that's four times as long gets twice the room.
fn ideal_room(ticks: Int) -> Int {
  (68.0 * F64(ticks).sqrt()).to_int() else panic("a length is finite")
}

fn room_before(first: Column) -> Int {
  max(
    room_for_repeat_sign(first.post.opens) + bar_margin + reach_left(first),
    reach_of_words(first),
  )
}

// With no next column, these two give the room up to the bar line.
fn room_for_symbols(column: Column, next: Column?, is_beamed: Bool) -> Int {
  reach_right(column, is_beamed)
    + (next.map(other => margin_between(column, other) + reach_left(other)) else bar_margin)
}

fn margin_between(column: Column, next: Column) -> Int {
  have_ledger_lines = min(column.place.abs(), next.place.abs()) >= first_ledger
  if have_ledger_lines { 2 * ledger_overhang + ledger_margin } else { note_margin }
}

fn room_for_words(column: Column, next: Column?) -> Int {
  needs = column.syllables.map(syllable => {
    next_width = next?.syllable(syllable.verse)?.width else 0
    (syllable.width + next_width) / 2 + margin_after(syllable)
  })

  // A syllable stops short of the note before it even if that has none, since an earlier one may
  // reach that far from the other side.
  max(needs.max() else 0, next.map(reach_of_words) else 0)
}

fn reach_of_words(column: Column) -> Int {
  column.syllables.map(syllable => syllable.width / 2).max() else 0
}

fn margin_after(syllable: Syllable) -> Int {
  if syllable.is_hyphenated { hyphen_margin } else { word_margin }
}

pub fn reach_left(column: Column) -> Int {
  column.symbol.width / 2 + (column.sign.map(sign => sign.width + sign_margin) else 0)
}

fn reach_right(column: Column, is_beamed: Bool) -> Int {
  value = column.piece.value
  flag_sticks_out = value.shape.flags > 0 and not is_beamed and column.is_stem_up()
  column.symbol.width / 2
    + (if value.form is :dotted { dot_room } else { 0 })
    + (if flag_sticks_out { flag_room } else { 0 })
}
