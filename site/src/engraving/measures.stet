// Decides what stands in each bar, and how much room it needs.
import ../music/accidentals { Signed }
import ../music/bars { Piece }
import ../music/repeats
import ../score { Score }
import ./columns { Column, Syllable, beams_of }
import ./justify { Gap }
import ./staff { repeat_sign_width }

pub const sign_margin = 36
pub const flag_room = 90
pub const first_ledger = 6
pub const ledger_overhang = 28
const dot_room = 80
const note_margin = 50
const ledger_margin = 24
const bar_margin = 140
const word_margin = 70
const hyphen_margin = 120

// What a bar has along the staff. The repeat signs here are those that stand inside it.
pub type Item = column(Column) | repeat_sign | bar_end

// An item, and the gap before it.
pub data Spaced { gap: Gap, item: Item }

pub data Measure { items: List<Spaced> }

pub fn Measure.new(score: Score, index: Int) -> Measure {
  columns = score.bars[index].map(signed => Column(score, signed))
  closes_repeat = ends_with_closing_repeat_sign(score, index)
  if is_one_rest(columns, score.song.meter.bar_ticks()) {
    return silent_measure(columns[0], closes_repeat)
  }

  beams = beams_of(columns, score.song.meter)
  var items: List<Spaced> = [leading(columns[0])]
  for i, column in columns {
    is_beamed = beams.any(group => group.first <= i <= group.last)
    match columns.get(i + 1) {
      none => items.push(Spaced {
        gap: gap_after(column, is_beamed, none, closes_repeat),
        item: :bar_end,
      })
      // A repeat sign keeps its neighbors apart as a bar line does.
      some(next) if next.post.has_repeat_sign() => {
        gap = gap_after(column, is_beamed, none, next.post.closes)
        items.push(Spaced { gap, item: :repeat_sign })
        items.push(leading(next))
      }
      some(next) =>
        items.push(Spaced { gap: gap_after(column, is_beamed, next, false), item: :column(next) })
    }
  }

  Measure { items }
}

pub fn Measure.gaps(self) -> List<Gap> { @items.map(spaced => spaced.gap) }

// The first column after a bar line or a repeat sign.
fn leading(first: Column) -> Spaced {
  Spaced { gap: Gap { ideal: 0, least: room_before(first) }, item: :column(first) }
}

// With no next column, this runs up to a bar line or a repeat sign.
fn gap_after(column: Column, is_beamed: Bool, next: read Column?, closes_repeat: Bool) -> Gap {
  for_symbols = room_for_symbols(column, next, is_beamed) + room_for_repeat_sign(closes_repeat)
  least = max(for_symbols, room_for_words(column, next))
  Gap { ideal: ideal_room(column.piece.value.ticks), least }
}

pub fn ends_with_closing_repeat_sign(score: Score, index: Int) -> Bool {
  next_bar = score.bars.get(index + 1)
    else return repeats.signpost_at(score.tune.repeats, score.tune.notes.size).closes
  repeats.signpost_before(score.tune.repeats, next_bar[0].piece).closes
}

fn room_for_repeat_sign(has_repeat_sign: Bool) -> Int {
  if has_repeat_sign { repeat_sign_width } else { 0 }
}

fn is_one_rest(columns: [Column], bar_ticks: Int) -> Bool {
  columns.all(column => column.is_rest() and column.piece.note == columns[0].piece.note)
    and columns.sum(column => column.piece.value.ticks) == bar_ticks
}

// In any meter, a bar of silence is shown by a whole rest in its middle.
fn silent_measure(first: Column, closes_repeat: Bool) -> Measure {
  rest = Column { ..first, symbol: :whole_rest, piece: Piece { ..first.piece, value: :whole } }
  Measure {
    items: [
      Spaced { gap: gap_beside_silence(first.post.opens), item: :column(rest) },
      Spaced { gap: gap_beside_silence(closes_repeat), item: :bar_end },
    ],
  }
}

fn gap_beside_silence(has_repeat_sign: Bool) -> Gap {
  Gap { ideal: 450, least: 300 + room_for_repeat_sign(has_repeat_sign) }
}

// As in engraved music, a note that's four times as long gets twice the room.
fn ideal_room(ticks: Int) -> Int {
  (68.0 * F64(ticks).sqrt()).to_int() else panic("a length is finite")
}

fn room_before(first: Column) -> Int {
  max(
    room_for_repeat_sign(first.post.opens) + bar_margin + reach_left(first),
    reach_of_words(first),
  )
}

fn room_for_symbols(column: Column, next: read Column?, is_beamed: Bool) -> Int {
  reach_right(column, is_beamed)
    + (next.map(other => margin_between(column, other) + reach_left(other)) else bar_margin)
}

fn margin_between(column: Column, next: Column) -> Int {
  have_ledger_lines = min(column.place.abs(), next.place.abs()) >= first_ledger
  if have_ledger_lines { 2 * ledger_overhang + ledger_margin } else { note_margin }
}

fn room_for_words(column: Column, next: read Column?) -> Int {
  needs = column.syllables.map(syllable => {
    next_width = next?.syllable(syllable.verse)?.width else 0
    (syllable.width + next_width) / 2 + margin_after(syllable)
  })

  // A syllable stops short of the note before it even if that has none, since an earlier one may
  // reach that far from the other side.
  max(needs.max() else 0, next.map(reach_of_words) else 0)
}

fn reach_of_words(column: Column) -> Int {
  column.syllables.map(syllable => syllable.width / 2).max() else 0
}

fn margin_after(syllable: Syllable) -> Int {
  if syllable.is_hyphenated { hyphen_margin } else { word_margin }
}

pub fn reach_left(column: Column) -> Int {
  column.symbol.width / 2 + (column.sign.map(sign => sign.width + sign_margin) else 0)
}

fn reach_right(column: Column, is_beamed: Bool) -> Int {
  value = column.piece.value
  flag_sticks_out = value.shape.flags > 0 and not is_beamed and column.is_stem_up()
  column.symbol.width / 2
    + (if value.form is :dotted { dot_room } else { 0 })
    + (if flag_sticks_out { flag_room } else { 0 })
}
