// Decides what stands in each bar, and how much room it needs.
import ../music/accidentals { Signed }
import ../music/bars { Piece }
import ../music/groups
import ../score { Score }
import ./glyphs { Glyph }
import ./ink
import ./justify { Gap }

pub const sign_margin = 36
const dot_room = 80
const flag_room = 90
const note_margin = 50
const bar_margin = 140

// `tip` is the y of a stem's far end. One that's beamed has no flags.
pub data Stem { is_up: Bool, x: Int, tip: Int, flags: Int }

// A note's head or a rest, centered on `x`. A rest's place is the middle line. The last two fields
// are filled in once the bar has its place on a line.
pub data Column {
  piece: Piece,
  symbol: Glyph,
  sign: Glyph?,
  place: Int,
  // Whether a tie leads on from this to the next column.
  is_tied: Bool,
  x: Int = 0,
  stem: Stem? = none,
}

pub fn Column.is_rest(self) -> Bool { @piece.pitch is none }

pub fn Column.y(self) -> Int { ink.y_of(@place) }

pub fn Column.left(self) -> Int { @x - @symbol.width / 2 }

pub fn Column.right(self) -> Int { @x + @symbol.width / 2 }

// A whole note has no stem, but its ties are drawn as if it had.
pub fn Column.is_stem_up(self) -> Bool { @stem?.is_up else (@place < 0) }

pub fn Column.top(self) -> Int { min(@y() + (@sign else @symbol).top, @stem?.tip else @y()) }

// There's a gap before each column, and one more before the bar line.
pub data Measure { columns: List<Column>, gaps: List<Gap> }

pub fn Measure.new(score: Score, bar: [Signed]) -> Measure {
  columns = bar.map(signed => column_for(score, signed))
  if is_one_rest(columns, score.song.meter.bar_ticks()) { return silent_measure(columns[0]) }

  beams = groups.beams(score.song.meter, columns.map(column => column.piece))
  var gaps: List<Gap> = [Gap { ideal: 0, least: bar_margin + reach_left(columns[0]) }]
  for i, column in columns {
    is_beamed = beams.any(group => group.first <= i <= group.last)
    next = columns.get(i + 1).map(next => note_margin + reach_left(next)) else bar_margin
    gaps.push(Gap {
      ideal: ideal_room(column.piece.value.ticks),
      least: reach_right(column, is_beamed) + next,
    })
  }

  Measure { columns, gaps }
}

fn column_for(score: Score, signed: Signed) -> Column {
  piece = signed.piece
  typed = score.tune.notes[piece.note]
  Column {
    piece,
    symbol: glyphs.of_shape(piece.value.shape, piece.pitch is none),
    sign: signed.sign.map(glyphs.of_sign),
    place: piece.pitch.map(pitch => score.song.clef.place_of(pitch)) else 0,
    is_tied: piece.pitch is not none and piece.elapsed + piece.value.ticks < typed.note.ticks,
  }
}

fn is_one_rest(columns: [Column], bar_ticks: Int) -> Bool {
  columns.all(column => column.is_rest() and column.piece.note == columns[0].piece.note)
    and columns.sum(column => column.piece.value.ticks) == bar_ticks
}

// In any meter, a bar of silence is shown by a whole rest in its middle.
fn silent_measure(first: Column) -> Measure {
  half = Gap { ideal: 450, least: 300 }
  rest = Column { ..first, symbol: :whole_rest, piece: Piece { ..first.piece, value: :whole } }
  Measure { columns: [rest], gaps: [half, half] }
}

// As in engraved music, a note that's four times as long gets twice the room.
fn ideal_room(ticks: Int) -> Int {
  (68.0 * F64(ticks).sqrt()).to_int() else panic("a length is finite")
}

fn reach_left(column: Column) -> Int {
  column.symbol.width / 2 + (column.sign.map(sign => sign.width + sign_margin) else 0)
}

fn reach_right(column: Column, is_beamed: Bool) -> Int {
  value = column.piece.value
  flag_sticks_out = value.shape.flags > 0 and not is_beamed and column.is_stem_up()
  column.symbol.width / 2
    + (if value.form is :dotted { dot_room } else { 0 })
    + (if flag_sticks_out { flag_room } else { 0 })
}
