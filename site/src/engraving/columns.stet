// A column is what stands at one moment of a bar: a note or a rest, and the syllables under it.
import ../music/accidentals { Signed }
import ../music/bars { Piece }
import ../music/groups { Group }
import ../music/meter { Meter }
import ../music/repeats { Signpost }
import ../reading/lyrics { Lyric }
import ../score { Score }
import ./glyphs { Glyph }
import ./ink { Lettering }
import ./text_width { text_width }

pub data Syllable { verse: Int, text: Text, width: Int, is_hyphenated: Bool }

// `tip` is the y of a stem's far end. One that's beamed has no flags.
pub data Stem { is_up: Bool, x: Int, tip: Int, flags: Int }

// A note's head or a rest, centered on `x`. A rest's place is the middle line. The last three
// fields are filled in once the bar has its place on a line.
pub data Column {
  piece: Piece,
  symbol: Glyph,
  // A sharp, a flat or a natural. A repeat sign is never called just a sign.
  sign: Glyph?,
  place: Int,
  // Whether a tie, and whether a slur, leads on from this to the next column.
  is_tied: Bool,
  is_slurred: Bool,
  // Whether a slur leads here from the column before.
  is_slurred_back: Bool,
  syllables: List<Syllable>,
  held_verses: List<Int>,
  post: Signpost,
  // Where the bar line, repeat sign or ending that's just before this stands, if there is one.
  post_x: Int = 0,
  x: Int = 0,
  stem: Stem? = none,
}

pub fn Column.new(score: Score, signed: Signed) -> Column {
  // A tie leads from each piece of a note to its next, and never to another note or from a rest.
  claim every i, found in score.pieces() {
    if found == signed.piece {
      result.is_tied == (found.pitch is not none and score.is_one_note(i, i + 1))
        and result.piece.is_continuation() == score.is_one_note(i - 1, i)
    }
  } by {
    score.elapsed_shows_ties(i)
  }

  piece = signed.piece
  typed = score.tune.notes[piece.note]
  is_tied = piece.pitch is not none and piece.elapsed + piece.value.ticks < typed.note.ticks
  slur_arrives = is_slurred_to(score, piece.note)
  slur_leaves = is_slurred_to(score, piece.note + 1)
  Column {
    piece,
    symbol: glyphs.of_shape(piece.value.shape, piece.pitch is none),
    sign: signed.sign.map(glyphs.of_sign),
    place: piece.pitch.map(pitch => score.song.clef.place_of(pitch)) else 0,
    is_tied,
    is_slurred: slur_leaves or (is_tied and slur_arrives),
    is_slurred_back: slur_arrives or (piece.is_continuation() and slur_leaves),
    syllables: if piece.is_continuation() { [] } else { typed.lyrics.filter_map(syllable_of) },
    held_verses: typed.lyrics.filter(lyric => lyric.sung is :held).map(lyric => lyric.verse),
    post: repeats.signpost_before(score.tune.repeats, piece),
  }
}

// The beams of one bar. None crosses a repeat sign, or the start of an ending.
pub fn beams_of(bar: [Column], meter: Meter) -> List<Group> {
  breaks = bar.filter(column => column.post != Signpost {}).map(column => column.piece.start)
  groups.beams(meter, breaks, bar.map(column => column.piece))
}

fn is_slurred_to(score: Score, note: Int) -> Bool {
  if not shares_syllable(score, note) { return false }
  is_pair = not shares_syllable(score, note - 1) and not shares_syllable(score, note + 1)
  not (is_pair and would_look_tied(score, note))
}

// A curve between two notes at one height is read as a tie, unless the second has a sign that
// changes its pitch. After a bar line, that may be a courtesy sign that's left out.
fn would_look_tied(score: Score, note: Int) -> Bool {
  (first, second) = (score.tune.notes[note - 1].note.pitch, score.tune.notes[note].note.pitch)
  first == second or (first?.step() == second?.step() and not score.has_sign_on(note))
}

// Whether a note holds a syllable from the note before, with no rest between them.
fn shares_syllable(score: Score, note: Int) -> Bool {
  notes = score.tune.notes
  0 < note < notes.size
    and notes[note - 1].note.pitch is not none
    and score.tune.is_held_for_slur(note)
}

fn syllable_of(lyric: Lyric) -> Syllable? {
  :syllable(text, is_hyphenated) = lyric.sung else return none
  Syllable {
    verse: lyric.verse,
    text,
    width: text_width(text, Lettering.lyric.size),
    is_hyphenated,
  }
}

pub fn Column.is_rest(self) -> Bool { @piece.pitch is none }

pub fn Column.y(self) -> Int { ink.y_of(@place) }

pub fn Column.left(self) -> Int { @x - @symbol.width / 2 }

pub fn Column.right(self) -> Int { @x + @symbol.width / 2 }

// A whole note has no stem, but its ties are drawn as if it had.
pub fn Column.is_stem_up(self) -> Bool { @stem?.is_up else (@place < 0) }

pub fn Column.top(self) -> Int { min(@y() + (@sign else @symbol).top, @stem?.tip else @y()) }

pub fn Column.syllable(self, verse: Int) -> Syllable? {
  @syllables.first_where(syllable => syllable.verse == verse)
}

// Whether the syllable before this column is still being sung.
pub fn Column.holds_syllable(self, verse: Int) -> Bool {
  @piece.is_continuation() or @held_verses.has(verse)
}
