// Turns a song into bars of written notes, ready to be laid out.
import ./limits { max_bars, max_characters }
import ./music/accidentals { Signed }
import ./music/bars { Note, Piece }
import ./music/groups
import ./music/readings { Readings, has_right_signs, pieces_in }
import ./music/repeats { Step }
import ./reading/tune { Tune, read_tune, read_tune_within_limit }
import ./song { Song }

pub data TooLong {}

// The page, its printout and its picture are all drawn from a Score, so the rules are stated here.
// No other file can make one or change one.
pub type Score {
  pub readonly song: Song,
  pub readonly tune: Tune,
  pub readonly bars: List<List<Signed>>,
  pub readonly played: List<Step>,
  pub readonly readings: Readings,
}
  // Nothing larger than this is ever laid out, drawn or played.
  claim @bars.size <= max_bars and @song.text.char_count() <= max_characters
  // A note's pieces add up to exactly its typed length, and each of them has its pitch.
  claim every i, note in @notes() { bars.ticks_of(@pieces(), i) == note.ticks }
  claim bars.has_pitches_of(@pieces(), @notes())
  claim bars.is_in_typed_order(@pieces()) and bars.has_right_elapsed(@pieces())
  // Every bar but the last is exactly full, and that one is neither empty nor too full.
  claim every i in 0..@bars.size - 1 { length_of(@bars[i]) == room_in(@song, i) }
  claim every i, bar in @bars { 0 < length_of(bar) <= room_in(@song, i) }
  // A pickup is the end of a bar.
  claim every i, bar in @bars {
    bars.runs_from(@song.meter.bar_ticks() - room_in(@song, i), pieces_in(bar))
  }
  // No plain value interrupts a triplet, which is what `groups.triplets` relies on.
  claim every bar in @bars { groups.is_like_a_bar(pieces_in(bar)) }
  // Repeats don't overlap, and they and their first endings last whole bars.
  claim @tune.has_valid_repeats(@song.meter)
  claim repeats.is_playing_order(@tune.repeats, @tune.notes.size, @played)
  // No jump gains or loses any part of a bar.
  claim every i in 1..@played.size {
    (from, to) = (@played[i - 1].note + 1, @played[i].note)
    repeats.is_whole_bars(@notes(), @song.meter, min(from, to), max(from, to))
  }
  // A sign is printed just when one of the three readings calls for it, in the song's own key,
  // and with or without courtesy signs as the song has it.
  claim @readings.follow(@pieces(), @tune.repeats, @played)
  claim every reading in @readings.all() {
    has_right_signs(@song.key, @song.has_courtesy_signs, reading)
  }
  claim @bars == @readings.as_written.map(bar => @readings.printed(bar))

// However the page is read, its signs give every note its typed pitch.
pub proof fn Score.is_never_misread(self) {
  claim every reading in @readings.all() {
    every at, bar in reading {
      accidentals.reads_as_typed(@song.key, @readings.printed(bar))
    }
  } by {
    @readings.agree_on(@song.key, @song.has_courtesy_signs, reading, at)
  }
}

spec fn length_of(bar: [Signed]) -> Int { pieces_in(bar).sum(piece => piece.value.ticks) }

spec fn room_in(song: Song, bar: Int) -> Int {
  if bar == 0 { song.first_bar() } else { song.meter.bar_ticks() }
}

spec fn Score.notes(self) -> [Note] { @tune.notes.map(typed => typed.note) }

pub spec fn Score.pieces(self) -> [Piece] { @bars.flat_map(bar => pieces_in(bar)) }

// Whether there are pieces at both of these indexes, and they belong to the same note.
pub spec fn Score.is_one_note(self, first: Int, second: Int) -> Bool {
  0 <= first < second < @pieces().size and @pieces()[first].note == @pieces()[second].note
}

// So a piece's ties can be drawn without looking at its neighbors.
pub proof fn Score.elapsed_shows_ties(self, i: Int) {
  require 0 <= i < @pieces().size

  spec piece = @pieces()[i]
  claim (piece.elapsed > 0) == @is_one_note(i - 1, i)
  claim (piece.elapsed + piece.value.ticks < @tune.notes[piece.note].note.ticks)
    == @is_one_note(i, i + 1)
}

pub fn Score.new(song: Song) -> Score {
  spec typed_notes = read_tune(song).notes
  spec room = room_in(song, 0) + (max_bars - 1) * room_in(song, 1)
  claim succeeds
    == (song.text.char_count() <= max_characters
      and typed_notes.sum(typed => typed.note.ticks) <= room)
  claim if succeeds { result.song == song and result.tune.notes == typed_notes }

  tune = read_tune_within_limit(song) else fail TooLong {}
  notes = tune.notes.map(typed => typed.note)
  prove notes.sum(note => note.ticks) == typed_notes.sum(typed => typed.note.ticks)

  // A short text can have very many bars, so they're counted before they're made.
  if bars.count(notes, song.meter, song.first_bar()) > max_bars { fail TooLong {} }
  divided = bars.divide(notes, song.meter, song.first_bar())
  played = repeats.playing_order(tune.repeats, notes.size)
  readings = Readings(song.key, song.has_courtesy_signs, divided, tune.repeats, played)
  signed = readings.merged()

  prove every i, bar in signed { pieces_in(bar) == divided[i].pieces }
  proof flat_map_same(signed, bar => pieces_in(bar), divided, bar => bar.pieces)
  Score { song, tune, bars: signed, played, readings }
}

// Where in `played` this note first comes.
pub fn Score.first_step_at(self, note: Int) -> Int? {
  @played.find_where(step => step.note == note)
}

// Whether this note is printed with a sharp, a flat or a natural.
pub fn Score.has_sign_on(self, note: Int) -> Bool {
  first_bar = @bars.partition_point(bar => bar[bar.size - 1].piece.note < note)
  @bars[first_bar].any(signed => signed.piece.note == note and signed.sign is not none)
}
