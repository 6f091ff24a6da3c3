// Divides notes into bars, and into tied pieces where one symbol won't do.
import ./meter { Meter }
import ./pitch { Pitch }
import ./rhythm { Stretch }
import ./value { Ticks, Value }

// A note as it was typed. One that has no pitch is a rest.
pub data Note { pitch: Pitch?, ticks: Ticks }

// One symbol on the staff. `note` is the index of the note that it's a part of, and `elapsed` is
// how much of that note has gone before it. `start` counts ticks from the downbeat.
pub data Piece { note: Int, pitch: Pitch?, value: Value, elapsed: Int, start: Int }

pub fn Piece.end(self) -> Int { @start + @value.ticks }

// Whether this carries on a note that an earlier piece began.
pub fn Piece.is_continuation(self) -> Bool { @elapsed > 0 }

pub data Bar { pieces: List<Piece> = [] }

pub fn Bar.ticks(self) -> Int { @pieces.sum(piece => piece.value.ticks) }

pub spec fn ticks_of(pieces: [Piece], note: Int) -> Int {
  pieces.sum(piece => if piece.note == note { piece.value.ticks } else { 0 })
}

pub spec fn has_pitches_of(pieces: [Piece], notes: [Note]) -> Bool {
  every piece in pieces {
    0 <= piece.note < notes.size and piece.pitch == notes[piece.note].pitch
  }
}

// No piece of a note comes after a piece of a later one.
pub spec fn is_in_typed_order(pieces: [Piece]) -> Bool {
  every later in 0..pieces.size {
    every earlier in 0..later { pieces[earlier].note <= pieces[later].note }
  }
}

// Each piece's `elapsed` is the length of its note's earlier pieces.
pub spec fn has_right_elapsed(pieces: [Piece]) -> Bool {
  every i, piece in pieces { piece.elapsed == ticks_of(pieces[..i], piece.note) }
}

// The first piece starts at `start`, and each of the others where the one before it ends.
pub spec fn runs_from(start: Int, pieces: [Piece]) -> Bool {
  every i, piece in pieces {
    piece.start == start + pieces[..i].sum(other => other.value.ticks)
  }
}

// Plain and dotted values last a multiple of three ticks, so any other start is inside a triplet.
pub spec fn keeps_triplets_whole(pieces: [Piece]) -> Bool {
  every piece in pieces { piece.value.form is :triplet or piece.start % 3 == 0 }
}

spec fn pieces_of(bars: [Bar]) -> [Piece] { bars.flat_map(bar => bar.pieces) }

// How many bars these notes take, counting a pickup.
pub fn count(notes: [Note], meter: Meter, first_bar: Ticks) -> Int {
  if notes.is_empty() { return 0 }
  1 + (notes.sum(note => note.ticks) - first_bar).ceil_div(meter.bar_ticks())
}

// `first_bar` is the length of the pickup, or of a full bar if there's none.
pub fn divide(notes: [Note], meter: Meter, first_bar: Ticks) -> List<Bar> {
  require first_bar <= meter.bar_ticks()
  claim result.size == count(notes, meter, first_bar)

  // A note's pieces add up to exactly its typed length, and each of them has its pitch.
  claim every i, note in notes { ticks_of(pieces_of(result), i) == note.ticks }
  claim has_pitches_of(pieces_of(result), notes)

  // Every inner bar holds exactly its meter, and the first one holds exactly the pickup.
  claim every i in 1..result.size - 1 { result[i].ticks() == meter.bar_ticks() }
  claim if result.size > 1 { result[0].ticks() == first_bar }

  // Even the last bar is never empty or too full.
  claim every bar in result { 0 < bar.ticks() <= meter.bar_ticks() }
  claim if result.size == 1 { result[0].ticks() <= first_bar }

  // Ties and signs go by the pieces' order and `elapsed`, and beams go by `start`.
  claim is_in_typed_order(pieces_of(result))
  claim has_right_elapsed(pieces_of(result))
  claim every i, bar in result {
    runs_from(if i == 0 { meter.bar_ticks() - first_bar } else { 0 }, bar.pieces)
  }

  claim every bar in result { keeps_triplets_whole(bar.pieces) }

  var writer = Writer { meter, first_bar, position: meter.bar_ticks() - first_bar }
  for index in 0..notes.size {
    invariant writer.time() == notes[..index].sum(note => note.ticks)
    invariant every i, other in notes {
      writer.written(i) == if i < index { other.ticks } else { 0 }
    }

    writer.add_note(notes, index)
  }

  if writer.open.pieces.is_empty() { writer.full } else { writer.full + [writer.open] }
}

// The bars that are full, and the open one, in which `position` ticks have gone by.
type Writer {
  meter: Meter,
  first_bar: Ticks,
  position: Int,
  full: List<Bar> = [],
  open: Bar = Bar {},
}
  claim 0 <= @position < @meter.bar_ticks() and @first_bar <= @meter.bar_ticks()
  claim every i, bar in @full {
    bar.ticks() == if i == 0 { @first_bar } else { @meter.bar_ticks() }
  }
  claim @position
    == @open.ticks() + if @full.is_empty() { @meter.bar_ticks() - @first_bar } else { 0 }
  claim every i, bar in @full {
    runs_from(if i == 0 { @meter.bar_ticks() - @first_bar } else { 0 }, bar.pieces)
  }
  claim runs_from(if @full.is_empty() { @meter.bar_ticks() - @first_bar } else { 0 }, @open.pieces)
  claim keeps_triplets_whole(@open.pieces)
    and every bar in @full { keeps_triplets_whole(bar.pieces) }

spec fn Writer.pieces(self) -> [Piece] { pieces_of(@full) + @open.pieces }

// The ticks since the tune began.
spec fn Writer.time(self) -> Int {
  @first_bar + (@full.size - 1) * @meter.bar_ticks() + @position
}

spec fn Writer.is_in_order_up_to(self, note: Int) -> Bool {
  is_in_typed_order(@pieces())
    and has_right_elapsed(@pieces())
    and every piece in @pieces() { piece.note <= note }
}

spec fn Writer.written(self, note: Int) -> Int { ticks_of(@pieces(), note) }

spec fn Writer.follows(self, notes: [Note]) -> Bool { has_pitches_of(@pieces(), notes) }

fn Writer.add_note(edit self, notes: [Note], index: Int) {
  proved require 0 <= index < notes.size and @follows(notes)
  proved require @is_in_order_up_to(index) and @written(index) == 0
  claim @is_in_order_up_to(index) and @time() == (old self).time() + notes[index].ticks
  claim @meter == old @meter and @first_bar == old @first_bar and @follows(notes)
  claim every i: Int {
    @written(i) == (old self).written(i) + if i == index { notes[index].ticks } else { 0 }
  }

  note = notes[index]
  var elapsed = 0
  while elapsed < note.ticks {
    invariant @meter == old @meter and @first_bar == old @first_bar and @follows(notes)
    invariant @is_in_order_up_to(index) and @time() == (old self).time() + elapsed
    invariant every i: Int {
      @written(i) == (old self).written(i) + if i == index { elapsed } else { 0 }
    }

    ticks = min(note.ticks - elapsed, @meter.bar_ticks() - @position)
    value = rhythm.first_value(@meter, Stretch { start: @position, ticks }, note.pitch is none)
    @add_piece(Piece { note: index, pitch: note.pitch, value, elapsed, start: @position })
    elapsed += value.ticks
  }
}

fn Writer.add_piece(edit self, piece: Piece) {
  proved require @position + piece.value.ticks <= @meter.bar_ticks()
  proved require piece.start == @position and keeps_triplets_whole([piece])
  claim @pieces() == (old self).pieces() + [piece]
  claim @time() == (old self).time() + piece.value.ticks

  @open.pieces.push(piece)
  @position += piece.value.ticks
  if @position == @meter.bar_ticks() {
    @full.push(replace(edit @open, Bar {}))
    @position = 0
  }
}
