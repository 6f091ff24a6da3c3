// A tune with repeats can be read in three ways, and a note gets its sharp, flat or natural if any
// of them calls for one.
import ./accidentals { Signed }
import ./bars { Bar, Piece }
import ./key { Key }
import ./repeats { Repeat, Step, signpost_before }

// The bars as one reader meets them, with the signs that this reader needs.
pub type Reading = List<List<Signed>>

// `in_sections` takes each repeat sign for a bar line. A tune with no repeats has only the first.
pub data Readings { as_written: Reading, as_played: Reading = [], in_sections: Reading = [] }

pub spec fn pieces_in(bar: [Signed]) -> [Piece] { bar.map(signed => signed.piece) }

// Each bar has just the signs that it should, in this key and after the bar before.
pub spec fn has_right_signs(key: Key, has_courtesy_signs: Bool, reading: Reading) -> Bool {
  every at, bar in reading {
    every i, signed in bar {
      accidentals.is_right(
        key,
        has_courtesy_signs,
        if at == 0 { [] } else { pieces_in(reading[at - 1]) },
        bar[..i],
        signed,
      )
    }
  }
}

spec fn has_pieces_of(reading: Reading, divided: [Bar]) -> Bool {
  reading.size == divided.size and every i, bar in reading { pieces_in(bar) == divided[i].pieces }
}

// The reading has just these pieces, and a new bar at each downbeat and each sign of these repeats.
spec fn is_cut_from(reading: Reading, pieces: [Piece], repeats: [Repeat]) -> Bool {
  reading.flat_map(bar => pieces_in(bar)) == pieces
    and every at, bar in reading { is_one_bar(pieces_in(bar), at == 0, repeats) }
}

spec fn is_one_bar(pieces: [Piece], is_first: Bool, repeats: [Repeat]) -> Bool {
  not pieces.is_empty()
    and (is_first or begins_bar(pieces[0], repeats))
    and every i in 1..pieces.size { not begins_bar(pieces[i], repeats) }
}

pub spec fn Readings.follow(self, pieces: [Piece], repeats: [Repeat], played: [Step]) -> Bool {
  if repeats.is_empty() { return @as_played.is_empty() and @in_sections.is_empty() }
  is_cut_from(@as_played, as_heard(pieces, played), [])
    and is_cut_from(@in_sections, pieces, repeats)
}

spec fn as_heard(pieces: [Piece], played: [Step]) -> [Piece] {
  played.flat_map(step => pieces.filter(piece => piece.note == step.note))
}

pub spec fn Readings.all(self) -> [Reading] { [@as_written, @as_played, @in_sections] }

spec fn has_sign_on(bar: [Signed], note: Int) -> Bool {
  any signed in bar { signed.piece.note == note and signed.sign is not none }
}

spec fn calls_for_sign(reading: [List<Signed>], note: Int) -> Bool {
  any bar in reading { has_sign_on(bar, note) }
}

// A note's first piece has the note's own sign if any reading calls for one, and no other piece
// has.
spec fn Readings.with_sign(self, piece: Piece) -> Signed {
  has_sign = piece.elapsed <= 0 and any reading in @all() { calls_for_sign(reading, piece.note) }
  Signed { piece, sign: if has_sign { piece.pitch?.accidental } else { none } }
}

// A bar of any reading, with the signs that are on the page.
pub spec fn Readings.printed(self, bar: [Signed]) -> [Signed] {
  bar.map(signed => @with_sign(signed.piece))
}

// The signs that one reading adds never mislead another.
pub proof fn Readings.agree_on(
  self,
  key: Key,
  has_courtesy_signs: Bool,
  reading: Reading,
  at: Int,
) {
  require @all().has(reading)
    and has_right_signs(key, has_courtesy_signs, reading)
    and 0 <= at < reading.size
  claim accidentals.reads_as_typed(key, @printed(reading[at]))

  spec bar = reading[at]

  accidentals.more_signs_do_no_harm(
    key,
    has_courtesy_signs,
    if at == 0 { [] } else { pieces_in(reading[at - 1]) },
    bar,
    @printed(bar),
  )
}

pub fn Readings.new(
  key: Key,
  has_courtesy_signs: Bool,
  divided: [Bar],
  repeats: [Repeat],
  played: [Step],
) -> Readings {
  claim every reading in result.all() { has_right_signs(key, has_courtesy_signs, reading) }
  claim has_pieces_of(result.as_written, divided)
  claim result.follow(divided.flat_map(bar => bar.pieces), repeats, played)

  as_written = sign_bars(key, has_courtesy_signs, divided)
  if repeats.is_empty() { return Readings { as_written } }
  pieces = divided.flat_map(bar => bar.pieces)
  Readings {
    as_written,
    as_played: cut_and_sign(key, has_courtesy_signs, in_playing_order(pieces, played), []),
    in_sections: cut_and_sign(key, has_courtesy_signs, pieces, repeats),
  }
}

// The written bars, with the signs of all the readings.
pub fn Readings.merged(self) -> Reading {
  claim result == @as_written.map(bar => @printed(bar))

  var notes = Set<Int>()
  add_signed_notes(edit notes, @as_written)
  add_signed_notes(edit notes, @as_played)
  add_signed_notes(edit notes, @in_sections)
  @as_written.map(bar => bar.map(signed => with_sign_if_among(notes, signed.piece)))
}

fn add_signed_notes(edit notes: Set<Int>, reading: Reading) {
  claim every note: Int {
    notes.has(note) == ((old notes).has(note) or calls_for_sign(reading, note))
  }

  for bar in reading {
    spec before = notes
    for i, signed in bar {
      invariant every note: Int {
        notes.has(note) == (before.has(note) or has_sign_on(bar[..i], note))
      }

      if signed.sign is not none { notes.add(signed.piece.note) }
    }
  }
}

fn with_sign_if_among(notes: Set<Int>, piece: Piece) -> Signed {
  has_sign = notes.has(piece.note) and not piece.is_continuation()
  Signed { piece, sign: if has_sign { piece.pitch?.accidental } else { none } }
}

fn sign_bars(key: Key, has_courtesy_signs: Bool, divided: [Bar]) -> Reading {
  claim has_pieces_of(result, divided) and has_right_signs(key, has_courtesy_signs, result)

  List.filled_by(divided.size, i => {
    bar_before: [Piece] = if i == 0 { [] } else { divided[i - 1].pieces }
    accidentals.add_signs(key, has_courtesy_signs, bar_before, divided[i].pieces)
  })
}

fn cut_and_sign(key: Key, has_courtesy_signs: Bool, pieces: [Piece], repeats: [Repeat]) -> Reading {
  claim is_cut_from(result, pieces, repeats) and has_right_signs(key, has_courtesy_signs, result)

  var divided = List<Bar>(), open = Bar {}
  for i, piece in pieces {
    invariant divided.flat_map(bar => bar.pieces) + open.pieces == pieces[..i]
    invariant every at, bar in divided { is_one_bar(bar.pieces, at == 0, repeats) }
    invariant if open.pieces.is_empty() {
      divided.is_empty()
    } else {
      is_one_bar(open.pieces, divided.is_empty(), repeats)
    }

    if begins_bar(piece, repeats) and not open.pieces.is_empty() {
      divided.push(replace(edit open, Bar {}))
    }

    open.pieces.push(piece)
  }

  if not open.pieces.is_empty() { divided.push(open) }
  reading = sign_bars(key, has_courtesy_signs, divided)
  proof flat_map_same(reading, bar => pieces_in(bar), divided, bar => bar.pieces)
  reading
}

// No jump changes the place in the bar, so a downbeat is a downbeat however it's reached.
fn begins_bar(piece: Piece, repeats: [Repeat]) -> Bool {
  spec has_repeat_sign = any repeat in repeats {
    repeat.end == piece.note or (repeat.has_opening_sign and repeat.start == piece.note)
  }

  claim result == (piece.start == 0 or (has_repeat_sign and piece.elapsed <= 0))

  piece.start == 0 or signpost_before(repeats, piece).has_repeat_sign()
}

fn in_playing_order(pieces: [Piece], played: [Step]) -> List<Piece> {
  claim result == as_heard(pieces, played)

  var by_note = Map<Int, List<Piece>>()
  for i, piece in pieces {
    invariant every note: Int {
      (by_note.get(note) else []) == pieces[..i].filter(other => other.note == note)
    }

    by_note.get_or_insert(piece.note, []).push(piece)
  }

  played.flat_map(step => by_note.get(step.note) else panic("every note has a piece"))
}
