// Decides which notes of a bar get a sharp, a flat or a natural.
import ./bars { Piece }
import ./key { Key }
import ./pitch { Accidental, Pitch }

// A piece, and the sign that's printed before it.
pub data Signed { piece: Piece, sign: Accidental? }

spec fn is_level_with(piece: Piece, pitch: Pitch) -> Bool {
  piece.pitch is some(other) and other.letter == pitch.letter and other.octave == pitch.octave
}

// How a musician reads a note that has no sign of its own: by the bar's latest sign on that line or
// space, or else by the printed key signature.
spec fn as_read(key: Key, earlier: [Signed], pitch: Pitch) -> Accidental {
  last = earlier.last()
    else return if key.signature().has(pitch.letter) { key.sign() } else { :natural }
  if last.sign is some(sign) and is_level_with(last.piece, pitch) { return sign }
  as_read(key, earlier[..earlier.size - 1], pitch)
}

// How a pupil may read it instead: as the bar's latest note on that line or space, even one that
// was tied into the bar, or else by the key signature.
spec fn as_implied(key: Key, earlier: [Signed], pitch: Pitch) -> Accidental {
  claim if not follows_other_pitch(earlier, pitch) {
    result == pitch.accidental or result == as_read(key, earlier, pitch)
  }

  last = earlier.last() else return as_read(key, [], pitch)
  if last.piece.pitch is some(other) and is_level_with(last.piece, pitch) {
    return other.accidental
  }

  as_implied(key, earlier[..earlier.size - 1], pitch)
}

// Whether the bar's latest note on this pitch's line or space is another pitch.
spec fn follows_other_pitch(earlier: [Signed], pitch: Pitch) -> Bool {
  last = earlier.last() else return false
  if is_level_with(last.piece, pitch) { return last.piece.pitch != pitch }
  follows_other_pitch(earlier[..earlier.size - 1], pitch)
}

// Whether the latest of these pieces that has this pitch's letter, in any octave, has another
// sharp, flat or natural.
spec fn follows_other_accidental(recent: [Piece], pitch: Pitch) -> Bool {
  last = recent.last() else return false
  if last.pitch is some(other) and other.letter == pitch.letter {
    return other.accidental != pitch.accidental
  }

  follows_other_accidental(recent[..recent.size - 1], pitch)
}

// A note is read at the pitch that was typed. It has a sign just when it would be misread without
// one, or to tell it from the bar's last note on its line or space or, with courtesy signs, from
// the last of its letter in this bar or the one before. A rest has no sign, and nor has a
// continuation, which gets its pitch through its tie.
pub spec fn is_right(
  key: Key,
  has_courtesy_signs: Bool,
  bar_before: [Piece],
  earlier: [Signed],
  signed: Signed,
) -> Bool {
  pitch = signed.piece.pitch else return signed.sign is none
  if signed.piece.elapsed > 0 { return signed.sign is none }
  implied = as_read(key, earlier, pitch)
  is_needed = implied != pitch.accidental or follows_other_pitch(earlier, pitch)
  is_reminder = follows_other_accidental(bar_before + earlier.map(other => other.piece), pitch)
  is_called_for = is_needed or (has_courtesy_signs and is_reminder)
  (signed.sign else implied) == pitch.accidental and (signed.sign is not none) == is_called_for
}

// Each note is read at its typed pitch, whether one goes by the earlier signs or the earlier notes.
pub spec fn reads_as_typed(key: Key, bar: [Signed]) -> Bool {
  every i, signed in bar {
    if signed.piece.pitch is some(pitch) and signed.piece.elapsed <= 0 {
      (signed.sign else as_read(key, bar[..i], pitch)) == pitch.accidental
        and (signed.sign else as_implied(key, bar[..i], pitch)) == pitch.accidental
    }
  }
}

// A note may be given its own sign where it needs none, and no note is read any differently.
pub proof fn more_signs_do_no_harm(
  key: Key,
  has_courtesy_signs: Bool,
  bar_before: [Piece],
  bar: [Signed],
  more: [Signed],
) {
  require more.size == bar.size
  require every i, signed in bar {
    is_right(key, has_courtesy_signs, bar_before, bar[..i], signed)
  }

  require every i, signed in more {
    signed.piece == bar[i].piece
      and (signed.sign == bar[i].sign
        or (signed.piece.elapsed <= 0 and signed.sign == signed.piece.pitch?.accidental))
  }

  claim every pitch: Pitch { as_read(key, more, pitch) == as_read(key, bar, pitch) }
  claim every pitch: Pitch { as_implied(key, more, pitch) == as_implied(key, bar, pitch) }
  claim reads_as_typed(key, more)

  if bar.size > 0 {
    spec last = bar.size - 1
    more_signs_do_no_harm(key, has_courtesy_signs, bar_before, bar[..last], more[..last])
  }
}

// Gives the pieces of one bar their signs.
pub fn add_signs(
  key: Key,
  has_courtesy_signs: Bool,
  bar_before: [Piece],
  pieces: [Piece],
) -> List<Signed> {
  claim result.map(signed => signed.piece) == pieces
  claim every i, signed in result {
    is_right(key, has_courtesy_signs, bar_before, result[..i], signed)
  }

  var done = List<Signed>(), recent: List<Piece> = bar_before
  for piece in pieces {
    done.push(Signed { piece, sign: sign_for(key, has_courtesy_signs, recent, done, piece) })
    recent.push(piece)
  }

  done
}

fn sign_for(
  key: Key,
  has_courtesy_signs: Bool,
  recent: [Piece],
  earlier: [Signed],
  piece: Piece,
) -> Accidental? {
  pitch = try piece.pitch
  if piece.is_continuation() { return none }
  has_sign =
    needs_sign(key, earlier, pitch) or (has_courtesy_signs and gets_courtesy_sign(recent, pitch))
  if has_sign { pitch.accidental } else { none }
}

// Whether the note's own bar accounts for its sign, by its signs or by a note that's tied into it.
pub fn needs_sign(key: Key, earlier: [Signed], pitch: Pitch) -> Bool {
  in_force(key, earlier, pitch) != pitch.accidental or differs_from_last(earlier, pitch)
}

fn gets_courtesy_sign(recent: [Piece], pitch: Pitch) -> Bool {
  claim result == follows_other_accidental(recent, pitch)

  last = recent.last_where(piece => piece.pitch?.letter == pitch.letter) else return false
  last.pitch?.accidental != pitch.accidental
}

fn in_force(key: Key, earlier: [Signed], pitch: Pitch) -> Accidental {
  claim result == as_read(key, earlier, pitch)

  var accidental = key.accidental_of(pitch.letter)
  for signed in earlier {
    if signed.sign is some(sign) and signed.piece.pitch?.step() == pitch.step() {
      accidental = sign
    }
  }

  accidental
}

// A sharp that's tied over a bar line isn't in force in the new bar, but the reader still has it in
// mind. So the next note on that line or space gets a sign if it differs.
fn differs_from_last(earlier: [Signed], pitch: Pitch) -> Bool {
  claim result == follows_other_pitch(earlier, pitch)

  last = earlier.last_where(signed => signed.piece.pitch?.step() == pitch.step()) else return false
  last.piece.pitch != pitch
}
