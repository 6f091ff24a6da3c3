// Says in words how a note was written, and why it has its sign.
import ./music/accidentals { Signed }
import ./music/pitch { Pitch }
import ./music/value { in_quarters }
import ./score { Score }

const max_pieces_named = 3

pub data Explanation { name: Text, details: Text }

pub fn explain(score: Score, index: Int) -> Explanation? {
  note = try score.tune.notes.get(index)?.note
  first_bar = try score.bars.find_where(bar => bar.any(signed => signed.piece.note == index))
  place = score.song.bar_number(first_bar).map(number => "Bar {number}") else "Pickup"
  pitch = note.pitch
    else return Explanation { name: "Rest", details: "{place}: {in_quarters(note.ticks)}." }

  pieces = score.bars.flat_map(bar => bar.filter(signed => signed.piece.note == index))
  var details = "{place}: {describe_values(pieces, note.ticks)}."
  if pieces[0].sign is not none {
    details += " {reason_for_sign(score, first_bar, index, pitch)}"
  }

  Explanation { name: pitch.label(), details }
}

fn describe_values(pieces: [Signed], ticks: Int) -> Text {
  if pieces.size > max_pieces_named { return "{in_quarters(ticks)}, as {pieces.size} tied notes" }
  pieces.map(signed => "{signed.piece.value.label()} note").join(" tied to ")
}

fn reason_for_sign(score: Score, bar: Int, index: Int, pitch: Pitch) -> Text {
  (key, sign) = (score.song.key, pitch.accidental.label)
  as_written = score.readings.as_written[bar]
  if as_written.all(signed => signed.piece.note != index or signed.sign is none) {
    return "Its {sign} is there because a repeat could leave it in doubt."
  }

  earlier = as_written.filter(signed => signed.piece.note < index)
  if not accidentals.needs_sign(key, earlier, pitch) {
    return "Its {sign} is a reminder that it differs from the last {pitch.letter.label}."
  }

  in_key = Pitch { ..pitch, accidental: key.accidental_of(pitch.letter) }
  if in_key == pitch {
    return "It needs a {sign} because of an earlier note in the bar."
  }

  "It needs a {sign} because {key.label()} has {in_key.label()}."
}
