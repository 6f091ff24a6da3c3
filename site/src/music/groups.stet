// Finds the pieces of a bar that share a beam or a triplet's bracket.
import ./bars { Piece }
import ./meter { Meter }
import ./rhythm

// A run of pieces, by their indexes in the bar. It includes both ends.
pub data Group { first: Int, last: Int }

// Short notes that follow each other within a beat share a beam.
pub fn beams(meter: Meter, pieces: [Piece]) -> List<Group> {
  var groups = List<Group>(), first = 0
  for i, piece in pieces {
    if pieces.get(i + 1) is some(next) and share_beam(meter, piece, next) { continue }
    if first < i { groups.push(Group { first, last: i }) }
    first = i + 1
  }

  groups
}

fn share_beam(meter: Meter, piece: Piece, next: Piece) -> Bool {
  is_short_note(piece) and is_short_note(next) and next.start < meter.beat_at(piece.start).end
}

fn is_short_note(piece: Piece) -> Bool { piece.pitch is not none and piece.value.shape.flags > 0 }

// A triplet ends as soon as plain values can take over again.
pub fn triplets(pieces: [Piece]) -> List<Group> {
  var groups = List<Group>(), first = 0
  for i, piece in pieces {
    if rhythm.needs_triplets(piece.end()) and i + 1 < pieces.size { continue }
    if piece.value.form is :triplet { groups.push(Group { first, last: i }) }
    first = i + 1
  }

  groups
}
