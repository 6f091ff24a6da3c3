// Finds the pieces of a bar that share a beam or a triplet's bracket.
import ./bars { Piece }
import ./meter { Meter }
import ./rhythm

// A run of pieces, by their indexes in the bar. It includes both ends.
pub data Group { first: Int, last: Int }

spec fn are_together(groups: [Group], first: Int, last: Int) -> Bool {
  any group in groups { group.first <= first and last <= group.last }
}

// No piece is in two groups, and each group has at least `least` of the bar's `count` pieces.
spec fn are_separate(groups: [Group], least: Int, count: Int) -> Bool {
  every i, group in groups {
    0 <= group.first
      and group.first + least - 1 <= group.last < count
      and (i == 0 or groups[i - 1].last < group.first)
  }
}

spec fn can_be_beamed(piece: Piece) -> Bool {
  piece.pitch is not none and piece.value.shape is not (:whole | :half | :quarter)
}

// Short notes that follow each other within a beat share a beam, unless there's a break between
// them.
spec fn belong_together(meter: Meter, breaks: [Int], piece: Piece, next: Piece) -> Bool {
  can_be_beamed(piece)
    and can_be_beamed(next)
    and next.start < meter.beat_at(piece.start).end
    and not breaks.has(next.start)
}

// `breaks` are the ticks of the bar that no beam may cross.
pub fn beams(meter: Meter, breaks: [Int], pieces: [Piece]) -> List<Group> {
  claim are_separate(result, 2, pieces.size)
  claim every i in 1..pieces.size {
    are_together(result, i - 1, i) == belong_together(meter, breaks, pieces[i - 1], pieces[i])
  }

  var groups = List<Group>(), first = 0
  for i, piece in pieces {
    invariant 0 <= first <= i and (first == i or i < pieces.size) and are_separate(groups, 2, first)
    invariant every j in first + 1..=i { belong_together(meter, breaks, pieces[j - 1], pieces[j]) }
    invariant every j in 1..min(first + 1, pieces.size) {
      are_together(groups, j - 1, j) == belong_together(meter, breaks, pieces[j - 1], pieces[j])
    }

    if pieces.get(i + 1) is some(next) and share_beam(meter, breaks, piece, next) { continue }
    if first < i { groups.push(Group { first, last: i }) }
    first = i + 1
  }

  groups
}

fn share_beam(meter: Meter, breaks: [Int], piece: Piece, next: Piece) -> Bool {
  is_short_note(piece)
    and is_short_note(next)
    and next.start < meter.beat_at(piece.start).end
    and not breaks.has(next.start)
}

fn is_short_note(piece: Piece) -> Bool { piece.pitch is not none and piece.value.shape.flags > 0 }

// Score claims this of each of its bars.
pub spec fn is_like_a_bar(pieces: [Piece]) -> Bool {
  pieces.first() is some(first)
    and bars.runs_from(first.start, pieces)
    and bars.keeps_triplets_whole(pieces)
}

spec fn holds_just_triplets(groups: [Group], pieces: [Piece]) -> Bool {
  every i, piece in pieces { are_together(groups, i, i) == (piece.value.form is :triplet) }
}

// A triplet ends as soon as plain values can take over again.
pub fn triplets(pieces: [Piece]) -> List<Group> {
  claim are_separate(result, 1, pieces.size)

  // If a 3 missed a piece, or took in a plain one, the printed bar wouldn't hold its meter.
  claim if is_like_a_bar(pieces) { holds_just_triplets(result, pieces) }

  var groups = List<Group>(), first = 0
  for i, piece in pieces {
    invariant 0 <= first <= i and (first == i or i < pieces.size) and are_separate(groups, 1, first)
    invariant if is_like_a_bar(pieces) { holds_just_triplets(groups, pieces[..first]) }
    invariant every j in first..i { (pieces[j].start + pieces[j].value.ticks) % 3 != 0 }

    if rhythm.needs_triplets(piece.end()) and i + 1 < pieces.size { continue }
    if piece.value.form is :triplet { groups.push(Group { first, last: i }) }
    first = i + 1
  }

  groups
}
