// Writes notes of these lengths, with a rest for a negative one, and names the values. A tie is
// shown as "~", and a bar line as "|".
fn written(meter: Meter, lengths: [Int], pickup: Int? = none) -> Text {
  notes = lengths.map(ticks => Note {
    pitch: if ticks > 0 { Pitch { letter: :c } } else { none },
    ticks: ticks.abs(),
  })

  bars = divide(notes, meter, pickup else meter.bar_ticks())
  bars.map(bar => bar.pieces.map(describe).join(" ")).join(" | ")
}

fn describe(piece: Piece) -> Text {
  if piece.pitch is none { return "({piece.value.name})" }
  if piece.is_continuation() { "~{piece.value.name}" } else { piece.value.name }
}

expect written(:four_four, []) == ""

test "a long note is tied across bar lines" {
  expect written(:four_four, [72, 48]) == "dotted_half quarter | ~quarter"
  expect written(:three_four, [168]) == "dotted_half | ~dotted_half | ~quarter"
}

test "a pickup is the end of a bar" {
  expect written(:three_four, [48, 48], pickup: 24) == "quarter | ~quarter half"
  expect written(:three_four, [36, 72], pickup: 36) == "eighth ~quarter | dotted_half"
}

test "a length that has no symbol is tied inside its bar" {
  expect written(:four_four, [60]) == "half ~eighth"
  expect written(:five_four, [120]) == "whole ~quarter"
  expect written(:nine_eight, [108]) == "dotted_half ~dotted_quarter"
}

test "common rhythms need no ties" {
  expect written(:four_four, [24, 48, 24]) == "quarter half quarter"
  expect written(:four_four, [12, 24, 12, 36, 12]) == "eighth quarter eighth dotted_quarter eighth"
  expect written(:three_four, [24, 36, 12]) == "quarter dotted_quarter eighth"
  expect written(:two_two, [24, 48, 24]) == "quarter half quarter"
  expect written(:twelve_eight, [144]) == "dotted_whole"
}

test "a note is split where it would hide a beat" {
  expect written(:four_four, [36, 24]) == "dotted_quarter eighth ~eighth"
  expect written(:four_four, [24, 36]) == "quarter quarter ~eighth"
  expect written(:three_four, [36, 36]) == "dotted_quarter eighth ~quarter"
  expect written(:six_eight, [24, 24, 24]) == "quarter eighth ~eighth quarter"
  expect written(:six_eight, [48]) == "dotted_quarter ~eighth"
}

test "rests are never syncopated" {
  expect written(:four_four, [24, -48]) == "quarter (quarter) (quarter)"
  expect written(:four_four, [12, -84]) == "eighth (eighth) (quarter) (half)"
  expect written(:four_four, [-72]) == "(half) (quarter)"
}

test "thirds of a beat are triplets, and plain values resume on the beat" {
  expect written(:two_four, [16, 8, 24]) == "triplet_quarter triplet_eighth quarter"
  expect written(:two_four, [16, 16, 16]) == "triplet_quarter triplet_quarter triplet_quarter"
  expect written(:four_four, [8, 48]) == "triplet_eighth triplet_quarter ~quarter ~triplet_eighth"
}
