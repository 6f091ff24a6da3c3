import ./bars { Note }
import ./pitch { Pitch }

// The first bar of notes with these lengths, where a negative length is a rest.
fn bar_of(meter: Meter, lengths: [Int]) -> List<Piece> {
  notes = lengths.map(ticks => Note {
    pitch: if ticks > 0 { Pitch { letter: :c } } else { none },
    ticks: ticks.abs(),
  })

  bars.divide(notes, meter, meter.bar_ticks())[0].pieces
}

fn beamed(meter: Meter, lengths: [Int]) -> List<(Int, Int)> {
  beams(meter, [], bar_of(meter, lengths)).map(group => (group.first, group.last))
}

fn bracketed(lengths: [Int]) -> List<(Int, Int)> {
  triplets(bar_of(:four_four, lengths)).map(group => (group.first, group.last))
}

test "the same eighths are beamed by each meter's own beats" {
  expect beamed(:three_four, [12; 6]) == [(0, 1), (2, 3), (4, 5)]
  expect beamed(:six_eight, [12; 6]) == [(0, 2), (3, 5)]
  expect beamed(:two_two, [12; 6]) == [(0, 3), (4, 5)]
  expect beamed(:seven_eight, [12; 7]) == [(0, 1), (2, 3), (4, 6)]
}

// How many sixteenths a musician would put under each beam of a full bar.
table customary_beams(meter: Meter) -> List<Int> {
  :two_four     => [4, 4]
  :three_four   => [4, 4, 4]
  :four_four    => [4, 4, 4, 4]
  :five_four    => [4, 4, 4, 4, 4]
  :six_four     => [12, 12]
  :two_two      => [8, 8]
  :three_two    => [8, 8, 8]
  :three_eight  => [6]
  :five_eight   => [6, 4]
  :six_eight    => [6, 6]
  :seven_eight  => [4, 4, 6]
  :nine_eight   => [6, 6, 6]
  :twelve_eight => [6, 6, 6, 6]
}

test "every meter beams a bar of sixteenths in its customary way" {
  meter = each(Meter.all)
  expect beamed(meter, [6; 30]).map(((first, last)) => last - first + 1) == customary_beams(meter)
}

test "a rest or a long note ends a beam, and a note that's left alone has none" {
  expect beamed(:four_four, [6, -6, 6, 6, 18, 6, 36, 12]) == [(2, 3), (4, 5)]
  expect beamed(:six_eight, [24, 12, 12, 24]) == []
}

test "each triplet has its own bracket, even one that's unfinished" {
  expect bracketed([8, 8, 8, 16, 8, 24, 8]) == [(0, 2), (3, 4), (6, 6)]
  expect bracketed([48, 16, 16, 16]) == [(1, 3)]
}
