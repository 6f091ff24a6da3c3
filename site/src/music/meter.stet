// Time signatures, and where their beats fall.
import ./value { Ticks, ticks_per_quarter }

// `beats` says how many of the signature's units each felt beat takes.
pub table Meter | count: Int | unit: Int | beats: [Int] {
  two_four      | 2          | 4         | [1, 1]
  three_four    | 3          | 4         | [1, 1, 1]
  four_four     | 4          | 4         | [1, 1, 1, 1]
  five_four     | 5          | 4         | [1, 1, 1, 1, 1]
  six_four      | 6          | 4         | [3, 3]
  two_two       | 2          | 2         | [1, 1]
  three_two     | 3          | 2         | [1, 1, 1]
  three_eight   | 3          | 8         | [3]
  five_eight    | 5          | 8         | [3, 2]
  six_eight     | 6          | 8         | [3, 3]
  seven_eight   | 7          | 8         | [2, 2, 3]
  nine_eight    | 9          | 8         | [3, 3, 3]
  twelve_eight  | 12         | 8         | [3, 3, 3, 3]
}

// A beat's edges, in ticks from the bar line.
pub data Beat { start: Int, end: Int }

pub fn Meter.label(self) -> Text { "{@count}/{@unit}" }

pub fn Meter.unit_ticks(self) -> Ticks { 4 * ticks_per_quarter / @unit }

pub fn Meter.bar_ticks(self) -> Ticks {
  claim result * @unit == @count * 4 * ticks_per_quarter

  @count * @unit_ticks()
}

// In a simple meter, each unit of the signature is a beat of its own.
pub fn Meter.is_simple(self) -> Bool { @beats.size == @count }

// The beat that a tick falls in. The tick at the end of the bar begins an empty one.
pub fn Meter.beat_at(self, tick: Int) -> Beat {
  var start = 0
  for units in @beats {
    end = start + units * @unit_ticks()
    if tick < end { return Beat { start, end } }
    start = end
  }

  Beat { start, end: start }
}

pub fn Meter.is_on_beat(self, tick: Int) -> Bool { @beat_at(tick).start == tick }

expect Meter.all.all(meter => meter.beats.sum() == meter.count)
expect Meter.six_eight.beat_at(36) == Beat { start: 36, end: 72 }
expect Meter.seven_eight.beat_at(83) == Beat { start: 48, end: 84 }
expect Meter.three_four.is_on_beat(72) and not Meter.three_four.is_on_beat(36)
