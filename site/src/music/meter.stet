// Time signatures, and where their beats fall.
import ./value { Ticks, ticks_per_quarter }

// `beats` says how many of the signature's units each felt beat takes.
pub table Meter | count: Int | unit: Int | beats: [Int] {
  two_four      | 2          | 4         | [1, 1]
  three_four    | 3          | 4         | [1, 1, 1]
  four_four     | 4          | 4         | [1, 1, 1, 1]
  five_four     | 5          | 4         | [1, 1, 1, 1, 1]
  six_four      | 6          | 4         | [3, 3]
  two_two       | 2          | 2         | [1, 1]
  three_two     | 3          | 2         | [1, 1, 1]
  three_eight   | 3          | 8         | [3]
  five_eight    | 5          | 8         | [3, 2]
  six_eight     | 6          | 8         | [3, 3]
  seven_eight   | 7          | 8         | [2, 2, 3]
  nine_eight    | 9          | 8         | [3, 3, 3]
  twelve_eight  | 12         | 8         | [3, 3, 3, 3]
}

// The beats follow from the signature. 3/8 and the compound meters are felt in threes, 5/8 and 7/8
// in twos and threes, and the rest in ones.
claim every meter: Meter {
  meter.beats.sum() == meter.count and every units in meter.beats {
    match (meter.count, meter.unit) {
      (3, 8) | (6, _) | (9, _) | (12, _) => units == 3
      (_, 8) => units == 2 or units == 3
      else => units == 1
    }
  }
}

// A beat's edges, in ticks from the bar line.
pub data Beat { start: Int, end: Int }

pub fn Meter.label(self) -> Text { "{@count}/{@unit}" }

pub fn Meter.unit_ticks(self) -> Ticks { 4 * ticks_per_quarter / @unit }

pub fn Meter.bar_ticks(self) -> Ticks {
  claim result * @unit == @count * 4 * ticks_per_quarter

  @count * @unit_ticks()
}

// In a simple meter, each unit of the signature is a beat of its own.
pub fn Meter.is_simple(self) -> Bool { @beats.size == @count }

spec fn Meter.beat_start(self, index: Int) -> Int { @beats[..index].sum() * @unit_ticks() }

// The beat that a tick falls in. The tick at the end of the bar begins an empty one.
pub fn Meter.beat_at(self, tick: Int) -> Beat {
  claim if 0 <= tick < @bar_ticks() { result.start <= tick < result.end }
  claim if 0 <= tick < @bar_ticks() {
    any i in 0..@beats.size {
      result.start == @beat_start(i) and result.end == @beat_start(i + 1)
    }
  }

  var start = 0
  for i, units in @beats {
    invariant start == @beat_start(i) and (tick < 0 or start <= tick)

    end = start + units * @unit_ticks()
    prove end == @beat_start(i + 1)
    if tick < end { return Beat { start, end } }
    start = end
  }

  prove start == @bar_ticks() by { cases self }
  Beat { start, end: start }
}

pub fn Meter.is_on_beat(self, tick: Int) -> Bool { @beat_at(tick).start == tick }

expect Meter.six_eight.beat_at(36) == Beat { start: 36, end: 72 }
expect Meter.seven_eight.beat_at(83) == Beat { start: 48, end: 84 }
expect Meter.three_four.is_on_beat(72) and not Meter.three_four.is_on_beat(36)
