// What a musician knows about reading a bar, for sight_reading.tests and repeat_reading.tests. It
// must use nothing from the code that those check, or one slip could change both.
import ./staves { Written }

// A whole rest that's alone fills its bar, whatever the meter.
pub fn with_full_rest(bar: [Written], bar_ticks: Int) -> List<Written> {
  is_silent = bar is [only] and only.step is none and only.ticks == 96
  bar.map(written => if is_silent { Written { ..written, ticks: bar_ticks } } else { written })
}

// A head as it's read. `is_doubtful` says that it has to have a sign.
pub data Head { bar: Int, step: Int, alteration: Int, is_doubtful: Bool }

// Follows the sharps and flats through a tune. `signs` has the latest at each step of this bar.
pub data SignReader {
  has_courtesy_signs: Bool,
  bar: Int = 0,
  signs: Map<Int, Int> = Map(),
  heads: List<Head> = [],
}

pub fn SignReader.begin_bar(edit self) {
  @bar += 1
  @signs = Map()
}

// Returns none for a rest. `signature` is as Staff gives it.
pub fn SignReader.read(edit self, written: Written, signature: [(Int, Int)]) -> Head? {
  step = try written.step
  head = if written.is_tied_back {
    Head { bar: @bar, step, alteration: @heads[@heads.size - 1].alteration, is_doubtful: false }
  } else {
    in_key = signature.first_where(sign => sign.0 == step.floor_mod(7))?.1 else 0
    implied = @signs.get(step) else in_key
    alteration = written.sign else implied
    is_doubtful = alteration != implied or @differs_from_recent(step, alteration)
    @signs[step] = alteration
    Head { bar: @bar, step, alteration, is_doubtful }
  }

  @heads.push(head)
  head
}

// A sign that changes nothing is there just when the note differs from the bar's last at its
// height or, with courtesy signs, from the last of its letter in this bar or the one before.
fn SignReader.differs_from_recent(self, step: Int, alteration: Int) -> Bool {
  at_height = @heads.last_where(head => head.step == step and head.bar == @bar)
  of_letter = @heads.last_where(head => (head.step - step) % 7 == 0 and head.bar >= @bar - 1)
  (at_height?.alteration else alteration) != alteration
    or (@has_courtesy_signs and (of_letter?.alteration else alteration) != alteration)
}
