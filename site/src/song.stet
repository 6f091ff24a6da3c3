// Everything that a person types or chooses for one tune. The rest is worked out from this.
import json { Json }
import ./music/clef { Clef }
import ./music/key { Key }
import ./music/meter { Meter }
import ./music/value { Ticks, Value }

// Quarter notes per minute.
pub type Tempo = Int where 40 <= it <= 220

pub data Song {
  title: Text = "",
  text: Text = "",
  key: Key = Key {},
  meter: Meter = :four_four,
  clef: Clef = :treble,
  // The ticks that come before the first full bar.
  pickup: Int = 0,
  tempo: Tempo = 100,
  has_courtesy_signs: Bool = true,
}

Song is Json

pub fn Song.name(self) -> Text {
  if @title.is_blank() { "Untitled" } else { @title.trim() }
}

// A textarea turns each CRLF or CR into LF, so places in the text are counted after doing the same.
pub fn Song.with_plain_line_ends(self) -> Song {
  Song { ..self, text: @text.replace("\r\n", "\n").replace("\r", "\n") }
}

// A pickup goes up in sixteenths to a quarter, and from there in eighths.
fn is_pickup(meter: Meter, ticks: Int) -> Bool {
  step = if ticks < Value.quarter.ticks { Value.sixteenth } else { Value.eighth }
  0 < ticks < meter.bar_ticks() and ticks % step.ticks == 0
}

pub fn pickups(meter: Meter) -> List<Int> {
  claim every ticks: Int { result.has(ticks) == is_pickup(meter, ticks) }

  var lengths = List<Int>()
  for ticks in 1..meter.bar_ticks() {
    if is_pickup(meter, ticks) { lengths.push(ticks) }
  }

  lengths
}

// A pickup is ignored while it isn't in the meter's list, as when it was chosen for a longer one.
pub fn Song.first_bar(self) -> Ticks {
  claim result <= @meter.bar_ticks()
  claim result == if pickups(@meter).has(@pickup) { @pickup } else { @meter.bar_ticks() }

  if is_pickup(@meter, @pickup) { @pickup } else { @meter.bar_ticks() }
}

// Bars are numbered from the first full one, and a pickup has no number.
pub fn Song.bar_number(self, index: Int) -> Int? {
  if @first_bar() == @meter.bar_ticks() { return index + 1 }
  if index == 0 { none } else { index }
}
