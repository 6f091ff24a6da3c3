// Chooses note values so that a reader can still see where the beats fall.
//
// This is a matter of taste, and the sums in bars.stet don't depend on it. They need only that the
// chosen value fits.
import ./meter { Meter }
import ./value { Ticks, Value }

// A stretch of one bar, in ticks from its bar line.
pub data Stretch { start: Int, ticks: Ticks }

fn Stretch.end(self) -> Int { @start + @ticks }

// The value to begin with when writing a note or a rest that fills `stretch`.
pub fn first_value(meter: Meter, stretch: Stretch, is_rest: Bool) -> Value {
  claim result.ticks <= stretch.ticks

  // A plain or dotted value never interrupts a triplet.
  claim result.form is :triplet or stretch.start % 3 == 0

  for value in Value.all {
    if value.ticks <= stretch.ticks and reads_well(meter, stretch, value, is_rest) { return value }
  }

  :triplet_sixty_fourth
}

fn reads_well(meter: Meter, stretch: Stretch, value: Value, is_rest: Bool) -> Bool {
  piece = Stretch { start: stretch.start, ticks: value.ticks }
  is_last = piece == stretch
  is_in_one_beat = piece.end() <= meter.beat_at(piece.start).end
  if value.form is :triplet {
    is_needed = needs_triplets(stretch.start) or needs_triplets(stretch.end())
    return is_needed and 2 * piece.start % piece.ticks == 0 and (is_last or is_in_one_beat)
  }

  if needs_triplets(piece.start) { return false }
  if needs_triplets(stretch.end()) and piece.end() % meter.unit_ticks() != 0 { return false }
  if is_in_one_beat { return true }
  if is_rest { return rest_may_cross_beats(meter, piece) }
  (is_last or meter.is_on_beat(piece.end())) and note_may_cross_beats(meter, piece)
}

// Whether this tick lies between those that plain and dotted values can reach.
pub fn needs_triplets(tick: Int) -> Bool { tick % Value.thirty_second.ticks != 0 }

fn note_may_cross_beats(meter: Meter, piece: Stretch) -> Bool {
  if covers_whole_beats(meter, piece) { return true }
  if not meter.is_simple() { return false }
  if meter.is_on_beat(piece.start) { return not hides_middle(meter, piece) }

  // A syncopation, such as eighth, quarter, eighth, is clear if it stays inside a pair of beats.
  beat = meter.unit_ticks()
  piece.start % (2 * beat) == beat / 2 and beat <= piece.ticks < 2 * beat
}

fn rest_may_cross_beats(meter: Meter, piece: Stretch) -> Bool {
  covers_whole_beats(meter, piece)
    and piece.start % piece.ticks == 0
    and meter.bar_ticks() % piece.ticks == 0
}

fn covers_whole_beats(meter: Meter, piece: Stretch) -> Bool {
  meter.is_on_beat(piece.start) and meter.is_on_beat(piece.end())
}

fn hides_middle(meter: Meter, piece: Stretch) -> Bool {
  meter.count == 4 and piece.start < meter.bar_ticks() / 2 < piece.end()
}
