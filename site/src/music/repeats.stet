// Repeats, and the order in which they have the notes played.
import ./bars { Note }
import ./meter { Meter }

// It runs from the note at `start` to just before the one at `end`, which is where its ":|" stands.
// If it has a first ending, its second begins at `end`.
pub data Repeat { start: Int, first_ending: Int?, end: Int, has_opening_sign: Bool }

// The second pass stops just before this note.
fn Repeat.shared_end(self) -> Int { @first_ending else @end }

// The repeats are in order and don't overlap, and each of their parts has some of the `count` notes.
pub spec fn are_in_order(repeats: [Repeat], count: Int) -> Bool {
  every i, repeat in repeats {
    0 <= repeat.start < repeat.shared_end() <= repeat.end <= count
      and (repeat.first_ending is none or repeat.shared_end() < repeat.end < count)
      and (repeat.has_opening_sign or repeat.start == 0)
      and every earlier in 0..i { repeats[earlier].end <= repeat.start }
  }
}

// Whether the notes between these two places fill a whole number of bars.
pub spec fn is_whole_bars(notes: [Note], meter: Meter, from: Int, to: Int) -> Bool {
  0 <= from <= to <= notes.size and notes[from..to].sum(note => note.ticks) % meter.bar_ticks() == 0
}

pub spec fn have_whole_bars(repeats: [Repeat], notes: [Note], meter: Meter) -> Bool {
  every repeat in repeats {
    is_whole_bars(notes, meter, repeat.start, repeat.end)
      and is_whole_bars(notes, meter, repeat.shared_end(), repeat.end)
  }
}
