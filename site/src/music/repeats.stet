// Repeats, and the order in which they have the notes played.
import ./bars { Note, Piece }
import ./meter { Meter }

// It runs from the note at `start` to just before the one at `end`, which is where its ":|" stands.
// If it has a first ending, its second begins at `end`.
pub data Repeat { start: Int, first_ending: Int?, end: Int, has_opening_sign: Bool }

// The second pass stops just before this note.
fn Repeat.shared_end(self) -> Int { @first_ending else @end }

spec fn Repeat.second_ending(self) -> Int? {
  if @first_ending is none { none } else { @end }
}

// The repeats are in order and don't overlap, and each of their parts has some of the `count`
// notes.
pub spec fn are_in_order(repeats: [Repeat], count: Int) -> Bool {
  every i, repeat in repeats {
    0 <= repeat.start < repeat.shared_end() <= repeat.end <= count
      and (repeat.first_ending is none or repeat.shared_end() < repeat.end < count)
      and (repeat.has_opening_sign or repeat.start == 0)
      and every earlier in 0..i { repeats[earlier].end <= repeat.start }
  }
}

// Whether the notes between these two places fill a whole number of bars.
pub spec fn is_whole_bars(notes: [Note], meter: Meter, from: Int, to: Int) -> Bool {
  0 <= from <= to <= notes.size and notes[from..to].sum(note => note.ticks) % meter.bar_ticks() == 0
}

pub spec fn have_whole_bars(repeats: [Repeat], notes: [Note], meter: Meter) -> Bool {
  every repeat in repeats {
    is_whole_bars(notes, meter, repeat.start, repeat.end)
      and is_whole_bars(notes, meter, repeat.shared_end(), repeat.end)
  }
}

// What stands just before a note: a repeat sign that faces either way or both, and the number of an
// ending that begins there.
pub data Signpost { closes: Bool = false, opens: Bool = false, ending: Int? = none }

pub fn Signpost.has_repeat_sign(self) -> Bool { @closes or @opens }

pub fn signpost_at(repeats: [Repeat], note: Int) -> Signpost {
  claim result.closes == any repeat in repeats { repeat.end == note }
  claim result.opens == any repeat in repeats { repeat.start == note and repeat.has_opening_sign }
  claim if result.ending == 1 {
    any repeat in repeats { repeat.first_ending == note }
  }

  claim if result.ending == 2 {
    any repeat in repeats { repeat.second_ending() == note }
  }

  claim (result.ending == 1 or result.ending == 2) == any repeat in repeats {
    repeat.first_ending == note or repeat.second_ending() == note
  }

  var post = Signpost {}
  for repeat in repeats {
    if repeat.start == note and repeat.has_opening_sign { post.opens = true }
    if repeat.end == note { post.closes = true }
    first_ending = repeat.first_ending else continue
    if first_ending == note { post.ending = 1 }
    if repeat.end == note { post.ending = 2 }
  }

  post
}

pub fn signpost_before(repeats: [Repeat], piece: Piece) -> Signpost {
  if piece.is_continuation() { Signpost {} } else { signpost_at(repeats, piece.note) }
}

// Which time a note is being played. One in an ending is played only once.
pub type Pass = only | first | second

pub data Step { note: Int, pass: Pass }

pub spec fn is_played_twice(repeats: [Repeat], note: Int) -> Bool {
  any repeat in repeats { repeat.start <= note < repeat.shared_end() }
}

// Whether this step is the first time that this note is played.
pub spec fn is_first_at(repeats: [Repeat], step: Step, note: Int) -> Bool {
  step.note == note and step.pass == if is_played_twice(repeats, note) { :first } else { :only }
}

// A musician goes back from a ":|" the first time, and the second time goes on past it, skipping
// any first ending. Anywhere else they go on to the next note.
pub spec fn leads_to(repeats: [Repeat], step: Step, next: Step) -> Bool {
  place = step.note + 1
  if step.pass is :second {
    if any repeat in repeats { repeat.shared_end() == place } {
      any repeat in repeats {
        repeat.shared_end() == place and is_first_at(repeats, next, repeat.end)
      }
    } else {
      next.note == place and next.pass is :second
    }
  } else if any repeat in repeats { repeat.end == place } {
    any repeat in repeats {
      repeat.end == place and next.note == repeat.start and next.pass is :second
    }
  } else {
    is_first_at(repeats, next, place)
  }
}

spec fn comes_next(repeats: [Repeat], steps: [Step], next: Step) -> Bool {
  last = steps.last() else return is_first_at(repeats, next, 0)
  leads_to(repeats, last, next)
}

spec fn is_path(repeats: [Repeat], count: Int, steps: [Step]) -> Bool {
  every i, step in steps {
    0 <= step.note < count and comes_next(repeats, steps[..i], step)
  }
}

// The steps go from the first of `count` notes to the end, as a musician would.
pub spec fn is_playing_order(repeats: [Repeat], count: Size, steps: [Step]) -> Bool {
  is_path(repeats, count, steps) and comes_next(repeats, steps, Step { note: count, pass: :only })
}

spec fn times_in(steps: [Step], note: Int) -> Int { steps.count(step => step.note == note) }

pub fn playing_order(repeats: [Repeat], count: Size) -> List<Step> {
  proved require are_in_order(repeats, count)
  claim is_playing_order(repeats, count, result)

  // No note is left out, or played too often.
  claim every note in 0..count {
    times_in(result, note) == if is_played_twice(repeats, note) { 2 } else { 1 }
  }

  var steps = List<Step>(), next = 0
  for i, repeat in repeats {
    invariant next == (if i == 0 { 0 } else { repeats[i - 1].end })
      and is_path(repeats, count, steps)
    invariant comes_next(repeats, steps, Step {
      note: next,
      pass: if is_played_twice(repeats, next) { :first } else { :only },
    })

    invariant every note in 0..count {
      times_in(steps, note)
        == if note >= next { 0 } else if is_played_twice(repeats, note) { 2 } else { 1 }
    }

    prove every note in next..repeat.end {
      is_played_twice(repeats, note) == (repeat.start <= note < repeat.shared_end())
    }

    add_steps(edit steps, next, repeat.start, :only)
    add_steps(edit steps, repeat.start, repeat.shared_end(), :first)
    add_steps(edit steps, repeat.shared_end(), repeat.end, :only)
    add_steps(edit steps, repeat.start, repeat.shared_end(), :second)
    next = repeat.end
  }

  add_steps(edit steps, next, count, :only)
  steps
}

fn add_steps(edit steps: List<Step>, from: Int, to: Int, pass: Pass) {
  proved require from <= to
  spec before = (old steps).size
  claim steps.size == before + to - from and steps[..before] == old steps
  claim every i in before..steps.size {
    steps[i].note == from + i - before and steps[i].pass == pass
  }

  claim every note: Int {
    times_in(steps, note) == times_in(old steps, note) + if from <= note < to { 1 } else { 0 }
  }

  for note in from..to { steps.push(Step { note, pass }) }
}
