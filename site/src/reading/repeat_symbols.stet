// Makes repeats of the symbols that were typed among the notes, or says what's wrong with them.
import ../music/bars { Note }
import ../music/meter { Meter }
import ../music/repeats { Repeat, are_in_order, have_whole_bars }
import ../music/rhythm
import ../music/value { in_quarters }
import ./problem { Problem }
import ./words { Span }

pub table Kind  | typed: Str {
  open          | "|:"
  first_ending  | "[1"
  close         | ":|"
  second_ending | "[2"
}

// These and "|" need no spaces. Each comes before any shorter one that it begins with.
pub const spellings: List<Text> = [":|:", ":|", "|:", "|", "[1", "[2"]

const endings_advice = "Type a repeat with endings as “|: … [1 … :| [2 …”."
const pickup_advice = "If the repeat begins with a pickup, put “|:” after that, as Help shows."

// It stands just before the note that has this index.
pub data Symbol { kind: Kind, note: Int, span: Span }

// This is empty if the word isn't a repeat's symbol.
pub fn kinds_in(word: Str) -> List<Kind> {
  if word == ":|:" { [:close, :open] } else { Kind.all.filter(kind => kind.typed == word) }
}

pub spec fn are_among(symbols: [Symbol], count: Int) -> Bool {
  every i, symbol in symbols {
    0 <= symbol.note <= count and every earlier in 0..i { symbols[earlier].note <= symbol.note }
  }
}

// Returns the repeats that are right, and a problem for each of the others.
pub fn read_repeats(
  symbols: [Symbol],
  notes: [Note],
  meter: Meter,
) -> (List<Repeat>, List<Problem>) {
  proved require are_among(symbols, notes.size)
  claim are_in_order(result.0, notes.size) and have_whole_bars(result.0, notes, meter)

  var found = List<Repeat>(), problems = List<Problem>(), first = 0
  for i in 0..symbols.size {
    invariant 0 <= first <= i
      and are_in_order(found, notes.size)
      and have_whole_bars(found, notes, meter)
    invariant every earlier in found { first > 0 and earlier.end <= symbols[first - 1].note }

    (group, is_first, next) = (symbols[first..=i], first == 0, symbols.get(i + 1))
    if next is some(symbol) and goes_on_with(group, symbol) { continue }
    first = i + 1
    repeat = read_repeat(
      group,
      is_first,
      notes[..next?.note else notes.size],
      meter,
    ) catch problem {
      problems.push(problem)
      continue
    }

    found.push(repeat)
  }

  (found, problems)
}

// A repeat ends with its ":|" and any "[2" that goes with that, or else where another one opens.
fn goes_on_with(group: [Symbol], next: Symbol) -> Bool {
  match group {
    [.., last] if last.kind is :close =>
      next.kind is :second_ending and (next.note == last.note or has(group, :first_ending))
    [.., before, _] if before.kind is :close => false
    else => next.kind is not :open
  }
}

fn has(group: [Symbol], kind: Kind) -> Bool { group.any(symbol => symbol.kind == kind) }

// `notes` are those before the next symbol that isn't in the group. Fails with a Problem.
fn read_repeat(group: [Symbol], is_first: Bool, notes: [Note], meter: Meter) -> Repeat {
  proved require not group.is_empty() and are_among(group, notes.size)
  claim if succeeds {
    are_in_order([result], notes.size) and have_whole_bars([result], notes, meter)
  }

  claim if succeeds {
    (is_first or result.start == group[0].note) and result.end <= group[group.size - 1].note
  }

  (first_ending, close) = find_ends(group, notes.size)
  has_opening_sign = group[0].kind is :open
  if not has_opening_sign and not is_first {
    fail close.problem("Add “|:” where this repeat starts. Only the first one can do without it.")
  }

  start = if has_opening_sign { group[0].note } else { 0 }
  check_has_notes(start, first_ending else close)
  if first_ending is some(ending) {
    check_has_notes(ending.note, close)
    check_is_whole_bars(
      "first ending",
      ending,
      notes[ending.note..close.note],
      meter,
    ) catch problem {
      // If the repeat is whole bars already, mending only its ending would put the repeat out.
      is_whole = notes[start..close.note].sum(note => note.ticks) % meter.bar_ticks() == 0
      fail if is_whole { ending.problem("{problem.message} {pickup_advice}") } else { problem }
    }
  }

  check_is_whole_bars("repeat", close, notes[start..close.note], meter)

  // The symbols are whole bars apart, so if one is inside a triplet, they all are.
  if rhythm.needs_triplets(notes[..start].sum(note => note.ticks)) {
    fail group[0].problem("This repeat starts and ends inside a triplet. Move its symbols outside.")
  }

  Repeat { start, first_ending: first_ending?.note, end: close.note, has_opening_sign }
}

// Returns a repeat's "[1", if it has endings, and its ":|".
fn find_ends(group: [Symbol], note_count: Int) -> (Symbol?, Symbol) {
  rest = if group[0].kind is :open { group[1..] } else { group }
  match rest {
    [] => fail group[0].problem("Add “:|” where this repeat ends, before any other one opens.")
    [close] if close.kind is :close => (none, close)
    [first, close, second]
        if (first.kind, close.kind, second.kind) is (:first_ending, :close, :second_ending) => {
      if second.note != close.note {
        fail second.problem("Move this “[2” to just after its “:|”.")
      }

      if second.note == note_count { fail second.problem("Add a note or a rest after this “[2”.") }
      (first, close)
    }
    else => fail mixed_up_endings(rest)
  }
}

fn mixed_up_endings(symbols: [Symbol]) -> Problem {
  ending = symbols.first_where(symbol => symbol.kind is not :close) else panic("one is an ending")
  missing = Kind.all.first_where(kind => kind is not :open and not has(symbols, kind))
    else return ending.problem("These endings are out of order. {endings_advice}")
  ending.problem("This ending has no “{missing.typed}” to go with it. {endings_advice}")
}

fn check_has_notes(start: Int, end: Symbol) {
  if end.note == start {
    fail end.problem("Add a note or a rest before this “{end.kind.typed}”.")
  }
}

fn check_is_whole_bars(name: Str, marked: Symbol, part: [Note], meter: Meter) {
  ticks = part.sum(note => note.ticks)
  (whole, over) = (ticks / meter.bar_ticks(), ticks % meter.bar_ticks())
  if over == 0 { return }
  short = meter.bar_ticks() - over
  advice = if whole > 0 and over <= short {
    "{in_quarters(over)} over {in_bars(whole)}. Shorten"
  } else {
    "{in_quarters(short)} short of {in_bars(whole + 1)}. Lengthen"
  }

  fail marked.problem("This {name} is {advice} it by that much, so that it lasts whole bars.")
}

fn in_bars(count: Int) -> Text {
  if count == 1 { "a bar" } else { "{count} bars" }
}

fn Symbol.problem(self, message: Str) -> Problem { Problem { span: @span, message } }
