fn ticks(words: Str) -> List<Int> { words.words().list().map(word => read_note(word, 4).ticks) }

fn midi(words: Str) -> List<Int> {
  words.words().list().filter_map(word => read_note(word, 4).pitch?.midi())
}

test "lengths count quarter notes" {
  expect ticks("C C2 C5 C64 R3") == [24, 48, 120, 1536, 72]
  expect ticks("C/ C/2 C/4 C3/2 C/3 C2/3") == [12, 12, 6, 36, 8, 16]
  expect ticks("C. C2. C/. C2.. C1.5 C.25") == [36, 72, 18, 84, 36, 6]
}

test "signs and octave marks change the pitch" {
  expect midi("C c C# Db C## Dbb C♯ D♭") == [60, 60, 61, 61, 62, 60, 61, 61]
  expect midi("B♮ C♯♯ D♭♭ C‘") == [71, 62, 60, 72]
  expect midi("b bb bbb") == [71, 70, 69]
  expect midi("C' C’2 C'' C, Bb,,/") == [72, 72, 84, 48, 46]
  expect read_note("G", 3).pitch == Pitch { letter: :g, octave: 3 }
  expect read_note("r", 4).pitch is none
}

test "each mistake is named" {
  expect read_note(each("H", "é", "2", ""), 4) fails :not_a_note
  expect read_note(
    each("CD", "C//", "C-1", "R#", "C...", "C99999999999999999999"),
    4,
  ) fails :bad_ending
  expect read_note("C'''", 4) fails :too_far
  expect read_note(each("C0", "C/0"), 4) fails :no_length
  expect read_note("C65", 4) fails :too_long
  expect read_note(each("C/5", "C0.33", "C/16"), 4) fails :uneven
}

test "reading a note never panics, whatever follows its letter" (ending: Text) {
  _ = read_note("C{ending}", 4) catch _ { return }
}
