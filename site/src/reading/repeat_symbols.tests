import ../song { Song }
import ./tune { read_tune }

// Each repeat, as the indexes of its start, any first ending, and its end.
fn found(text: Str, meter: Meter = :four_four) -> List<(Int, Int?, Int)> {
  read_tune(Song { text, meter }).repeats
    .map(repeat => (repeat.start, repeat.first_ending, repeat.end))
}

// The text, with each marked part in angle brackets.
fn marked(text: Str) -> Text {
  var shown = "", copied = 0
  for problem in read_tune(Song { text }).problems {
    shown += "{text[copied..problem.span.start]}<{text[problem.span.start..problem.span.end]}>"
    copied = problem.span.end
  }

  shown + text[copied..]
}

fn message(text: Str, meter: Meter = :four_four) -> Text {
  read_tune(Song { text, meter }).problems.map(problem => problem.message).join(" / ")
}

test "repeats need no spaces, and may span lines" {
  expect found("|: C4 D4 :| E4") == [(0, none, 2)]
  expect found(each("|:C4:|:D4:|", "|:C4:||:D4:|", "C4\n:|:\nD4:|")) == [(0, none, 1), (1, none, 2)]
  expect found(each("R4|:C4[1D4:|[2E4", "R4 | |: C4\nla\n| [1 D4 :|\n[2 E4")) == [(1, 2, 3)]
}

test "a tune's first repeat may start from the beginning" {
  expect found("C4 D4 :|") == [(0, none, 2)] and found("C4 [1 D4 :| [2 E4") == [(0, 1, 2)]
}

test "symbols may stand inside a bar, so long as they're whole bars apart" {
  expect message("D G2 B G2 :|: B D'2 B G2 :|", meter: :three_four) == ""
  expect found("D |: G2 B [1 A2 D :| [2 G3", meter: :three_four) == [(1, 3, 5)]
  expect found("C/3 D/3 E/3 |: F4 :|") == [(3, none, 4)]
}

test "a wrong repeat is marked, with what to change" {
  (wrong, advice) = each(
    ("<|:> C4 D4", "Add “:|” where this repeat ends"),
    ("|: C4 <[1> D4 :| E4", "This ending has no “[2”"),
    ("|: C4 :| <[2> E4", "This ending has no “[1”"),
    ("|: C4 <[1> D4 [2 E4", "This ending has no “:|”"),
    ("|: C4 <[1> D4 [2 E4 :|", "These endings are out of order"),
    ("|: C4 <[1> D4 [1 E4 :| [2 F4", "These endings are out of order"),
    ("|: C4 [1 D4 :| E4 <[2> F4", "Move this “[2” to just after its “:|”"),
    ("C4 |: <:|>", "Add a note or a rest before this “:|”"),
    ("<:|> C4", "Add a note or a rest before this “:|”"),
    ("|: <[1> D4 :| [2 E4", "Add a note or a rest before this “[1”"),
    ("|: C4 [1 <:|> [2 E4", "Add a note or a rest before this “:|”"),
    ("|: C4 [1 D4 :| <[2>", "Add a note or a rest after this “[2”"),
    ("C/3 <|:> D/3 E/3 F3 G/3 :|", "This repeat starts and ends inside a triplet"),
    ("|: C4 D <:|>", "This repeat is 1 quarter over a bar. Shorten it"),
    ("|: C4 D7/2 <:|>", "This repeat is ½ of a quarter short of 2 bars. Lengthen it"),
    ("C <:|>", "This repeat is 3 quarters short of a bar. Lengthen it"),
    ("|: C3 [1 D4 <:|> [2 E4", "This repeat is 1 quarter short of 2 bars"),
    ("|: C3 <[1> D5 :| [2 E4", "This first ending is 1 quarter over a bar"),
  )
  text = wrong.replace("<", "").replace(">", "")
  expect found(text) == [] and marked(text) == wrong and message(text).starts_with(advice)
}

test "a first ending has to be whole bars, even if its repeat is" {
  expect message("|: D G2 B [1 A2 :| [2 G3", meter: :three_four)
    == "This first ending is 1 quarter short of a bar. "
      + "Lengthen it by that much, so that it lasts whole bars. "
      + "If the repeat begins with a pickup, put “|:” after that, as Help shows."
}

test "a wrong repeat leaves the tune's other repeats working" {
  (wrong, start, end) = each(
    ("|: C4 :| D4 <:|>", 0, 1),
    ("<|:> C4 |: D4 :|", 1, 2),
    ("<|:> C4 |: D4 :| E4 <:|>", 1, 2),
    ("|: C3 <:|:> D4 :|", 1, 2),
    ("|: C4 <:|:> D4", 0, 1),
    ("|: C4 :| D4 <[2> E4", 0, 1),
    ("|: C4 [1 D4 :| <[2> |: E4 :|", 2, 3),
  )
  text = wrong.replace("<", "").replace(">", "")
  expect found(text) == [(start, none, end)] and marked(text) == wrong
}

test "a wrong repeat still counts as the first" {
  expect marked("C3 :| D :|") == "C3 <:|> D <:|>"
  expect message("|: C4 :| D4 :|").starts_with("Add “|:” where this repeat starts.")
}
