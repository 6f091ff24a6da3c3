import ../score { Score }
import ../song { Song }
import ./ink_helpers { engraved, marks_in }
import ./systems { System }

test "full lines end at the margin, and a short last line doesn't" {
  ends = engraved("C D E F ".repeat(7), width: 6000)
    .map(system => marks_in(system, "bar_line").last()?.x else 0)
  expect ends[..2] == [5993, 5993] and ends.size == 3 and ends[2] < 3000
}

fn end_of(system: System) -> Int { (marks_in(system, "final_line").first()?.x else 0) + 24 }

test "the last line is stretched only once it's three quarters full" {
  text = "C D E F G A B C'"
  natural = end_of(engraved(text, width: 20_000)[0])
  widest = natural * 4 / 3
  expect end_of(engraved(text, width: widest)[0]) == widest
  expect end_of(engraved(text, width: widest + 1)[0]) == natural
}

test "a bar moves to the next line only when it no longer fits" {
  text = "C D E F G A B C'"
  natural = end_of(engraved(text, width: 20_000)[0])
  expect [natural, natural - 1].map(width => engraved(text, width: width).size) == [1, 2]
}

fn waltz(text: Str, width: Int) -> List<System> {
  systems.engrave(Score(Song { text, meter: :three_four }), width)
}

// The bars on each line, at a width where just `room` bars of "G A B" fit on the first.
fn bars_by_line(text: Str, room: Int) -> List<Int> {
  width = end_of(waltz("G A B ".repeat(room), 20_000)[0])
  drawn = waltz(text, width)
  for system in drawn[..drawn.size - 1] {
    expect marks_in(system, "bar_line").last()?.x == width - 7
  }

  drawn.map(system => marks_in(system, "bar_line").size)
}

test "a line of four bars or more gives one up to a last bar that would stand alone" {
  expect bars_by_line("G A B ".repeat(6), 5) == [4, 2]
  expect bars_by_line("G A B ".repeat(9), 4) == [4, 3, 2]
  expect bars_by_line("G A B ".repeat(4), 3) == [3, 1]
  expect bars_by_line("G A B ".repeat(7), 5) == [5, 2]
}

test "a line keeps its last bar if that wouldn't fit beside the tune's last" {
  expect bars_by_line("G A B ".repeat(4) + "G#/4 Gbb/4 ".repeat(6), 4) == [4, 1]
}

test "each later line has the number of its first bar, which doesn't count a pickup" {
  (pickup, first) = each((0, ""), (24, "C "))
  drawn = systems.engrave(Score(Song { text: first + "C D E F ".repeat(5), pickup }), 4500)
  expect drawn
      .flat_map(system => system.ink.labels)
      .filter(label => label.lettering is :bar_number)
      .map(label => label.text)
    == ["3", "5"]
}

test "a bar that's too wide widens its own system only" {
  drawn = engraved("C#/4 C/4 ".repeat(8) + "C4", width: 3000)
  expect drawn[0].width > 3000 and drawn[1].width == 3000
}
