import ../music/meter { Meter }
import ../score { Score }
import ./tune { read_tune }

// The first sentence of each.
fn messages(song: Song) -> List<Text> {
  read_tune(song).problems.map(problem => "{problem.message.cut('.').0}")
}

test "a typed bar line checks the counting" {
  expect messages(Song { text: "C2 D2 | E4 |" }) == []
  expect messages(Song { text: "| C | D4 | E3", pickup: 24 }) == []
  expect messages(Song { text: "C4 | D. | E4 | F4 |" })
    == ["This bar line falls 1½ quarters into bar 2"]
  expect messages(Song { text: "C | D |", pickup: 24 })
    == ["This bar line falls 1 quarter into bar 1"]
}

test "a slip is reported at the first bar line that it puts out, and so is the next slip" {
  expect messages(Song { text: "C D E | F G A B | C | D4 | E |" })
    == ["This bar line falls 3 quarters into bar 1", "This bar line falls 1 quarter into bar 4"]
}

test "a bar line inside the pickup is counted from the pickup's start" {
  for (text, pickup, place) in [
    ("C/ | D E F G |", 24, "½ of a quarter into the pickup"),
    ("C | D E F G |", 48, "1 quarter into the pickup"),
    ("C D | D E F G |", 24, "1 quarter into bar 1"),
  ] {
    expect messages(Song { text, pickup }) == ["This bar line falls {place}"]
  }
}

fn waltz(text: Str, pickup: Int = 24) -> List<Text> {
  messages(Song { text, meter: :three_four, pickup })
}

test "a bar line may end a last bar that completes the pickup" {
  for text in [
    "D | G2 B | G2 |",
    "D | G2 B | G2 |\nA-maz-ing grace",
    "D | G2 B | G R |",
    "D | G2 B | G3 |",
    "D | G2 B | G2 :| |",
  ] {
    expect waltz(text) == []
  }
}

test "a bar line in a short last bar is marked unless it ends one that completes the pickup" {
  expect waltz("D | G2 B | G |") == ["This bar line falls 1 quarter into bar 2"]
  expect waltz("D | G2 B | G2 | A") == ["This bar line falls 2 quarters into bar 2"]
  expect waltz("D | G2 B | G | R") == ["This bar line falls 1 quarter into bar 2"]
  expect waltz("G2 B | G2 |", pickup: 0) == ["This bar line falls 2 quarters into bar 2"]
}

type Sixteenths = Int where 1 <= it <= 24
type Lengths = List<Sixteenths> where 1 <= it.size <= 12

// Where a "|" before this note would be in the written bars, or none if it's at either end of one.
fn place_before(written: Score, note: Int) -> Text? {
  for i, bar in written.bars {
    ticks = bar.filter(signed => signed.piece.note < note).sum(signed => signed.piece.value.ticks)
    is_pickup = i == 0 and written.song.pickup > 0
    if ticks == if is_pickup { written.song.pickup } else { written.song.meter.bar_ticks() } {
      continue
    }

    if ticks == 0 { return none }
    number = if written.song.pickup > 0 { i } else { i + 1 }
    return "{value.in_quarters(ticks)} into {if is_pickup { "the pickup" } else { "bar {number}" }}"
  }

  none
}

test "a bar line is marked just where the written tune has none, and is told where it falls" (
  lengths: Lengths,
  meter: Meter,
  choice: u8,
  has_whole_bars: Bool,
) {
  offered = [0] + song.pickups(meter)
  var ticks = lengths.map(sixteenths => 6 * sixteenths)
  if has_whole_bars {
    ticks.push(meter.bar_ticks() - ticks.sum() % meter.bar_ticks())
  }

  words = ticks.map(length => "C{length}/24")
  for note in 0..=words.size {
    text = "{words[..note].join(" ")} | {words[note..].join(" ")}"
    typed = Song { text, meter, pickup: offered[Int(choice) % offered.size] }
    ends_tune = note == words.size and ticks.sum() % meter.bar_ticks() == 0
    expect messages(typed) == match place_before(Score(typed), note) {
      some(place) if not ends_tune => ["This bar line falls {place}"]
      else => []
    }
  }
}
