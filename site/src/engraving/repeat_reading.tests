// Types tunes with repeats, and follows the engraved signs and brackets as a musician would. This
// shares none of its rules with the code that draws and plays them.
import ../cues
import ../music/key { Key }
import ../music/meter { Meter }
import ../score { Score }
import ../song { Song }
import ./figures { Bounds }
import ./musician { Head, SignReader, with_full_rest }
import ./sight_reading { check_is_legible, check_nothing_is_covered }
import ./staves { Staff, Written }
import ./systems

// At this tempo, a tick lasts 20 ms.
const tempo = 125

// What stands between two heads or rests.
data Between { has_bar_line: Bool = false, closes: Bool = false, opens: Bool = false }

// A head or a rest, with what's before it, and the number of the bracket that it's under.
data Spot { written: Written, before: Between, ending: Text? }

// `after` is what follows the last spot, and `open_ending` is a bracket that's still to be closed.
data Page { spots: List<Spot> = [], after: Between = Between {}, open_ending: Text? = none }

fn Page.read_line(edit self, staff: Staff, bar_ticks: Int) {
  endings = @read_brackets(staff)
  lines = staff.bar_lines()
  for i, stretch in staff.bars() {
    for written in with_full_rest(stretch, bar_ticks) {
      @spots.push(Spot {
        written,
        before: replace(edit @after, Between {}),
        ending: endings.first_where(((line, _)) => line.left < written.x < line.right)?.1,
      })
    }

    if staff.has_repeat_dots(lines[i], -1.0) {
      expect not stretch.is_empty()
      @after.closes = true
    } else if staff.has_repeat_dots(lines[i], 1.0) {
      expect i + 1 < lines.size and (i == 0 or not @after.has_bar_line)
      @after.opens = true
    } else {
      expect not stretch.is_empty()
      @after.has_bar_line = true
    }
  }
}

fn Page.read_brackets(edit self, staff: Staff) -> List<(Bounds, Text)> {
  var endings = List<(Bounds, Text)>()
  for line in staff.brackets.filter(mark => mark.look is :level).map(mark => mark.bounds) {
    label = staff.labels.first_where(
      found => found.lettering is :ending and line.left < F64(found.x) < line.right
    )
    expect (label is none) == (@open_ending is not none)
    number: Text = label?.text else @open_ending else ""
    hooks = staff.brackets.filter(mark => mark.bounds != line and mark.bounds.touches(line))
    is_closed = hooks.any(hook => hook.x() == line.right)
    expect hooks.size == [label is not none, is_closed].count(has_hook => has_hook)
    expect number == "1." or (number == "2." and not is_closed)
    @open_ending = if number == "1." and not is_closed { some(number) } else { none }
    endings.push((line, number))
  }

  endings
}

// In Times, no character here is wider than half the font's size, or rises by over 0.7 of it.
fn check_brackets_are_clear(staff: Staff) {
  var numbers = List<Bounds>(), others = staff.seen.map(mark => mark.bounds)
  for label in staff.labels {
    (size, half) = (F64(label.lettering.size), F64(label.lettering.size * label.text.size) / 4.0)
    bounds = Bounds { left: -half, top: -0.7 * size, right: half, bottom: 0.0 }
    edit list = if label.lettering is :ending { numbers } else { others }
    list.push(bounds.moved(F64(label.x), F64(label.y)))
  }

  for mark in staff.brackets {
    expect not (others + numbers).any(other => other.touches(mark.bounds))
  }

  for number in numbers { expect not others.any(other => other.touches(number)) }
}

// The indexes of the spots, in the order in which they're played.
fn Page.route(self) -> List<Int> {
  var route = List<Int>(), start = 0
  for i, spot in @spots {
    if spot.before.opens { start = i }
    route.push(i)
    if not (@spots.get(i + 1)?.before else @after).closes { continue }
    for again in start..=i {
      if @spots[again].ending != "1." { route.push(again) }
    }
  }

  route
}

// `start` is how far into a bar the tune begins, and `signature` is as Staff gives it.
data Setting { bar_ticks: Int, start: Int, signature: List<(Int, Int)>, has_courtesy_signs: Bool }

// The heads as one reading has them, each with the index of its spot.
fn Page.read(self, route: [Int], setting: Setting, repeats_end_bars: Bool) -> List<(Int, Head)> {
  var heads = List<(Int, Head)>(), time = setting.start
  var signs = SignReader { has_courtesy_signs: setting.has_courtesy_signs }
  for spot in route {
    (written, before) = (@spots[spot].written, @spots[spot].before)
    if time % setting.bar_ticks == 0 or (repeats_end_bars and (before.opens or before.closes)) {
      signs.begin_bar()
    }

    time += written.ticks
    if signs.read(written, setting.signature) is some(head) { heads.push((spot, head)) }
  }

  heads
}

fn midi_of(head: Head) -> Int {
  60
    + 12 * head.step.floor_div(7)
    + [0, 2, 4, 5, 7, 9, 11][head.step.floor_mod(7)]
    + head.alteration
}

// Each sound's MIDI number, start and end, in ticks.
fn Page.sounds(self, pitches: Map<Int, Int>) -> List<(Int, Int, Int)> {
  var sounds = List<(Int, Int, Int)>(), time = 0
  for spot in @route() {
    written = @spots[spot].written
    if written.is_tied_back {
      sounds[sounds.size - 1].2 += written.ticks
    } else if pitches.get(spot) is some(midi) {
      sounds.push((midi, time, time + written.ticks))
    }

    time += written.ticks
  }

  sounds
}

// Each spot is at one place in its bar on every pass, and a plain bar line is only at a downbeat.
fn Page.check_bars(self, setting: Setting) {
  var places = Map<Int, Int>(), time = setting.start
  for i, spot in @spots {
    places[i] = time % setting.bar_ticks
    if i > 0 and not spot.before.opens and not spot.before.closes {
      expect spot.before.has_bar_line == (time % setting.bar_ticks == 0)
    }

    time += spot.written.ticks
  }

  time = setting.start
  for i in @route() {
    expect places.get(i) == time % setting.bar_ticks
    time += @spots[i].written.ticks
  }
}

fn Page.check_what_crosses(self) {
  var is_slurred = false
  for i in 1..@spots.size {
    (last, spot) = (@spots[i - 1], @spots[i])
    is_slurred = last.written.begins_slur or (is_slurred and not last.written.ends_slur)
    if spot.before.closes { expect not is_slurred }
    if spot.before != Between {} or spot.ending != last.ending and spot.ending == "1." {
      expect not last.written.is_beamed_on
    }

    expect (spot.ending == "2.")
      == if last.ending == "2." {
        spot.before == Between {}
      } else {
        last.ending == "1." and spot.before.closes
      }
  }
}

fn check_page_matches_playback(song: Song, width: Int) {
  (ticked, unticked) = (song, Song { ..song, has_courtesy_signs: false })
  expect cues.cues_from(Score(ticked), 0) == cues.cues_from(Score(unticked), 0)
  for version in [ticked, unticked] { check_page(version, width) }
}

fn check_page(song: Song, width: Int) {
  typed = Score(song)
  bar_ticks = 96 * song.meter.count / song.meter.unit
  var page = Page {}, signature = List<(Int, Int)>()
  for system in systems.engrave(typed, width) {
    staff = Staff(system)
    page.read_line(staff, bar_ticks)
    signature = staff.signature()
    check_is_legible(staff, system)
    check_nothing_is_covered(staff, system)
    check_brackets_are_clear(staff)
  }

  setting = Setting {
    bar_ticks,
    start: bar_ticks - song.pickup,
    signature,
    has_courtesy_signs: song.has_courtesy_signs,
  }

  page.check_bars(setting)
  page.check_what_crosses()

  straight = List.filled_by(page.spots.size, i => i)
  heads = page.read(straight, setting, false)
    + page.read(page.route(), setting, false)
    + page.read(straight, setting, true)
  pitches = Map.of(heads, ((spot, head)) => (spot, midi_of(head)))
  expect heads.all(((spot, head)) => pitches.get(spot) == midi_of(head))
  doubtful = Set.of(heads.filter(((_, head)) => head.is_doubtful).map(((spot, _)) => spot))
  for i, spot in page.spots { expect (spot.written.sign is not none) == doubtful.has(i) }

  expect page.sounds(pitches) == cues.cues_from(typed, 0)
    .filter_map(cue => cue.midi.map(midi => (midi, cue.start.ms() / 20, cue.end.ms() / 20)))
}

// With so few pitches, one often follows another of its letter.
const pitches_typed = ["F", "F#", "F'", "F#'", "B", "Bb", "B''", "G,", "R"]
const lengths = [3, 4, 6, 8, 8, 12, 12, 18, 24, 48, 96, 200]

type PitchIndex = Int where 0 <= it <= 8
type LengthIndex = Int where 0 <= it <= 11
type Sixteenths = Int where 0 <= it <= 4
type Width = Int where 3000 <= it <= 12_000
type Notes = List<(PitchIndex, LengthIndex)> where it.size <= 6

// The last note takes whatever length is needed.
data Part { notes: Notes, last: PitchIndex }

type Section = plain(Part) | repeated(Part) | with_endings(Part, Part, Part)
type Sections = List<Section> where 1 <= it.size <= 4

fn Part.words(self, multiple: Int) -> List<Text> {
  rest = multiple - @notes.sum(note => lengths[note.1]) % multiple
  @notes.map(((pitch, length)) => "{pitches_typed[pitch]}{lengths[length]}/24")
    + ["{pitches_typed[@last]}{rest}/24"]
}

// The words as they're typed, and as they should be heard.
fn Section.words(self, bar_ticks: Int) -> (List<Text>, List<Text>) {
  match self {
    :plain(part) => (part.words(6), part.words(6))
    :repeated(part) => {
      body = part.words(bar_ticks)
      (["|:"] + body + [":|"], body + body)
    }
    :with_endings(part, one, two) => {
      (body, first, second) = (part.words(bar_ticks), one.words(bar_ticks), two.words(6))
      (["|:"] + body + ["[1"] + first + [":|", "[2"] + second, body + first + body + second)
    }
  }
}

fn text_of(words: [Text]) -> Text {
  "{words.join(" ").replace(":| |:", ":|:")}\n{"strength _ _ ".repeat(words.size)}"
}

test "repeats are played as they're typed, and as a musician would read them from the page" (
  sections: Sections,
  omits_opening: Bool,
  signature: Key,
  meter: Meter,
  pickup: Sixteenths,
  width: Width,
) {
  var words = sections.flat_map(section => section.words(meter.bar_ticks()).0)
  if omits_opening and words[0] == "|:" { words.remove(0) }
  song = Song { text: text_of(words), key: signature, meter, pickup: 6 * pickup, tempo }
  check_page_matches_playback(song, width)

  typed = Score(song)
  spans = cues.cues_from(typed, 0).map(cue => typed.tune.notes[cue.note].span)
  expect spans.map(span => "{song.text[span.start..span.end]}")
    == sections.flat_map(section => section.words(meter.bar_ticks()).1)
}

type SlipIndex = Int where 0 <= it <= 6
type Slips = List<(u8, SlipIndex)> where 1 <= it.size <= 3

test "the page and playback still agree when words are mistyped" (
  sections: Sections,
  slips: Slips,
  meter: Meter,
  width: Width,
) {
  var words = sections.flat_map(section => section.words(meter.bar_ticks()).0)
  for (place, slip) in slips {
    words[Int(place) % words.size] = ["", "|:", ":|", ":|:", "[1", "[2", "F#"][slip]
  }

  check_page_matches_playback(Song { text: text_of(words + ["G"]), meter, tempo }, width)
}
