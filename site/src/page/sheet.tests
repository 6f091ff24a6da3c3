// The engraving is read back in engraving/sight_reading.tests. These check that the browser shows
// just that engraving, once the view and the style sheets have had their turn.
import test_tabs { BoundingBox, BrowserTab, css, open_tab }
import ../engraving/figures { Bounds, Figure }
import ../engraving/glyphs { Glyph }
import ../engraving/ink_helpers { all_ink }
import ../engraving/systems { System }
import ../helpers { editor, link_to, lit_text, open_song }
import ../music/clef { Clef }
import ../music/key { Key }
import ../score { Score }
import ../song { Song }

const sampler = Song {
  key: Key { fifths: -2 },
  text: """
    |: C#4 Ab2 B. F##/ [1 R4 :| [2 R2 R Dbb'/ R/
    R/4 G/8 R/8 A/12 R/24 A5/8 C/3 D/3 E/3 G'2/3 R/3 G,3
    One two-fold _ long-er _ than all the rest _ _ of them
    """,
}

test "the sampler has every symbol" {
  engraved = Clef.all.flat_map(clef => systems.engrave(Score(Song { ..sampler, clef }), 8800))
  names = engraved.flat_map(system => all_ink(system).marks).map(mark => mark.name)
  expect Glyph.all.filter(glyph => not names.has(glyph.name)) == []
}

// A system, and the box that it has on the screen.
data ShownLine { selector: Text, system: System, frame: BoundingBox }

// The bounds of each element that matches, in the system's own units.
fn ShownLine.find(self, tab: BrowserTab, selector: Str) -> List<Bounds> {
  scale = F64(@system.width) / @frame.width
  tab.bounding_boxes(css("{@selector} {selector}")).map(box => {
    (left, top) = ((box.x - @frame.x) * scale, (box.y - @frame.y) * scale + F64(@system.top))
    Bounds { left, top, right: left + box.width * scale, bottom: top + box.height * scale }
  })
}

// A step from a line to a space is 50 units.
fn are_close(a: Bounds, b: Bounds) -> Bool {
  [a.left - b.left, a.top - b.top, a.right - b.right, a.bottom - b.bottom].all(
    gap => gap.abs() < 3.0
  )
}

fn ShownLine.check_marks(self, tab: BrowserTab) {
  marks = all_ink(@system).marks
  expect tab.count(css("{@selector} path")) == marks.size
  for outline in Set.of(marks.map(mark => mark.outline)) {
    alike = marks.filter(mark => mark.outline == outline)
    shown = @find(tab, "path[d='{outline}']")
    expect shown.size == alike.size
    for i, mark in alike {
      expect are_close(shown[i], Figure(outline).bounds().moved(F64(mark.x), F64(mark.y)))
    }
  }
}

fn ShownLine.check_labels(self, tab: BrowserTab) {
  labels = all_ink(@system).labels
  expect tab.texts(css("{@selector} text")) == labels.map(label => label.text)
  for i, shown in @find(tab, "text") {
    // A line of Times reaches 0.89 of its size above the baseline and 0.22 below, to the nearest
    // pixel.
    (x, y, size) = (F64(labels[i].x), F64(labels[i].y), F64(labels[i].lettering.size))
    expect (shown.center().x - x).abs() < 15.0
    expect (y - 0.89 * size - shown.top).abs() < 15.0
      and (y + 0.22 * size - shown.bottom).abs() < 15.0
  }
}

fn ShownLine.check_strips(self, tab: BrowserTab) {
  strips = @find(tab, ".note rect")
  expect strips.map(strip => strip.center().x.round()) == @system.pieces.map(piece => F64(piece.x))

  // Where two strips overlapped, the later one would take the other's clicks.
  for i in 1..strips.size { expect strips[i - 1].right.round() <= strips[i].left.round() }
}

fn check_shows(tab: BrowserTab, song: Song) {
  view_box = tab.attribute(css(".sheet svg:first-child"), "viewBox") else ""
  width = view_box.words().list()[2].to_int() else panic("a view box has a width")
  engraved = systems.engrave(Score(song), width)
  frames = tab.bounding_boxes(css(".sheet svg"))
  expect frames.size == engraved.size and frames.size > 1
  for i, system in engraved {
    line = ShownLine { selector: ".sheet svg:nth-child({i + 1})", system, frame: frames[i] }
    line.check_marks(tab)
    line.check_labels(tab)
    line.check_strips(tab)
    if i > 0 {
      expect frames[i].y > frames[i - 1].y + frames[i - 1].height - 0.1
    }
  }
}

test "the screen shows every mark in its place, and again after a change" with test_tabs {
  set_time_limit(120s)
  tab = open_song(sampler)
  for clef in Clef.all {
    tab.type("Clef", clef.label)
    check_shows(tab, Song { ..sampler, clef })
  }

  tab.type(editor, "Gb48")
  check_shows(tab, Song { ..sampler, clef: :bass, text: "Gb48" })
}

test "a phone and a printout show every mark in its place" with test_tabs {
  set_time_limit(120s)
  tab = open_song(sampler)
  tab.resize(390, 800)
  check_shows(tab, sampler)
  tab.resize(800, 800)
  tab.set_printing(true)
  check_shows(tab, sampler)
}

// How far a note's head is below the staff's top line, in lines and spaces.
fn steps_down(tab: BrowserTab) -> List<F64> {
  lines = tab.bounding_boxes(css("[data-mark=staff_line]")).map(box => box.y + box.height / 2.0)
  heads = tab.bounding_boxes(css("[data-mark$=_head]"))
  heads.map(box => ((box.y + box.height / 2.0 - lines[0]) * 8.0 / (lines[4] - lines[0])).round())
}

test "on the screen, each head is on its line or space, with its syllable centered under it"
    with test_tabs {
  tab = open_tab("/")
  tab.type(editor, "C F#2 G'\none two three")
  expect steps_down(tab) == [10.0, 7.0, -1.0]
  expect tab.texts(css("text.lyric")) == ["one", "two", "three"]
  words = tab.bounding_boxes(css("text.lyric"))
  for i, head in tab.bounding_boxes(css("[data-mark$=_head]")) {
    expect (head.x + head.width / 2.0 - words[i].x - words[i].width / 2.0).abs() < 1.0
    expect words[i].y > head.y + head.height
  }
}

test "a click on the edge of a sixteenth's head picks it, and not the next" with test_tabs {
  song = Song { text: "G/4 A/4" }
  tab = open_song(song)
  x = systems.engrave(Score(song), 8800)[0].pieces[0].x
  tab.point_at(css(".sheet svg"), F64(x + 61), 85.0)
  tab.pointer_down()
  tab.pointer_up()
  expect lit_text(tab) == ["G/4"]
}

// Sets the syllables under notes that are as close as they can be, and measures them on the screen.
fn check_stay_apart(tab: BrowserTab, syllables: [Text]) {
  text = "{"G/8 ".repeat(syllables.size)}\nwords: {syllables.join(" ")}"
  tab.visit(link_to(Song { text, meter: :three_eight }))
  boxes = tab.bounding_boxes(css("text.lyric"))
  expect boxes.size == syllables.size
  var overlapped = List<Text>()
  for i in 1..boxes.size {
    (before, box) = (boxes[i - 1], boxes[i])
    is_same_line = box.y < before.y + before.height
    if is_same_line and box.x <= before.x + before.width { overlapped.push(syllables[i]) }
  }

  expect overlapped == []
}

test "syllables in wide Cyrillic capitals don't overlap" with test_tabs {
  check_stay_apart(open_tab("/"), ["МЫШЬ", "ШУ", "МИТ"])
}

test "syllables in any Western European, Greek or Cyrillic letter don't overlap" with test_tabs {
  set_time_limit(120s)
  var syllables = List<Text>()
  for (first, last) in [('A', 'Z'), ('a', 'z'), ('À', 'ÿ'), ('Œ', 'œ'), ('Α', 'ω'), ('Ѐ', 'џ')] {
    for code in Int(first)..=Int(last) {
      syllable = "{Char(code)}".repeat(4)
      syllables.extend([syllable, syllable])
    }
  }

  check_stay_apart(open_tab("/"), syllables)
}
