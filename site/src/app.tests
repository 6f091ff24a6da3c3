import test_tabs { BrowserTab, becomes_true, css, open_tab }
import ./helpers { count_marks, editor, lit_text, open_window, too_long }

with test_tabs

test "the page opens on an example, and redraws it as it's typed over" {
  tab = open_tab("/")
  expect tab.texts(css(".sheet h2")) == ["Amazing Grace"]
  tab.type(editor, "D G2 F A R2")
  expect ["black_head", "half_head", "natural", "quarter_rest", "bar_line"].map(
    name => count_marks(tab, name)
  ) == [3, 1, 1, 2, 3]
}

test "with no notes, there's an empty staff and an invitation" {
  tab = open_tab("/")
  tab.type(editor, "")
  expect count_marks(tab, "staff_line") == 5 and tab.count(css(".note")) == 0
  expect tab.has_text(css(".sheet"), "Type a few notes")
}

test "past 500 bars, a message takes the music's place, and the text is kept" {
  set_time_limit(120s)
  tab = open_tab("/")
  tab.click("New")
  tab.paste(editor, "C4 ".repeat(500))
  expect tab.count(css(".note")) == 500 and not tab.is_visible(too_long)

  tab.press("shift+c")
  expect tab.count(css(".sheet svg")) == 0 and tab.has_text(css(".sheet"), too_long)
  tab.reload()
  expect tab.value(editor) == "C4 ".repeat(500) + "C" and tab.is_visible(too_long)

  for pressed in ["ctrl+end", "backspace"] { tab.press_in(editor, pressed) }
  expect tab.count(css(".note")) == 500 and not tab.is_visible(too_long)
}

test "a tune with too many bars keeps its marks, but can't be played or downloaded" {
  set_time_limit(120s)
  tab = open_tab("/")
  tab.type(editor, "{"C64 ".repeat(12)}H")
  tab.click("Play")
  tab.type("Time", "3/8")
  expect tab.is_visible(too_long) and tab.texts(css(".copy .problem")) == ["H"]
  expect tab.is_disabled("Play")
  tab.press_in(editor, "ctrl+enter")
  expect not tab.is_visible("Stop")

  tab.click("Share")
  tab.click("Download as SVG")
  expect tab.downloads() == [] and tab.has_text(css(".toasts"), too_long)
  tab.click("Share")
  tab.click("Copy a link")
  expect tab.is_visible("Copied a link, but its tune is too long to be opened.")
}

test "transposing can take a text over the limit, and back" {
  set_time_limit(120s)
  text = "C D".pad_start(20_000)
  tab = open_tab("/")
  tab.click("New")
  tab.paste(editor, text)
  expect lit_text(tab) == ["D"]
  tab.click("Up a semitone")
  expect tab.is_visible(too_long) and tab.value(editor) == "Db Eb".pad_start(20_002)
  tab.click("Down a semitone")
  expect tab.count(css(".note")) == 2 and tab.value(editor) == text
}

test "the key, the time, the clef and the pickup each change what's drawn" {
  tab = open_tab("/")
  tab.type(editor, "F# Bb C C2")
  expect ["sharp", "flat", "tie"].map(name => count_marks(tab, name)) == [1, 1, 1]

  tab.type("Key", "G minor")
  expect ["sharp", "flat"].map(name => count_marks(tab, name)) == [1, 2]

  tab.type("Pickup", "None")
  expect count_marks(tab, "tie") == 0

  tab.type("Time", "2/4")
  expect tab.texts(css("text.meter")) == ["2", "4"] and count_marks(tab, "bar_line") == 3

  tab.type("Clef", "Bass")
  expect ["treble_clef", "bass_clef", "ledger_line"].map(name => count_marks(tab, name))
    == [0, 1, 0]
}

test "a pickup is named in the largest unit that gives a whole number" {
  expect open_tab("/").texts(css(".settings label:last-of-type option")) == [
    "None", "1 sixteenth", "1 eighth", "3 sixteenths", "1 quarter", "3 eighths", "2 quarters",
    "5 eighths",
  ]
}

test "each pickup that's offered puts the first bar line where its name says" {
  tab = open_tab("/")
  tab.type("Time", "2/4")
  tab.type(editor, "G/4 ".repeat(7))
  for (name, sixteenths) in [
    ("1 sixteenth", 1), ("1 eighth", 2), ("3 sixteenths", 3), ("1 quarter", 4),
    ("3 eighths", 6),
  ] {
    tab.type("Pickup", name)
    line = tab.bounding_boxes(css("[data-mark=bar_line]"))[0]
    expect tab.bounding_boxes(css("[data-mark$=_head]")).count(head => head.x < line.x)
      == sixteenths
  }
}

test "a pickup that's too long for a new meter shows as none" {
  tab = open_tab("/")
  tab.type(editor, "C2 D2")
  tab.type("Pickup", "5 eighths")
  tab.type("Time", "2/4")
  expect tab.value("Pickup") == "0" and count_marks(tab, "tie") == 0
  tab.type("Time", "3/4")
  expect tab.value("Pickup") == "60"
}

test "the browser's own audio plays a tune to its end" {
  tab = open_tab("/")
  tab.type(editor, "C/24 R D")
  tab.click("Play")
  expect tab.is_visible("Stop")
  expect becomes_true(2s, () => tab.is_visible("Play"))
}

test "the hints under the editor say to type the key's own sharps and flats" {
  expect open_tab("/").is_visible("Type a sharp or flat even when the key has it.")
}

test "help opens and closes" {
  tab = open_tab("/")
  tab.click("Help")
  expect tab.is_visible("A triplet")
  tab.press("escape")
  expect not tab.is_visible("A triplet")
}

test "the hints and Help explain repeats, and Help's long examples fit a phone" {
  tab = open_tab("/")
  expect tab.is_visible("|: :|") and tab.is_visible("1st, 2nd ending")
  tab.resize(320, 640)
  tab.click("Help")
  expect tab.is_visible("D |: G2 B [1 A2 D :| [2 G3")
  expect not tab.overflows_horizontally(css(".help, .help dl"))
}

test "Help says what a courtesy sign is, and what the box does" {
  tab = open_tab("/")
  tab.click("Help")
  expect tab.has_text(css(".help"), "A courtesy sign is a sharp, flat or natural that’s only a")
  expect tab.has_text(css(".help"), "Untick “Courtesy signs” to leave them out of this tune")
  expect tab.has_text(css(".help"), "The natural in F#5 F is needed, and stays")
}

test "Jingle Bells is an example, and loses its endings while its repeat is wrong" {
  tab = open_tab("/")
  tab.click("Tunes")
  tab.click("Jingle Bells")
  expect tab.texts(css("text.ending")) == ["1.", "2."] and count_marks(tab, "repeat_dot") == 4

  tab.type("Time", "3/4")
  expect tab.texts(css("text.ending")) == [] and count_marks(tab, "repeat_dot") == 0
  expect tab.texts(css(".copy .problem")) == ["[1"]
  expect tab.has_text(css(".problems"), "This first ending is 1 quarter short of 3 bars.")
}

test "transposing rewrites the letters and the key, and keeps the selection" {
  tab = open_tab("/")
  tab.type(editor, "G A B")
  tab.click("Up a semitone")
  expect tab.value(editor) == "Ab Bb C'" and tab.value("Key") == "A♭ major"
  expect lit_text(tab) == ["C'"]

  tab.type(editor, "C,,")
  tab.click("Down a semitone")
  expect tab.is_visible("That would take a note too far from the staff.")
  expect tab.value(editor) == "C,," and tab.value("Key") == "A♭ major"

  tab.type(editor, "C D/5")
  tab.click("Up a semitone")
  expect tab.is_visible("Correct the marked notes first, so that they move with the rest.")
  expect tab.value(editor) == "C D/5"
}

test "past 20,000 characters, a refusal to transpose says that the tune is too long" {
  set_time_limit(120s)
  words = "la ".repeat(7000)
  tab = open_tab("/")
  tab.click("New")
  tab.paste(editor, "C D H E\n{words}")
  tab.click("Up a semitone")
  expect tab.has_text(css(".toasts"), too_long) and tab.value(editor) == "C D H E\n{words}"

  tab.type(editor, "C D H E")
  tab.click("Up a semitone")
  expect tab.has_text(css(".toasts"), "Correct the marked notes first")

  tab.click("New")
  tab.paste(editor, "C D E F\n{words}")
  tab.click("Up a semitone")
  expect tab.value(editor) == "Db Eb F Gb\n{words}"
}

test "on either side of each limit, a refusal points to marks just when there are some" {
  set_time_limit(120s)
  (note, size, long_rests) = (each("H", "B''"), each(20_000, 20_001), each(0, 32))
  tab = open_tab("/")
  tab.click("New")
  tab.paste(editor, "{"R64 ".repeat(long_rests)}{note}".pad_start(size))
  tab.click("Up a semitone")
  is_marked = tab.count(css(".copy .problem")) > 0
  expect tab.has_text(css(".toasts"), "marked") == is_marked
  expect tab.has_text(css(".toasts"), too_long) == (note == "H" and not is_marked)
  expect tab.has_text(css(".toasts"), "too far from the staff") == (note == "B''")
}

// How far a note's head is below the staff's top line, in lines and spaces.
fn steps_down(tab: BrowserTab) -> List<F64> {
  lines = tab.bounding_boxes(css("[data-mark=staff_line]")).map(box => box.y + box.height / 2.0)
  heads = tab.bounding_boxes(css("[data-mark$=_head]"))
  heads.map(box => ((box.y + box.height / 2.0 - lines[0]) * 8.0 / (lines[4] - lines[0])).round())
}

test "on the screen, each head is on its line or space, with its syllable centered under it" {
  tab = open_tab("/")
  tab.type(editor, "C F#2 G'\none two three")
  expect steps_down(tab) == [10.0, 7.0, -1.0]
  expect tab.texts(css("text.lyric")) == ["one", "two", "three"]
  words = tab.bounding_boxes(css("text.lyric"))
  for i, head in tab.bounding_boxes(css("[data-mark$=_head]")) {
    expect (head.x + head.width / 2.0 - words[i].x - words[i].width / 2.0).abs() < 1.0
    expect words[i].y > head.y + head.height
  }
}

test "random use breaks nothing" {
  set_time_limit(120s)
  open_tab("/").run_random_steps(60)
}

test "the page fits a small phone, with both panes in view" {
  tab = open_window(320, 640, true)
  expect not tab.overflows_horizontally(css("html, .toolbar, .text-pane, .music-pane"))
  expect tab.bounding_box(editor).y < tab.bounding_box(css(".sheet")).y < 400.0
}

test "the panes go back to their own sizes when they're stacked or unstacked" {
  tab = open_tab("/")
  tab.press_in(css("main [role=separator]"), "end")
  expect tab.bounding_box(css(".text-pane")).width > 800.0
  tab.resize(1280, 500)
  expect tab.bounding_box(css(".text-pane")).width > 800.0
  tab.resize(667, 375)
  expect tab.bounding_box(css(".text-pane")).width == 270.0
  tab.resize(768, 1024)
  expect tab.bounding_box(css(".text-pane")).height == 300.0
  tab.resize(1024, 768)
  expect tab.bounding_box(css(".text-pane")).width == 450.0
}
