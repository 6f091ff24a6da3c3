import test_tabs { css, open_tab }
import ../helpers { count_marks, editor, lit_text, too_long }

with test_tabs

test "the key, the time, the clef and the pickup each change what's drawn" {
  tab = open_tab("/")
  tab.type(editor, "F# Bb C C2")
  expect ["sharp", "flat", "tie"].map(name => count_marks(tab, name)) == [1, 1, 1]

  tab.type("Key", "G minor")
  expect ["sharp", "flat"].map(name => count_marks(tab, name)) == [1, 2]

  tab.type("Pickup", "None")
  expect count_marks(tab, "tie") == 0

  tab.type("Time", "2/4")
  expect tab.texts(css("text.meter")) == ["2", "4"] and count_marks(tab, "bar_line") == 3

  tab.type("Clef", "Bass")
  expect ["treble_clef", "bass_clef", "ledger_line"].map(name => count_marks(tab, name))
    == [0, 1, 0]
}

test "a pickup is named in the largest unit that gives a whole number" {
  expect open_tab("/").texts(css(".settings label:last-of-type option")) == [
    "None", "1 sixteenth", "1 eighth", "3 sixteenths", "1 quarter", "3 eighths", "2 quarters",
    "5 eighths",
  ]
}

test "each pickup that's offered puts the first bar line where its name says" {
  tab = open_tab("/")
  tab.type("Time", "2/4")
  tab.type(editor, "G/4 ".repeat(7))
  for (name, sixteenths) in [
    ("1 sixteenth", 1), ("1 eighth", 2), ("3 sixteenths", 3), ("1 quarter", 4),
    ("3 eighths", 6),
  ] {
    tab.type("Pickup", name)
    line = tab.bounding_boxes(css("[data-mark=bar_line]"))[0]
    expect tab.bounding_boxes(css("[data-mark$=_head]")).count(head => head.x < line.x)
      == sixteenths
  }
}

test "a pickup that's too long for a new meter shows as none" {
  tab = open_tab("/")
  tab.type(editor, "C2 D2")
  tab.type("Pickup", "5 eighths")
  tab.type("Time", "2/4")
  expect tab.value("Pickup") == "0" and count_marks(tab, "tie") == 0
  tab.type("Time", "3/4")
  expect tab.value("Pickup") == "60"
}

test "transposing rewrites the letters and the key, and keeps the selection" {
  tab = open_tab("/")
  tab.type(editor, "G A B")
  tab.click("Up a semitone")
  expect tab.value(editor) == "Ab Bb C'" and tab.value("Key") == "A♭ major"
  expect lit_text(tab) == ["C'"]

  tab.type(editor, "C,,")
  tab.click("Down a semitone")
  expect tab.is_visible("That would take a note too far from the staff.")
  expect tab.value(editor) == "C,," and tab.value("Key") == "A♭ major"

  tab.type(editor, "C D/5")
  tab.click("Up a semitone")
  expect tab.is_visible("Correct the marked notes first, so that they move with the rest.")
  expect tab.value(editor) == "C D/5"
}

test "transposing can take a text over the limit, and back" {
  set_time_limit(120s)
  text = "C D".pad_start(20_000)
  tab = open_tab("/")
  tab.click("New")
  tab.paste(editor, text)
  expect lit_text(tab) == ["D"]
  tab.click("Up a semitone")
  expect tab.is_visible(too_long) and tab.value(editor) == "Db Eb".pad_start(20_002)
  tab.click("Down a semitone")
  expect tab.count(css(".note")) == 2 and tab.value(editor) == text
}

test "past 20,000 characters, a refusal to transpose says that the tune is too long" {
  set_time_limit(120s)
  words = "la ".repeat(7000)
  tab = open_tab("/")
  tab.click("New")
  tab.paste(editor, "C D H E\n{words}")
  tab.click("Up a semitone")
  expect tab.has_text(css(".toasts"), too_long) and tab.value(editor) == "C D H E\n{words}"

  tab.type(editor, "C D H E")
  tab.click("Up a semitone")
  expect tab.has_text(css(".toasts"), "Correct the marked notes first")

  tab.click("New")
  tab.paste(editor, "C D E F\n{words}")
  tab.click("Up a semitone")
  expect tab.value(editor) == "Db Eb F Gb\n{words}"
}

test "on either side of each limit, a refusal points to marks just when there are some" {
  set_time_limit(120s)
  (note, size, long_rests) = (each("H", "B''"), each(20_000, 20_001), each(0, 32))
  tab = open_tab("/")
  tab.click("New")
  tab.paste(editor, "{"R64 ".repeat(long_rests)}{note}".pad_start(size))
  tab.click("Up a semitone")
  is_marked = tab.count(css(".copy .problem")) > 0
  expect tab.has_text(css(".toasts"), "marked") == is_marked
  expect tab.has_text(css(".toasts"), too_long) == (note == "H" and not is_marked)
  expect tab.has_text(css(".toasts"), "too far from the staff") == (note == "B''")
}

test "a mistake is the reason for refusing to transpose, even if a note is out of range too" {
  set_time_limit(120s)
  (words, reason) = each(
    ("", "Correct the marked notes first, so that they move with the rest."),
    ("la ".repeat(7000), too_long),
  )

  tab = open_tab("/")
  tab.click("New")
  tab.paste(editor, "C D H B''\n{words}")
  tab.click("Up a semitone")
  expect tab.has_text(css(".toasts"), reason)
}

test "a tune of over 500 bars can still be transposed" {
  rests = "R64 ".repeat(32)
  tab = open_tab("/")
  tab.click("New")
  tab.paste(editor, "{rests}c F♮")
  tab.click("Up a semitone")
  expect tab.is_visible(too_long) and tab.value(editor) == "{rests}Db Gb"
}
