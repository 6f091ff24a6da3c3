import test_tabs { css, open_tab, wait }
import ../helpers { SilentSpeaker, editor, lit_notes, lit_text, note, open_song, played }
import ../song { Song }

with test_tabs, Speaker = SilentSpeaker {}

test "clicking a note sounds it and selects its letter, ready to be typed over" {
  tab = open_tab("/")
  tab.type(editor, "C\n🎵é\nD F#'/ G\nla di da")
  tab.click(note(2))
  expect played() == [(78, 0, 333)]
  expect lit_text(tab) == ["F#'/", "di"] and lit_notes(tab) == ["di"]
  tab.press("e")
  expect tab.value(editor) == "C\n🎵é\nD e G\nla di da"
}

test "either piece of a tied note picks all of it" {
  tab = open_tab("/")
  tab.type(editor, "A3 B")
  tab.click(css("[data-note='0'] + [data-note='0']"))
  expect played() == [(69, 0, 1500)]
  expect lit_text(tab) == ["A3"] and tab.count(css(".note.lit")) == 2
}

test "a rest can be selected, and makes no sound" {
  tab = open_tab("/")
  tab.type(editor, "R C")
  tab.click(note(0))
  expect lit_text(tab) == ["R"] and played() == []
}

test "a tap selects a note without bringing up the keyboard" {
  tab = open_tab("/")
  tab.tap(note(1))
  expect lit_text(tab) == ["G2", "maz", "grace"] and not tab.is_focused(editor)
}

const tempo = "Quarter notes per minute"

test "playback follows along in both panes, and sounds a tied note once" {
  tab = open_tab("/")
  tab.type(editor, "G3 R Bb/ C'/\none two three ")
  tab.type(tempo, "60")
  tab.click("Play")
  expect lit_text(tab) == ["G3", "one"] and tab.count(css(".note.lit")) == 2
  wait(3200ms)
  expect lit_text(tab) == ["R"]
  wait(1s)
  expect lit_text(tab) == ["Bb/", "two"] and lit_notes(tab) == ["two"]
  wait(1s)
  expect lit_text(tab) == [] and tab.is_visible("Play")
  expect played() == [(67, 0, 3000), (70, 4000, 4500), (72, 4500, 5000)]
}

type Interruption = button | escape | shortcut | typing | clicking

test "playback falls silent when it's interrupted" {
  set_time_limit(120s)
  tab = open_tab("/")
  tab.type(editor, "R C6 D6 E6")
  tab.press("ctrl+enter")
  expect tab.is_visible("Stop") and Speaker.reset.calls.size == 1 and played().size == 3
  match each(Interruption.all) {
    :button => tab.click("Stop")
    :escape => tab.press("escape")
    :shortcut => tab.press("ctrl+enter")
    :typing => tab.press("backspace")
    :clicking => tab.click(note(0))
  }

  expect tab.is_visible("Play") and Speaker.reset.calls.size == 2
  wait(20s)
  expect played() == [(60, 666, 4666), (62, 4666, 8666), (64, 8666, 12_666)]
}

test "a new tempo takes over from the note that's sounding" {
  tab = open_tab("/")
  tab.type(editor, "C3 D3 E3")
  tab.click("Play")
  wait(2500ms)
  tab.type(tempo, "180")
  wait(3s)
  expect played()[3..] == [(62, 0, 1000), (64, 1000, 2000)]
}

const with_endings = "|: C4 [1 D4 :| [2 E4 F4"

test "both panes follow the jumps of a repeat" {
  tab = open_song(Song { text: with_endings, tempo: 60 })
  tab.click("Play")
  wait(2s)
  for (letter, index) in [("C4", 0), ("D4", 1), ("C4", 0), ("E4", 2), ("F4", 3)] {
    expect lit_text(tab) == [letter] and tab.attribute(css(".note.lit"), "data-note") == "{index}"
    wait(4s)
  }

  expect played().map(cue => (cue.0, cue.1 / 1000))
    == [(60, 0), (62, 4), (60, 8), (64, 12), (65, 16)]
}

test "playing from a note starts at its first time, and takes every later jump" {
  (index, expected) = each((1, "62 60 64 65"), (2, "64 65"))
  tab = open_song(Song { text: with_endings, tempo: 60 })
  tab.click(note(index))
  tab.click("Play from here")
  wait(20s)

  // The click itself sounds the note once.
  expect played()[0].0 == played()[1].0
  expect played()[1..].map(cue => "{cue.0}").join(" ") == expected
}

test "a new tempo keeps playback on the same pass of its repeat" {
  tab = open_song(Song { text: with_endings, tempo: 60 })
  tab.click("Play")
  wait(9s)
  before = played().size
  tab.type(tempo, "120")
  wait(20s)
  expect played()[before..] == [(60, 0, 2000), (64, 2000, 4000), (65, 4000, 6000)]
}

// The words that are lit in each of these seconds, which have to be the same in both panes.
fn words_lit(text: Str, seconds: [Int]) -> List<Text> {
  tab = open_song(Song { text, tempo: 60 })
  tab.click("Play")
  wait(500ms)
  var found = List<Text>(), now = 0
  for second in seconds {
    wait(1s * (second - now))
    now = second
    words = tab.texts(css(".note.lit .lyric:not(.unsung)"))
    expect words == tab.texts(css(".lit_lyric")).filter(word => word != "_")
    found.push(words.join(" "))
  }

  found
}

const verse_tune = "|: C2 D2 [1 E4 :| [2 G2 F2"

test "two verses take turns to be lit in a repeat" {
  expect words_lit("{verse_tune}\none two three\nfour five [2 six _", [1, 3, 5, 9, 11, 13, 15])
    == ["one", "two", "three", "four", "five", "six", ""]
}

test "a single verse is lit on both passes" {
  expect words_lit("{verse_tune}\none two three six _", [1, 3, 5, 9, 11, 13])
    == ["one", "two", "three", "one", "two", "six"]
}

test "verses are counted by the line, and all are lit at a note that's played once" {
  text = "|: C D\none only\ntwo\nthree\nE2\nalone\n[1 F4 :| [2 G4\nup on\ndown off"
  expect words_lit(text, [0, 1, 3, 5, 8, 9, 11, 13])
    == ["one three", "only", "alone", "up down", "two", "", "alone", "on off"]
}

test "hyphens and extension lines wait their verse's turn, and a click lights every verse" {
  tab = open_song(Song { text: "|: C8 D4 :|\nA-men\nah", tempo: 60 })
  tab.click("Play")
  expect tab.attribute(css("path.unsung"), "data-mark") == "extender"
  wait(13s)
  expect tab.attribute(css("path.unsung"), "data-mark") == "hyphen"
  tab.click(css("[data-note='0'] + [data-note='0']"))
  expect tab.count(css(".unsung")) == 0 and lit_text(tab) == ["C8", "A", "ah"]
}

test "a new meter stops playback only if it changes the repeats" {
  tab = open_song(Song { text: with_endings, tempo: 60 })
  tab.click("Play")
  tab.type("Time", "2/4")
  expect tab.is_visible("Stop")
  tab.type("Time", "3/4")
  expect tab.is_visible("Play")
}

test "a new title, key or pickup leaves a tune playing, and a new clef stops it" {
  tab = open_song(Song { text: "C16 D16" })
  tab.click("Play")
  for (field, choice) in [("Title", "Long"), ("Key", "G major"), ("Pickup", "1 quarter")] {
    tab.type(field, choice)
    expect tab.is_visible("Stop")
  }

  tab.type("Clef", "Bass")
  expect tab.is_visible("Play")
}

test "both panes scroll to keep up with a long tune" {
  set_time_limit(120s)
  tab = open_tab("/")
  tab.type(editor, "")
  tab.paste(editor, "C\n" + "D E F\n".repeat(70))
  tab.click("Play")
  wait(130s)
  for target in [css(".lit_note"), css(".note.lit")] {
    expect 50.0 < tab.bounding_box(target).y < 750.0
  }
}

test "there's nothing to play without notes" {
  tab = open_tab("/")
  tab.type(editor, "")
  tab.press("ctrl+enter")
  expect tab.is_disabled("Play")
}
