import test_tabs { css, open_tab, wait }
import ../helpers { SilentSpeaker, editor, note, open_song, played }
import ../music/key { Key }
import ../song { Song }
import ./speaker { Speaker }

with test_tabs, Speaker = SilentSpeaker {}

test "the note at the caret is explained" {
  tab = open_tab("/")
  expect tab.is_visible("Click a note to hear it and find its letter.")
  for (text, expected) in [
    ("F#/", "F♯ Pickup: eighth note."),
    ("C D3 E5", "E Bar 2: dotted half note tied to half note."),
    ("C E12", "E Bar 1: 12 quarters, as 4 tied notes."),
    ("C R.", "Rest Bar 1: 1½ quarters."),
    ("C F", "F Bar 1: quarter note. It needs a natural because G major has F♯."),
    ("C F F#", "F♯ Bar 1: quarter note. It needs a sharp because of an earlier note in the bar."),
    ("C# C", "C Bar 1: quarter note. Its natural is a reminder that it differs from the last C."),
    (
      "|: C2 C# :|: C#3 :|\nla la la",
      "C♯ Bar 1: quarter note tied to half note. Its sharp is there because a repeat could leave it in doubt.",
    ),
  ] {
    tab.type(editor, text)
    expect tab.texts(css(".inspector strong, .inspector p")).join(" ") == expected
  }
}

test "without courtesy signs, a sign that only a repeat needs is put down to the repeat" {
  tab = open_tab("/")
  tab.type(editor, "|: C C#2 :|")
  tab.click("Courtesy signs")
  tab.click(note(0))
  expect tab.texts(css(".inspector p"))
    == ["Pickup: quarter note. Its natural is there because a repeat could leave it in doubt."]
}

test "the sign after a tied note is drawn, and is said to be needed, ticked or not" {
  (fifths, text, index, sign) =
    each((0, "G3 F#2 F", 2, "natural"), (0, "F#5 F", 1, "natural"), (1, "G3 F2 F#", 2, "sharp"))
  tab = open_song(Song { text, key: Key { fifths } })
  tab.click(note(index))
  for _ in 0..2 {
    expect tab.count(css(".note.lit [data-mark={sign}]")) == 1
    expect tab.texts(css(".inspector p"))
      == ["Bar 2: quarter note. It needs a {sign} because of an earlier note in the bar."]
    tab.click("Courtesy signs")
  }
}

test "playback can start from a note that was clicked" {
  tab = open_tab("/")
  tab.type(editor, "C D3 E3")
  tab.click(note(1))
  tab.click("Play from here")
  wait(5s)

  // The click itself sounds the first of these.
  expect played().map(((midi, start, _)) => (midi, start)) == [(62, 0), (62, 0), (64, 2000)]
}
