import test_tabs { css, open_tab }
import ../helpers { SilentSpeaker, editor, lit_notes, lit_text, note }

with test_tabs, Speaker = SilentSpeaker {}

// Each note that has been played, as its MIDI number, start and end, in milliseconds.
fn played() -> List<(Int, Int, Int)> {
  Speaker.play.calls.map(call => (call.args.midi, call.args.start.ms(), call.args.end.ms()))
}

test "clicking a note sounds it and selects its letter, ready to be typed over" {
  tab = open_tab("/")
  tab.type(editor, "C\n🎵é\nD F#'/ G\nla di da")
  tab.click(note(2))
  expect played() == [(78, 0, 333)]
  expect lit_text(tab) == ["F#'/", "di"] and lit_notes(tab) == ["di"]
  tab.press("e")
  expect tab.value(editor) == "C\n🎵é\nD e G\nla di da"
}

test "either piece of a tied note picks all of it" {
  tab = open_tab("/")
  tab.type(editor, "A3 B")
  tab.click(css("[data-note='0'] + [data-note='0']"))
  expect played() == [(69, 0, 1500)]
  expect lit_text(tab) == ["A3"] and tab.count(css(".note.lit")) == 2
}

test "a rest can be selected, and makes no sound" {
  tab = open_tab("/")
  tab.type(editor, "R C")
  tab.click(note(0))
  expect lit_text(tab) == ["R"] and played() == []
}

test "a tap selects a note without bringing up the keyboard" {
  tab = open_tab("/")
  tab.tap(note(1))
  expect lit_text(tab) == ["G2", "maz", "grace"] and not tab.is_focused(editor)
}
