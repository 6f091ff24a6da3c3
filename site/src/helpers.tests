// Opens the page, and reads back what it shows and sounds, for the page tests.
import test_tabs { BrowserTab, css, open_blank_tab, open_tab, role }
import ./cues { Cue }
import ./links
import ./page/speaker { Speaker }
import ./song { Song }

pub const editor = "Notes and lyrics"
pub const too_long = "That tune is too long. A tune may have 500 bars and 20,000 characters."

pub fn link_to(song: Song) -> Text { "/#{links.to_fragment(song)}" }

pub fn open_song(song: Song) -> BrowserTab { open_tab(link_to(song)) }

pub fn open_window(width: Int, height: Int, has_touch: Bool, address: Str = "/") -> BrowserTab {
  tab = open_blank_tab()
  if has_touch { tab.add_touch_screen() }
  tab.resize(width, height)
  tab.visit(address)
  tab
}

pub fn copy_link(tab: BrowserTab) -> Text {
  tab.click("Share")
  tab.click("Copy a link")
  "/#{(tab.copied() else "").cut('#').1 else ""}"
}

pub fn count_marks(tab: BrowserTab, name: Str) -> Int { tab.count(css("[data-mark={name}]")) }

pub fn note(index: Int) -> Text { css("[data-note='{index}']") }

// The letter and the syllables that are lit in the text.
pub fn lit_text(tab: BrowserTab) -> List<Text> { tab.texts(css(".lit_note, .lit_lyric")) }

// The syllable under each piece that's lit on the staff.
pub fn lit_notes(tab: BrowserTab) -> List<Text> { tab.texts(css(".note.lit")) }

pub fn saved_titles(tab: BrowserTab) -> List<Text> {
  tab.click("Tunes")
  titles = tab.texts(role(:menuitemradio))
  tab.press("escape")
  titles
}

pub data SilentSpeaker {}

pub SilentSpeaker is Speaker {
  fn reset(self) {}
  fn play(self, _all: [Cue]) {}
}

// Each note that has gone to the speaker, as its MIDI number, start and end, in milliseconds.
pub fn played() -> List<(Int, Int, Int)> {
  Speaker.play.calls
    .flat_map(call => call.args.all)
    .filter_map(cue => cue.midi.map(midi => (midi, cue.start.ms(), cue.end.ms())))
}
