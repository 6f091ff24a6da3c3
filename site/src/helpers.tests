// Reads the drawn page back, for the page tests.
import test_tabs { BrowserTab, css, role }
import ./cues { Cue }
import ./page/speaker { Speaker }

pub const editor = "Notes and lyrics"
pub const too_long = "That tune is too long. A tune may have 500 bars and 20,000 characters."

pub fn count_marks(tab: BrowserTab, name: Str) -> Int { tab.count(css("[data-mark={name}]")) }

pub fn note(index: Int) -> Text { css("[data-note='{index}']") }

// The letter and the syllables that are lit in the text.
pub fn lit_text(tab: BrowserTab) -> List<Text> { tab.texts(css(".lit_note, .lit_lyric")) }

// The syllable under each piece that's lit on the staff.
pub fn lit_notes(tab: BrowserTab) -> List<Text> { tab.texts(css(".note.lit")) }

pub fn saved_titles(tab: BrowserTab) -> List<Text> {
  tab.click("Tunes")
  titles = tab.texts(role(:menuitemradio))
  tab.press("escape")
  titles
}

pub data SilentSpeaker {}

pub SilentSpeaker is Speaker {
  fn reset(self) {}
  fn play(self, _all: [Cue]) {}
}
