// Reads the drawn page back, for the page tests.
import test_tabs { BrowserTab, css }

pub const editor = "Notes and lyrics"

pub fn count_marks(tab: BrowserTab, name: Str) -> Int { tab.count(css("[data-mark={name}]")) }
