import test_tabs { css, open_tab }

with test_tabs

test "the hints under the editor say to type the key's own sharps and flats" {
  expect open_tab("/").is_visible("Type a sharp or flat even when the key has it.")
}

test "the hints under the editor are left out of a window that's under 560 high" {
  tab = open_tab("/")
  tab.resize(800, 560)
  expect tab.is_visible(css(".essentials"))
  tab.resize(800, 559)
  expect not tab.is_visible(css(".essentials"))
}

test "help opens and closes" {
  tab = open_tab("/")
  tab.click("Help")
  expect tab.is_visible("A triplet")
  tab.press("escape")
  expect not tab.is_visible("A triplet")
}

test "the hints and Help explain repeats, and Help's long examples fit a phone" {
  tab = open_tab("/")
  expect tab.is_visible("|: :|") and tab.is_visible("1st, 2nd ending")
  tab.resize(320, 640)
  tab.click("Help")
  expect tab.is_visible("D |: G2 B [1 A2 D :| [2 G3")
  expect not tab.overflows_horizontally(css(".help, .help dl"))
}

test "Help says what a courtesy sign is, and what the box does" {
  tab = open_tab("/")
  tab.click("Help")
  expect tab.has_text(css(".help"), "A courtesy sign is a sharp, flat or natural that’s only a")
  expect tab.has_text(css(".help"), "Untick “Courtesy signs” to leave them out of this tune")
  expect tab.has_text(css(".help"), "The natural in F#5 F is needed, and stays")
}
