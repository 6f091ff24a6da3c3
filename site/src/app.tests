import test_tabs { css, open_tab }
import ./helpers { count_marks, editor, too_long }

with test_tabs

test "the page opens on an example, and redraws it as it's typed over" {
  tab = open_tab("/")
  expect tab.texts(css(".sheet h2")) == ["Amazing Grace"]
  tab.type(editor, "D G2 F A R2")
  expect ["black_head", "half_head", "natural", "quarter_rest", "bar_line"].map(
    name => count_marks(tab, name)
  ) == [3, 1, 1, 2, 3]
}

test "README.md's example is a pickup and four bars, with its last note tied" {
  tab = open_tab("/")
  tab.click("New")
  for (field, choice) in [("Key", "G major"), ("Time", "3/4"), ("Pickup", "1 quarter")] {
    tab.type(field, choice)
  }

  tab.type(editor, "D G2 B/ G/ B2 A D'5\nthat saved a _ wretch like me!")
  expect count_marks(tab, "bar_line") == 5 and tab.count(css(".problems button")) == 0
  expect count_marks(tab, "tie") > 0 and tab.count(css("[data-note='6']")) == 2
  expect tab.texts(css("text.lyric")) == ["that", "saved", "a", "wretch", "like", "me!"]
}

test "with no notes, there's an empty staff and an invitation" {
  tab = open_tab("/")
  tab.type(editor, "")
  expect count_marks(tab, "staff_line") == 5 and tab.count(css(".note")) == 0
  expect tab.has_text(css(".sheet"), "Type a few notes")
}

test "past 500 bars, a message takes the music's place, and the text is kept" {
  set_time_limit(120s)
  tab = open_tab("/")
  tab.click("New")
  tab.paste(editor, "C4 ".repeat(500))
  expect tab.count(css(".note")) == 500 and not tab.is_visible(too_long)

  tab.press("shift+c")
  expect tab.count(css(".sheet svg")) == 0 and tab.has_text(css(".sheet"), too_long)
  tab.reload()
  expect tab.value(editor) == "C4 ".repeat(500) + "C" and tab.is_visible(too_long)

  for pressed in ["ctrl+end", "backspace"] { tab.press_in(editor, pressed) }
  expect tab.count(css(".note")) == 500 and not tab.is_visible(too_long)
}

test "a tune with too many bars keeps its marks, but can't be played or downloaded" {
  set_time_limit(120s)
  tab = open_tab("/")
  tab.type(editor, "{"C64 ".repeat(12)}H")
  tab.click("Play")
  tab.type("Time", "3/8")
  expect tab.is_visible(too_long) and tab.texts(css(".copy .problem")) == ["H"]
  expect tab.is_disabled("Play")
  tab.press_in(editor, "ctrl+enter")
  expect not tab.is_visible("Stop")

  tab.click("Share")
  tab.click("Download as SVG")
  expect tab.downloads() == [] and tab.has_text(css(".toasts"), too_long)
  tab.click("Share")
  tab.click("Copy a link")
  expect tab.is_visible("Copied a link, but its tune is too long to be opened.")
}

test "Jingle Bells is an example, and loses its endings while its repeat is wrong" {
  tab = open_tab("/")
  tab.click("Tunes")
  tab.click("Jingle Bells")
  expect tab.texts(css("text.ending")) == ["1.", "2."] and count_marks(tab, "repeat_dot") == 4

  tab.type("Time", "3/4")
  expect tab.texts(css("text.ending")) == [] and count_marks(tab, "repeat_dot") == 0
  expect tab.texts(css(".copy .problem")) == ["[1"]
  expect tab.has_text(css(".problems"), "This first ending is 1 quarter short of 3 bars.")
}

test "random use breaks nothing" {
  set_time_limit(120s)
  open_tab("/").run_random_steps(60)
}
