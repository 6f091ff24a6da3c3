import json
import test_tabs { css, open_tab }
import ../helpers { editor, link_to, lit_text, note, open_song, too_long }
import ../song { Song }
import ../songbook { Entry, Songbook }

with test_tabs

test "a mistake is marked and explained, and the other notes are still drawn" {
  tab = open_tab("/")
  tab.type(editor, "C H2 E\nlà 🎵")
  expect tab.texts(css(".copy .problem")) == ["H2"]
  expect tab.count(css(".note")) == 2

  tab.click("“H2” isn’t a note. Use the letters A to G, or R for a rest.")
  tab.press("d")
  expect tab.value(editor) == "C d E\nlà 🎵"
  expect tab.count(css(".problems button")) == 0
}

test "mistakes of every kind are listed together, in the order of the text" {
  tab = open_song(Song { text: "C | H |: D" })
  expect tab.texts(css(".copy .problem")) == ["|", "H", "|:"]
  expect tab.texts(css(".problems button")).map(message => "{message.cut('.').0}") == [
    "This bar line falls 1 quarter into bar 1",
    "“H” isn’t a note",
    "Add “:|” where this repeat ends, before any other one opens",
  ]
}

test "a miscounted bar line is marked even in a tune that has too many bars to be drawn" {
  tab = open_tab("/")
  tab.click("New")
  tab.paste(editor, "C | " + "R64 ".repeat(32))
  expect tab.is_visible(too_long) and tab.texts(css(".copy .problem")) == ["|"]
  expect tab.has_text(css(".problems"), "falls 1 quarter into bar 1.")
}

test "a long list of mistakes is cut short" {
  tab = open_tab("/")
  tab.type(editor, "H I J K L")
  expect tab.count(css(".problems button")) == 3 and tab.is_visible("and 2 more")
}

test "the caret lights its note and its syllable" {
  tab = open_tab("/")
  tab.type(editor, "C D\nçà là")
  expect lit_text(tab) == ["D", "là"]
  for _ in 0..3 { tab.press("left") }
  expect lit_text(tab) == ["C", "çà"]
}

test "clicking a mistake's message scrolls to the mistake" {
  tab = open_tab("/")
  tab.click("New")
  tab.paste(editor, "C D\n" + "E\n".repeat(60) + "C H D")
  tab.click(note(0))
  expect tab.bounding_box(css(".problem")).y > 800.0
  tab.click(css(".problems button"))
  expect 150.0 < tab.bounding_box(css(".problem")).y < 700.0
}

test "a click selects the note's own letters in a link that has CRLF line ends" {
  tab = open_song(Song { text: "C D\r\nE F" })
  tab.click(note(3))
  tab.press("g")
  expect tab.value(editor) == "C D\nE g"
}

// The ways that a text can reach the page without being typed in it.
type Arrival = link | saved | other_tab

test "each note is where the field has it, whatever its line ends and however it arrived" {
  set_time_limit(120s)
  song = Song { text: "C\r\nlà\r\n\r\nD\rmi\r\r\nE\n\rG" }
  book = json.encode(Songbook { entries: [Entry { id: "1", song }] })
  tab = open_tab("/")
  match each(Arrival.all) {
    :link => tab.visit(link_to(song))
    :saved => {
      tab.store(:unsent, "songbook", book)
      tab.reload()
    }
    :other_tab => {
      tab.store(:unsent, "songbook", json.encode(Songbook {
        entries: [Entry { id: "1", song: Song {} }],
      }))

      tab.reload()
      tab.store(:unsent, "songbook", book)
    }
  }

  for i, lit in ["C là", "D mi", "E", "G"] {
    tab.click(note(i))
    expect lit_text(tab).join(" ") == lit
  }

  tab.press("a")
  expect tab.value(editor) == "C\nlà\n\nD\nmi\n\nE\n\na"
}

test "Ctrl+Z doesn't put one tune's deleted notes into another" {
  tab = open_tab("/")
  tab.type(editor, "C D E")
  tab.press("ctrl+a")
  tab.press("backspace")
  tab.click("Tunes")
  tab.click("Greensleeves")
  text = tab.value(editor)
  tab.press_in(editor, "ctrl+z")
  expect tab.value(editor) == text
}

test "turning a tablet keeps the editor's focus and what can be undone" {
  tab = open_tab("/")
  tab.type(editor, "C D E")
  tab.press("ctrl+a")
  tab.press("backspace")
  tab.resize(768, 1024)
  tab.press("ctrl+z")
  expect tab.is_focused(editor) and tab.value(editor) == "C D E"
}

// The ways that the page can replace what's in a field.
type Replacement = new_tune | deletion | link | transposition | other_tab

test "undoing and redoing never mix old typing into a text that has replaced it" {
  set_time_limit(120s)
  tab = open_tab("/")
  for field in ["Title", editor] {
    for pressed in ["ctrl+a", "backspace", "g"] { tab.press_in(field, pressed) }
  }

  match each(Replacement.all) {
    :new_tune => tab.click("New")
    :deletion => {
      tab.click("Tunes")
      tab.click("Delete this tune")
    }
    :link => tab.visit(link_to(Song { title: "Sent", text: "A B" }))
    :transposition => tab.click("Up a semitone")
    :other_tab => open_tab("/").type(editor, "A B")
  }

  shown = (tab.value("Title"), tab.value(editor))
  for pressed in List.filled(4, "ctrl+z") + ["ctrl+shift+z"] {
    tab.press_in(editor, pressed)
    expect (tab.value("Title"), tab.value(editor)) == shown
  }
}
