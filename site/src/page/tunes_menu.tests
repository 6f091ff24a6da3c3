import test_tabs { open_tab, role }
import ../helpers { editor, saved_titles, too_long }

with test_tabs

test "a new tune and its settings outlast a reload" {
  tab = open_tab("/")
  tab.click("New")
  expect tab.is_focused(editor) and tab.value(editor) == ""
  tab.type(editor, "C D")
  tab.type("Key", "E♭ major")
  tab.type("Time", "6/8")
  tab.reload()
  expect [editor, "Key", "Time"].map(field => tab.value(field)) == ["C D", "E♭ major", "six_eight"]
  expect saved_titles(tab) == ["Untitled"]
}

test "opening an example loses nothing, and saves nothing until it's edited" {
  tab = open_tab("/")
  tab.type("Title", "Mine")
  tab.click("Tunes")
  tab.click("Greensleeves")
  tab.type("Quarter notes per minute", "120")
  expect tab.value("Title") == "Greensleeves" and saved_titles(tab) == ["Mine"]
  tab.type("Clef", "Alto")
  expect saved_titles(tab) == ["Greensleeves", "Mine"]

  tab.click("Tunes")
  tab.click(role(:menuitemradio, "Mine"))
  tab.reload()
  expect tab.value("Title") == "Mine" and tab.value("Clef") == "treble"
}

test "opening another tune stops playback" {
  tab = open_tab("/")
  tab.click("Play")
  tab.click("Tunes")
  tab.click("Greensleeves")
  expect tab.is_visible("Play")
}

test "a deleted tune can be brought back" {
  tab = open_tab("/")
  tab.type("Title", "Mine")
  tab.click("Tunes")
  tab.click("Delete this tune")
  expect tab.value("Title") == "Amazing Grace" and saved_titles(tab) == []
  tab.click("Undo")
  expect tab.value("Title") == "Mine" and saved_titles(tab) == ["Mine"]
}

test "two tabs keep each other's work" {
  first = open_tab("/")
  first.type("Title", "One")
  second = open_tab("/")
  second.type(editor, "E F")
  first.type("Clef", "Bass")
  expect first.value(editor) == "E F" and second.value("Clef") == "bass"

  second.click("New")
  second.type("Title", "Two")
  first.type("Title", "Uno")
  expect second.value("Title") == "Two" and saved_titles(second) == ["Two", "Uno"]
}

test "undoing a deletion keeps what another tab has typed in that tune since" {
  first = open_tab("/")
  first.type(editor, "C")
  second = open_tab("/")
  first.click("Tunes")
  first.click("Delete this tune")
  second.type(editor, "C D E")
  first.click("Undo")
  expect [first.value(editor), second.value(editor)] == ["C D E", "C D E"]
}

test "typing still works when the browser can't save" {
  tab = open_tab("/")
  tab.set_storage_full(true)
  tab.type(editor, "C D")
  expect tab.value(editor) == "C D" and tab.screen().contains("saved")
}

const earlier_songbook = `{"entries":[{"id":"1","song":{"title":"Old","text":"C D",`
  + `"key":{"fifths":1,"mode":"major"},"meter":"three_four","clef":"treble","pickup":24,`
  + `"tempo":90}}],"last_opened":"1"}`

test "tunes that an earlier version saved are kept, until they're deleted" {
  tab = open_tab("/")
  tab.store(:local, "songbook", earlier_songbook)
  tab.reload()
  expect tab.value(editor) == "C D"
  tab.click("New")
  tab.type("Title", "New")
  tab.reload()
  expect saved_titles(tab) == ["New", "Old"]

  for _ in 0..2 {
    tab.click("Tunes")
    tab.click("Delete this tune")
  }

  tab.reload()
  expect saved_titles(tab) == []
}

test "a songbook that can't be read is reported, and isn't written over" {
  area = each(test_tabs.TabStorageArea.local, :unsent)
  damaged = earlier_songbook.replace("treble", "tenor")
  warning = "Your saved tunes can’t be read, so they aren’t listed. They haven’t been erased."
  tab = open_tab("/")
  expect not tab.is_visible(warning)
  tab.store(area, "songbook", damaged)
  tab.reload()
  expect tab.is_visible(warning)
  tab.type("Title", "New")
  expect ["songbook", "songbook.unread"].any(name => tab.stored(area, name) == damaged)
}

test "a saved tune that's too long opens with all of its text, and can be deleted" {
  set_time_limit(120s)
  text = each("C64 ".repeat(1000), "C H ".repeat(25_000))
  tab = open_tab("/")
  tab.store(
    :unsent,
    "songbook",
    earlier_songbook.replace("C D", text).replace("four", "eight"),
    is_heard: false,
  )
  tab.reload()
  expect tab.is_visible(too_long) and tab.value(editor) == text
  tab.click("Tunes")
  tab.click("Delete this tune")
  expect saved_titles(tab) == [] and not tab.is_visible(too_long)
}
