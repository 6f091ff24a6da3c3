import test_tabs { open_tab, role }
import ../helpers { editor, saved_titles }

with test_tabs

test "a new tune and its settings outlast a reload" {
  tab = open_tab("/")
  tab.click("New")
  expect tab.is_focused(editor) and tab.value(editor) == ""
  tab.type(editor, "C D")
  tab.type("Key", "E♭ major")
  tab.type("Time", "6/8")
  tab.reload()
  expect [editor, "Key", "Time"].map(field => tab.value(field)) == ["C D", "E♭ major", "six_eight"]
  expect saved_titles(tab) == ["Untitled"]
}

test "opening an example loses nothing, and saves nothing until it's edited" {
  tab = open_tab("/")
  tab.type("Title", "Mine")
  tab.click("Tunes")
  tab.click("Greensleeves")
  tab.type("Quarter notes per minute", "120")
  expect tab.value("Title") == "Greensleeves" and saved_titles(tab) == ["Mine"]
  tab.type("Clef", "Alto")
  expect saved_titles(tab) == ["Greensleeves", "Mine"]

  tab.click("Tunes")
  tab.click(role(:menuitemradio, "Mine"))
  tab.reload()
  expect tab.value("Title") == "Mine" and tab.value("Clef") == "treble"
}

test "opening another tune stops playback" {
  tab = open_tab("/")
  tab.click("Play")
  tab.click("Tunes")
  tab.click("Greensleeves")
  expect tab.is_visible("Play")
}

test "a deleted tune can be brought back" {
  tab = open_tab("/")
  tab.type("Title", "Mine")
  tab.click("Tunes")
  tab.click("Delete this tune")
  expect tab.value("Title") == "Amazing Grace" and saved_titles(tab) == []
  tab.click("Undo")
  expect tab.value("Title") == "Mine" and saved_titles(tab) == ["Mine"]
}
