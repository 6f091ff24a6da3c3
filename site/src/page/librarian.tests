import json
import test_tabs { open_tab }
import ../helpers { editor, link_to, open_song, saved_titles }
import ../songbook { Songbook }

with test_tabs

const sent = Song { title: "Sent", text: "C D" }
const mine = Entry { id: "mine", song: Song { title: "Mine" } }

// What a songbook has of the link's tune, from an earlier visit.
type Earlier = nothing | same | edited

table entries_with(earlier: Earlier) -> List<Entry> {
  :nothing => []
  :same    => [Entry { id: "earlier", song: sent }]
  :edited  => [Entry { id: "earlier", song: Song { ..sent, text: "C D E" } }]
}

// To a page, a songbook that comes back after a crash is just another tab's save.
test "a link's tune is saved once, whatever a crash left and whatever then comes back" {
  set_time_limit(120s)
  (left, restored) = (entries_with(each(Earlier.all)), entries_with(each(Earlier.all)) + [mine])
  tab = open_tab("/")
  tab.store(:unsent, "songbook", json.encode(Songbook { entries: left }))
  tab.visit(link_to(sent))
  tab.store(:unsent, "songbook", json.encode(Songbook { entries: restored, last_opened: mine.id }))

  saved = json.decode<Songbook>(tab.stored(:unsent, "songbook") else "")
  expect saved.entries.count(entry => entry.song == sent) == 1
  expect restored.all(entry => saved.entries.has(entry))
  expect saved.latest()?.song == sent and tab.value(editor) == sent.text
}

test "a link's tune isn't brought back when another tab edits it or deletes it" {
  set_time_limit(120s)
  first = open_song(sent)
  second = open_tab("/")
  if each(true, false) {
    second.type("Title", "Renamed")
    expect saved_titles(first) == ["Renamed"]
  }

  second.click("Tunes")
  second.click("Delete this tune")
  expect saved_titles(first) == [] and saved_titles(second) == []
}

test "two tabs keep each other's work" {
  first = open_tab("/")
  first.type("Title", "One")
  second = open_tab("/")
  second.type(editor, "E F")
  first.type("Clef", "Bass")
  expect first.value(editor) == "E F" and second.value("Clef") == "bass"

  second.click("New")
  second.type("Title", "Two")
  first.type("Title", "Uno")
  expect second.value("Title") == "Two" and saved_titles(second) == ["Two", "Uno"]
}

test "undoing a deletion keeps what another tab has typed in that tune since" {
  first = open_tab("/")
  first.type(editor, "C")
  second = open_tab("/")
  first.click("Tunes")
  first.click("Delete this tune")
  second.type(editor, "C D E")
  first.click("Undo")
  expect [first.value(editor), second.value(editor)] == ["C D E", "C D E"]
}
