import test_tabs { open_tab }
import ../helpers { editor, saved_titles, too_long }

with test_tabs

test "typing still works when the browser can't save" {
  tab = open_tab("/")
  tab.set_storage_full(true)
  tab.type(editor, "C D")
  expect tab.value(editor) == "C D" and tab.screen().contains("saved")
}

const earlier_songbook = `{"entries":[{"id":"1","song":{"title":"Old","text":"C D",`
  + `"key":{"fifths":1,"mode":"major"},"meter":"three_four","clef":"treble","pickup":24,`
  + `"tempo":90}}],"last_opened":"1"}`

test "tunes that an earlier version saved are kept, until they're deleted" {
  tab = open_tab("/")
  tab.store(:local, "songbook", earlier_songbook)
  tab.reload()
  expect tab.value(editor) == "C D"
  tab.click("New")
  tab.type("Title", "New")
  tab.reload()
  expect saved_titles(tab) == ["New", "Old"]

  for _ in 0..2 {
    tab.click("Tunes")
    tab.click("Delete this tune")
  }

  tab.reload()
  expect saved_titles(tab) == []
}

test "a songbook that can't be read is reported, and isn't written over" {
  area = each(test_tabs.TabStorageArea.local, :unsent)
  damaged = earlier_songbook.replace("treble", "tenor")
  warning = "Your saved tunes can’t be read, so they aren’t listed. They haven’t been erased."
  tab = open_tab("/")
  expect not tab.is_visible(warning)
  tab.store(area, "songbook", damaged)
  tab.reload()
  expect tab.is_visible(warning)
  tab.type("Title", "New")
  expect ["songbook", "songbook.unread"].any(name => tab.stored(area, name) == damaged)
}

test "a saved tune that's too long opens with all of its text, and can be deleted" {
  set_time_limit(120s)
  text = each("C64 ".repeat(1000), "C H ".repeat(25_000))
  tab = open_tab("/")
  tab.store(
    :unsent,
    "songbook",
    earlier_songbook.replace("C D", text).replace("four", "eight"),
    is_heard: false,
  )
  tab.reload()
  expect tab.is_visible(too_long) and tab.value(editor) == text
  tab.click("Tunes")
  tab.click("Delete this tune")
  expect saved_titles(tab) == [] and not tab.is_visible(too_long)
}
