// The tunes that a person has made, as they're kept in the browser.
import json { Json }
import ./song { Song }

pub data Entry { key id: Text, song: Song }
Entry is Json

// The newest entry is first.
pub data Songbook { entries: List<Entry> = [], last_opened: Text = "" }
Songbook is Json

pub fn Songbook.find(self, id: Str) -> Entry? { @entries.first_where(entry => entry.id == id) }

// The entry to show when the page opens.
pub fn Songbook.latest(self) -> Entry? { @find(@last_opened) else try @entries.first() }

pub fn Songbook.save(edit self, saved: Entry) {
  claim @entries.has(saved) and @latest() == saved
  claim every other in old @entries { other.id == saved.id or @entries.has(other) }

  @last_opened = saved.id
  match @entries.find_where(entry => entry.id == saved.id) {
    some(index) => @entries[index] = saved
    none => @entries.insert(0, saved)
  }
}

// Makes this tune the latest, and adds it if it isn't here.
pub fn Songbook.keep(edit self, opened: Entry) {
  // The caller's copy may be an old one, so no saved tune is changed, not even this one.
  claim every other in old @entries { @entries.has(other) }
  claim @latest() == ((old self).find(opened.id) else opened)

  @last_opened = opened.id
  if @find(opened.id) is none { @entries.insert(0, opened) }
}

pub fn Songbook.remove(edit self, id: Str) {
  claim @find(id) is none
  claim every other in old @entries { other.id == id or @entries.has(other) }

  @entries.retain(entry => entry.id != id)
}
