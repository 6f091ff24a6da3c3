// The tunes that a person has made, as they're kept in the browser.
import json { Json }
import ./song { Song }

pub data Entry { key id: Text, song: Song }
Entry is Json

// The newest entry is first. page/librarian.stet says what the receipts are for.
pub data Songbook { entries: List<Entry> = [], last_opened: Text = "", receipts: List<Text> = [] }
Songbook is Json

pub fn Songbook.find(self, id: Str) -> Entry? { @entries.first_where(entry => entry.id == id) }

// The entry to show when the page opens.
pub fn Songbook.latest(self) -> Entry? { @find(@last_opened) else try @entries.first() }

// Makes this tune the latest, in place of any that has its id.
pub fn Songbook.add_or_overwrite(edit self, saved: Entry) {
  claim @entries.has(saved) and @latest() == saved
  claim every other in old @entries { other.id == saved.id or @entries.has(other) }

  @last_opened = saved.id
  match @entries.find_where(entry => entry.id == saved.id) {
    some(index) => @entries[index] = saved
    none => @entries.insert(0, saved)
  }
}

// Makes this tune the latest, and adds it if it isn't here.
pub fn Songbook.add_if_missing(edit self, opened: Entry) {
  // The caller's copy may be an old one, so no saved tune is changed, not even this one.
  claim every other in old @entries { @entries.has(other) }
  claim @latest() == ((old self).find(opened.id) else opened)

  @last_opened = opened.id
  if @find(opened.id) is none { @entries.insert(0, opened) }
}

// Adds a link's tune, unless the same song is here already. Its id is new, and is the receipt.
pub fn Songbook.add_from_link(edit self, sent: Entry) {
  claim every other in old @entries { @entries.has(other) }
  claim @receipts == old @receipts + [sent.id]
  claim if (old self).find(sent.id) is none {
    @entries.has(sent)
      != any other in old @entries { other.song.with_plain_line_ends() == sent.song }
  }

  @receipts.push(sent.id)
  same = @entries.first_where(entry => entry.song.with_plain_line_ends() == sent.song)
  @add_if_missing(same else sent)
}

pub fn Songbook.remove(edit self, id: Str) {
  claim @find(id) is none
  claim every other in old @entries { other.id == id or @entries.has(other) }

  @entries.retain(entry => entry.id != id)
}
