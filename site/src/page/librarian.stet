// Opens and deletes tunes, and keeps the desk in step with the shelf. Nothing here overwrites a
// stored tune.
import page
import ../score { Score }
import ../song { Song }
import ../songbook { Entry }
import ./desk
import ./shelf

// After a crash, the browser may open the page on an old songbook, and put the latest one in its
// place a moment later. That wipes out a link's tune if it was stored in between, so it has to be
// stored again. But its being gone isn't enough to go by, as another tab may have edited or deleted
// it on purpose. So each link leaves a receipt in the songbook, which no tab ever removes. If the
// receipt has gone too, the whole songbook was replaced.
//
// This is set while the open tune is one that a link has just opened.
var receipt: Text? = none

fn open(entry: Entry) {
  desk.switch_to(entry)
  @receipt = none
}

// It's stored only once it's changed.
pub fn open_unstored(song: Song) { open(Entry { id: page.uuid(), song }) }

// This opens the stored copy, which may be newer than `entry`.
pub fn store_if_missing_and_open(entry: Entry) {
  shelf.add_if_missing(entry)
  open(shelf.latest())
}

// Returns false, and changes nothing, if the tune is too long.
pub fn store_link_and_open(shared: Song) -> Bool {
  plain = shared.with_plain_line_ends()
  _ = Score(plain) catch _ { return false }
  store_with_receipt_and_open(plain)
  true
}

fn store_with_receipt_and_open(shared: Song) {
  sent = Entry { id: page.uuid(), song: shared }
  shelf.add_from_link(sent)
  open(shelf.latest())
  @receipt = sent.id
}

pub fn delete_current() {
  shelf.remove(desk.current.id)
  open(shelf.latest())
}

task follow_outside_changes {
  run while shelf.outside_changes > 0
  restart on shelf.outside_changes

  if @receipt is some(id) and not shelf.has_receipt(id) {
    store_with_receipt_and_open(desk.song)
  } else if shelf.find(desk.current.id) is some(newer) {
    // Without this, the next key press here would save over what another tab has typed.
    desk.catch_up_with(newer)
  }
}
