// The song that's open, and the songbook that it's saved in.
import page
import storage
import ../examples
import ../reading/tune { Tune, read_tune_within_limit }
import ../score { Score }
import ../song { Song }
import ../songbook { Entry, Songbook }

// Earlier versions of the page kept the songbook here. It stands in until the first save.
live earlier_book = storage.slot("songbook", Songbook {})

// Of the areas, only :unsent outlasts a browser that's killed.
live book = storage.slot(
  "songbook",
  @earlier_book.value,
  area: :unsent,
  on.outside_change: follow_outside_change(),
)

pub live entries = @book.value.entries

pub live is_unreadable =
  @book.is_unreadable or (@book.found is none and @earlier_book.is_unreadable)

// An example or a blank tune joins the songbook only when it's first changed.
pub var current = latest()
pub live is_saved = @book.value.find(@current.id) is not none
pub live song = @current.song.with_plain_line_ends()

// A song that's too long has no score. Its text is still read, if that's within its own limit.
pub live score = score_of(@song)
pub live tune = @score?.tune else read_tune_within_limit(@song) else Tune {}

// This counts the times that the title or the text has been replaced, other than by typing. It's
// the key of their fields, since a browser would go on undoing its old edits in the new text.
pub var edition = 0

// This is set while the open tune is one that a link has just opened.
var receipt: Text? = none

// The selected note is the one at the caret, which is counted in bytes of the text.
var caret: Int? = none
pub live selected = if @caret is some(offset) { @tune.note_at(offset) } else { none }

pub fn move_caret(offset: Int) { @caret = offset }

// Opens a tune as it was last saved, and adds it to the songbook if it isn't there.
pub fn open(entry: Entry) {
  @book.change(it => it.keep(entry))
  show(latest())
}

fn show(entry: Entry) {
  @current = entry
  @edition += 1
  @caret = none
  @receipt = none
}

pub fn open_copy(original: Song) { show(Entry { id: page.uuid(), song: original }) }

// A tune that comes by a link is kept, though only once. Returns false if it's too long.
pub fn receive(shared: Song) -> Bool {
  plain = shared.with_plain_line_ends()
  if score_of(plain) is none { return false }
  open_link(plain)
  true
}

fn open_link(shared: Song) {
  sent = Entry { id: page.uuid(), song: shared }
  @book.change(it => it.receive(sent))
  show(latest())
  @receipt = sent.id
}

fn score_of(wanted: Song) -> Score? {
  Score(wanted) catch _ { return none }
}

pub fn revise(revised: Song) {
  // Trying an example at another speed isn't worth a copy of it.
  is_worth_saving = @is_saved or revised != Song { ..@song, tempo: revised.tempo }
  @current.song = revised
  if is_worth_saving { save() }
}

// For a change to the text that wasn't typed.
pub fn rewrite(rewritten: Song) {
  revise(rewritten)
  @edition += 1
}

fn save() {
  entry = @current
  @book.change(it => it.save(entry))
}

pub fn delete_current() {
  id = @current.id
  @book.change(it => it.remove(id))
  show(latest())
}

fn latest() -> Entry {
  @book.value.latest() else Entry { id: page.uuid(), song: examples.amazing_grace }
}

// What a crash took comes back a moment after the page opens, over any link that's been saved
// since. Unlike another tab's edit or deletion, that takes the link's receipt away.
fn follow_outside_change() {
  if @receipt is some(id) and not @book.value.receipts.has(id) {
    open_link(@song)
  } else {
    follow_other_tab()
  }
}

// Without this, the next key press here would save over what the other tab has typed.
fn follow_other_tab() {
  entry = @book.value.find(@current.id) else return
  if entry.song.title != @song.title or entry.song.text != @current.song.text { @edition += 1 }
  @current = entry
}
