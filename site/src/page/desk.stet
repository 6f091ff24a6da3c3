// The tune that's open, and the caret in its text. librarian.stet decides which tune that is.
import ../reading/tune { Tune, read_tune_within_limit }
import ../score { Score }
import ../song { Song }
import ../songbook { Entry }
import ./shelf

// An example or a blank tune joins the songbook only when it's first changed.
pub var current = shelf.latest()
pub live is_saved = shelf.find(@current.id) is not none
pub live song = @current.song.with_plain_line_ends()

// A song that's too long has no score. Its text is still read, if that's within its own limit.
pub live score = score_of(@song)
pub live tune = @score?.tune else read_tune_within_limit(@song) else Tune {}

// This counts the times that the title or the text has been replaced, other than by typing. It's
// the key of their fields, since a browser would go on undoing its old edits in the new text.
pub var edition = 0

// The selected note is the one at the caret, which is counted in bytes of the text.
var caret: Int? = none
pub live selected = if @caret is some(offset) { @tune.note_at(offset) } else { none }

pub fn move_caret(offset: Int) { @caret = offset }

fn score_of(wanted: Song) -> Score? {
  Score(wanted) catch _ { return none }
}

// Changes the open tune, and overwrites its stored copy.
pub fn revise(revised: Song) {
  // Trying an example at another speed isn't worth a copy of it.
  is_worth_saving = @is_saved or revised != Song { ..@song, tempo: revised.tempo }
  @current.song = revised
  if is_worth_saving { shelf.add_or_overwrite(@current) }
}

// The same, for a change to the text that wasn't typed.
pub fn rewrite(rewritten: Song) {
  revise(rewritten)
  @edition += 1
}

// Puts another tune on the desk, and stores nothing.
pub fn switch_to(entry: Entry) {
  @current = entry
  @edition += 1
  @caret = none
}

// Takes up a newer copy of the open tune, and stores nothing.
pub fn catch_up_with(newer: Entry) {
  if newer.song.title != @song.title or newer.song.text != @current.song.text { @edition += 1 }
  @current = newer
}
