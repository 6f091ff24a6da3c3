// The song that's open, and what's worked out from it.
import ../examples
import ../score { Score }
import ../song { Song }

pub var song = examples.amazing_grace
pub live score = Score(@song)

// The selected note is the one at the caret, which is counted in bytes of the text.
var caret: Int? = none
pub live selected = if @caret is some(offset) { @score.tune.note_at(offset) } else { none }

pub fn move_caret(offset: Int) { @caret = offset }

pub fn revise(revised: Song) { @song = revised }
