// The song that's open, and what's worked out from it.
import ../examples
import ../score { Score }
import ../song { Song }

pub var song = examples.amazing_grace
pub live score = Score(@song)

pub fn revise(revised: Song) { @song = revised }
