// Sounds the open song.
import ../cues { Cue }
import ./desk
import ./speaker { Speaker }

// A note that's clicked is cut off after this long.
const longest_sample = 1500ms

pub fn sound_note(index: Int) {
  Speaker.reset()
  cue = cues.cues_from(desk.score, index).first() else return
  send(Cue { ..cue, end: min(cue.end, longest_sample) })
}

fn send(cue: Cue) {
  if cue.midi is some(midi) { Speaker.play(midi, cue.start, cue.end) }
}
