// Sounds the open song.
import ../cues { Cue }
import ./desk
import ./scrolling
import ./speaker { Speaker }

// A note that's clicked is cut off after this long.
const longest_sample = 1500ms

// Notes go to the speaker this far ahead, so that a busy page doesn't disturb the rhythm.
const lookahead = 1s

var position = 0
pub live is_playing = play_from.running

// The note that's picked out in both panes.
pub live lit = if @is_playing { some(@position) } else { desk.selected }

pub action play_from(first: Int) {
  restart if running

  score = desk.score else return
  all = cues.cues_from(score, first)
  Speaker.reset()
  began = Clock.monotonic()
  var sent = 0
  for cue in all {
    while sent < all.size and all[sent].start < cue.end + lookahead {
      send(all[sent])
      sent += 1
    }

    @position = cue.note
    scrolling.bring_into_view(".lit_note")
    await sleep(max(cue.end - (Clock.monotonic() - began), 0s))
  }
}

pub fn stop() {
  if not @is_playing { return }
  play_from.stop()
  Speaker.reset()
}

pub fn toggle() {
  if @is_playing { stop() } else { play_from(0) }
}

task follow_tempo {
  restart on desk.song.tempo

  if @is_playing { play_from(@position) }
}

task stop_when_edited {
  restart on desk.song.text, desk.song.clef, desk.score is none

  stop()
}

pub fn sound_note(index: Int) {
  play_from.stop()
  Speaker.reset()
  score = desk.score else return
  cue = cues.cues_from(score, index).first() else return
  send(Cue { ..cue, end: min(cue.end, longest_sample) })
}

fn send(cue: Cue) {
  if cue.midi is some(midi) { Speaker.play(midi, cue.start, cue.end) }
}
