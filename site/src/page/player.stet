// Sounds the open song.
import ../cues { Cue }
import ../reading/lyrics { Turn }
import ./desk
import ./scrolling
import ./speaker { Speaker }

// A note that's clicked is cut off after this long.
const longest_sample = 1500ms

// The index of the score's step that's sounding.
var position = 0
pub live is_playing = play.running
live sounding = if @is_playing { desk.score?.played.get(@position) } else { none }

// The note that's picked out in both panes, and the verses that light up with it.
pub live lit = if @is_playing { @sounding?.note } else { desk.selected }
pub live turn = if @sounding is some(step) { desk.tune.turn_at(step) } else { Turn.all_verses }

// Starts at the first time that this note is played.
pub fn play_from(note: Int) {
  if desk.score?.first_step_at(note) is some(first) { play(first) }
}

action play(first: Int) {
  restart if running

  // The speaker isn't fed as the tune goes along, so drawing can't hold a note up.
  claim Speaker.play.calls.size <= 1

  score = desk.score else return
  all = cues.cues_from(score, first)
  Speaker.reset()
  began = Clock.monotonic()
  Speaker.play(all)
  for i, cue in all {
    // A note that ended while the page was busy isn't lit.
    time_left = cue.end - (Clock.monotonic() - began)
    if time_left <= 0s { continue }
    @position = first + i
    scrolling.bring_into_view(".lit_note")
    await sleep(time_left)
  }
}

pub fn stop() {
  if not @is_playing { return }
  play.stop()
  Speaker.reset()
}

pub fn toggle() {
  if @is_playing { stop() } else { play_from(0) }
}

task follow_tempo {
  restart on desk.song.tempo

  if @is_playing { play(@position) }
}

// A new meter can change which repeats are right.
task stop_when_edited {
  restart on desk.song.text, desk.song.clef, desk.tune.repeats, desk.score is none

  stop()
}

pub fn sound_note(index: Int) {
  play.stop()
  Speaker.reset()
  score = desk.score else return
  first = score.first_step_at(index) else return
  cue = cues.cues_from(score, first)[0]
  Speaker.play([Cue { ..cue, end: min(cue.end, longest_sample) }])
}
