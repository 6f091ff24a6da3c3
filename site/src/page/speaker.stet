// Makes the sound. It's a port so that tests can listen in.
import browser
import ../cues { Cue }

pub port Speaker {
  // Silences everything.
  reset()

  // Plays all of these, timed from now, with no more help from the page.
  play(all: [Cue])
}

const loudness = 0.3
const lead_seconds = 0.03
const attack_seconds = 0.012
const decay_seconds = 0.35
const release_seconds = 0.018
const fade_seconds = 10.0 * release_seconds

// The strength of each harmonic, from the constant term up, for a soft tone like a piano's.
const harmonics: List<F64> = [0.0, 1.0, 0.42, 0.2, 0.11, 0.04, 0.02]

// A browser allows sound only after a click or a key press, so this is made by the first reset.
var audio: AudioContext? = none

// All that's played after a reset goes through one bus, so that the next reset can fade it out.
var bus: GainNode? = none

// The audio thread works on every oscillator, even one that's waiting to start, and can't keep up
// with one for each note of a long tune. So a voice plays one note after another, and a tune has
// just enough voices for each note to fade before its voice is needed again.
data Voice { tone: OscillatorNode, volume: GainNode, free_at: F64 }

var voices: List<Voice> = []

pub data WebSpeaker {}

pub WebSpeaker is Speaker {
  fn reset(self) { replace_bus() }

  fn play(self, all: [Cue]) { schedule(all) }
}

fn replace_bus() {
  if @audio is none and window.supports("AudioContext") { @audio = AudioContext() }
  context = @audio else return
  wake(context)
  if @bus is some(last) {
    last.gain.set_target_at_time(0, context.current_time, release_seconds)
  }

  for voice in @voices { voice.tone.stop(context.current_time + fade_seconds) }
  @voices = []
  fresh = GainNode(context)
  fresh.connect(context.destination)
  @bus = fresh
}

// A phone suspends the audio after a call, or once its screen has been locked.
action wake(context: AudioContext) {
  restart if running

  // If the browser refuses, the next reset asks again.
  await context.resume() catch _ {}
}

fn schedule(all: [Cue]) {
  output = @bus else return
  wave = PeriodicWave(output.context, imag: harmonics)
  time_zero = output.context.current_time + lead_seconds
  var used = List<Voice>()
  for cue in all {
    frequency = cue.midi.map(cues.frequency) else continue
    (start, end) = (time_zero + seconds_in(cue.start), time_zero + seconds_in(cue.end))
    index = used.find_where(voice => voice.free_at <= start) else used.size
    if index == used.size { used.push(Voice(output, wave, frequency, start)) }
    used[index].strike(frequency, start, end)
  }

  for voice in used { voice.tone.stop(voice.free_at) }
  @voices.append(used)
}

fn seconds_in(time: Duration) -> F64 { F64(time.ms()) / 1000.0 }

fn Voice.new(output: GainNode, wave: PeriodicWave, frequency: F64, start: F64) -> Voice {
  tone = OscillatorNode(output.context, frequency: frequency, periodic_wave: wave)
  volume = GainNode(output.context, gain: 0)
  tone.connect(volume)
  volume.connect(output)
  tone.start(start)
  Voice { tone, volume, free_at: start }
}

// A note lets go a little early, so that a repeated note is heard twice.
fn Voice.strike(edit self, frequency: F64, start: F64, end: F64) {
  (gain, peak) = (@volume.gain, start + attack_seconds)
  @tone.frequency.set_value_at_time(frequency, start)
  gain.set_value_at_time(0, start)
  gain.linear_ramp_to_value_at_time(loudness, peak)
  gain.set_target_at_time(loudness / 3.0, peak, decay_seconds)
  gain.set_target_at_time(0, max(peak, end - 3.0 * release_seconds), release_seconds)
  @free_at = end + fade_seconds
}
