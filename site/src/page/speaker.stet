// Makes the sound. It's a port so that tests can listen in.
import browser
import ../cues

pub port Speaker {
  // Silences everything, and starts the clock that `play` goes by.
  reset()
  play(midi: Int, start: Duration, end: Duration)
}

const loudness = 0.3
const lead_seconds = 0.03
const attack_seconds = 0.012
const decay_seconds = 0.35
const release_seconds = 0.018

// The strength of each harmonic, from the constant term up, for a soft tone like a piano's.
const harmonics: List<F64> = [0.0, 1.0, 0.42, 0.2, 0.11, 0.04, 0.02]

// A browser allows sound only after a click or a key press, so this is made by the first reset.
var audio: AudioContext? = none

// All that's played after a reset goes through one bus, so that the next reset can fade it out.
var bus: GainNode? = none
var time_zero = 0.0

pub data WebSpeaker {}

pub WebSpeaker is Speaker {
  fn reset(self) { replace_bus() }

  fn play(self, midi: Int, start: Duration, end: Duration) {
    output = speaker.bus else return
    strike(output, cues.frequency(midi), audio_time(start), audio_time(end))
  }
}

fn replace_bus() {
  if @audio is none and window.supports("AudioContext") { @audio = AudioContext() }
  context = @audio else return
  wake(context)
  if @bus is some(last) {
    last.gain.set_target_at_time(0, context.current_time, release_seconds)
  }

  fresh = GainNode(context)
  fresh.connect(context.destination)
  @bus = fresh
  @time_zero = context.current_time + lead_seconds
}

// A phone suspends the audio after a call, or once its screen has been locked.
action wake(context: AudioContext) {
  restart if running

  // If the browser refuses, the next reset asks again.
  await context.resume() catch _ {}
}

fn audio_time(since_reset: Duration) -> F64 { @time_zero + F64(since_reset.ms()) / 1000.0 }

// A note lets go a little early, so that a repeated note is heard twice.
fn strike(output: GainNode, frequency: F64, start: F64, end: F64) {
  wave = PeriodicWave(output.context, imag: harmonics)
  tone = OscillatorNode(output.context, frequency: frequency, periodic_wave: wave)
  volume = GainNode(output.context, gain: 0)
  peak = start + attack_seconds
  volume.gain.set_value_at_time(0, start)
  volume.gain.linear_ramp_to_value_at_time(loudness, peak)
  volume.gain.set_target_at_time(loudness / 3.0, peak, decay_seconds)
  volume.gain.set_target_at_time(0, max(peak, end - 3.0 * release_seconds), release_seconds)
  tone.connect(volume)
  volume.connect(output)
  tone.start(start)
  tone.stop(end + 10.0 * release_seconds)
}
