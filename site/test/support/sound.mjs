// Records the site's sound into memory, and measures a recording.
export const silence = 0.003;

// This runs in the page. It gives the site an audio context that renders into memory. The site's
// own calls to resume it are only counted, in `wakes`, so that just the test moves its clock.
export function fakeAudio(seconds, sampleRate) {
  const context = new OfflineAudioContext(1, seconds * sampleRate, sampleRate);
  const audio = { context, resume: context.resume.bind(context), wakes: 0 };
  context.resume = async () => void (audio.wakes += 1);
  window.AudioContext = function () {
    return context;
  };
  return audio;
}

// The measures for recordings at this rate. `from` and `to` are in seconds.
export function measuresAt(sampleRate) {
  const between = (samples, from, to) => samples.slice(from * sampleRate, to * sampleRate);
  const loudness = (samples, from, to) =>
    between(samples, from, to).reduce((most, sample) => Math.max(most, Math.abs(sample)), 0);
  return { between, loudness };
}
