// A long, quick tune, and a way to tell from a recording which of its notes were heard on time.
import { linkTo } from "./browser.mjs";
import { measuresAt } from "./sound.mjs";

const line = "C/4 D/4 E/4 F/4 G/4 A/4 B/4 C'/4 D'/4 C'/4 B/4 A/4 G/4 F/4 E/4 D/4\n";
const scale = [261.63, 293.66, 329.63, 349.23, 392, 440, 493.88, 523.25, 587.33];
const pitches = [...scale, ...scale.slice(1, -1).reverse()];

export const sampleRate = 8000;
const { between, loudness } = measuresAt(sampleRate);

export function scales(lines, tempo) {
  const link = linkTo({ text: line.repeat(lines), tempo });
  return { link, notes: lines * pitches.length, noteSeconds: 15 / tempo };
}

// A recording leaves the page as base64, since a list of millions of numbers takes too long.
export const samplesIn = (base64) =>
  new Float32Array(new Uint8Array(Buffer.from(base64, "base64")).buffer);

function strengthOf(wave, hertz) {
  const turn = (2 * Math.PI * hertz) / sampleRate;
  const along = (shape) => wave.reduce((sum, sample, i) => sum + sample * shape(turn * i), 0);
  return Math.hypot(along(Math.sin), along(Math.cos));
}

// The indexes of the notes that aren't struck within 12 ms of their time, at their own pitch.
export function missedNotes(samples, start, { notes, noteSeconds }) {
  return [...Array(notes).keys()].filter((note) => {
    const time = start + note * noteSeconds;
    const struck = loudness(samples, time, time + 0.02);
    if (struck < 0.1 || struck < 4 * loudness(samples, time - 0.012, time - 0.004)) return true;
    const strengths = scale.map((hertz) => strengthOf(between(samples, time, time + 0.05), hertz));
    return scale[strengths.indexOf(Math.max(...strengths))] !== pitches[note % pitches.length];
  });
}
