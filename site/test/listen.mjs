#!/usr/bin/env node
// Records what the built site's real speaker plays, and measures its pitches and times.
import assert from "node:assert/strict";
import { withSite } from "./support/browser.mjs";
import { fakeAudio, measuresAt, silence } from "./support/sound.mjs";

const sampleRate = 32_000;
const { between, loudness } = measuresAt(sampleRate);

// This runs in the page. The audio's clock moves only between steps, so a slow machine records just
// what a fast one does.
async function record({ text, steps, seconds, sampleRate }) {
  const audio = fakeAudio(seconds, sampleRate);

  async function find(selector, words = "") {
    for (let tries = 0; tries < 3000; tries += 1) {
      await new Promise((resolve) => setTimeout(resolve, 20));
      const all = [...document.querySelectorAll(selector)];
      const found = all.find((element) => element.textContent.includes(words));
      if (found) return found;
    }
    throw new Error(`The page never showed ${selector} ${words}`);
  }

  for (const [selector, value] of [["textarea", text], ["input[type=range]", 120]]) {
    const field = await find(selector);
    field.value = value;
    field.dispatchEvent(new InputEvent("input", { bubbles: true }));
  }

  const pauses = steps.map((step) => audio.context.suspend(step.at));
  const rendered = audio.context.startRendering();
  for (const [i, step] of steps.entries()) {
    await pauses[i];
    (await find(...step.click)).dispatchEvent(new PointerEvent("click", { bubbles: true }));
    for (const shown of step.waitFor) await find(...shown);
    await audio.resume();
  }

  return { samples: [...(await rendered).getChannelData(0)], wakes: audio.wakes };
}

// A tone's period is the shortest delay after which its wave repeats.
function frequencyOf(wave) {
  const window = wave.slice(0, wave.length / 2);
  const power = window.reduce((sum, sample) => sum + sample ** 2, 0);
  const mismatch = (delay) =>
    window.reduce((sum, sample, i) => sum + (sample - wave[i + delay]) ** 2, 0) / power;
  let delay = 1;
  while (mismatch(delay) < 1) delay += 1;
  while (mismatch(delay) > 0.1 || mismatch(delay + 1) < mismatch(delay)) delay += 1;

  // The best delay lies between two samples, at the bottom of a parabola.
  const [before, best, after] = [delay - 1, delay, delay + 1].map(mismatch);
  return sampleRate / (delay + (before - after) / (2 * (before - 2 * best + after)));
}

// A semitone is 100 cents.
function expectTone(samples, hertz, start, end) {
  for (const time of [start + 0.08, end - 0.15]) {
    assert(loudness(samples, time, time + 0.08) > 0.05, `${hertz} Hz is missing at ${time} s`);
    const heard = frequencyOf(between(samples, time, time + 0.08));
    assert(Math.abs(1200 * Math.log2(heard / hertz)) < 5, `${hertz} Hz sounds as ${heard} Hz`);
  }

  const isStruck =
    loudness(samples, start, start + 0.03) > 4 * loudness(samples, start - 0.02, start);
  assert(isStruck, `${hertz} Hz doesn't begin at ${start} s`);
}

function expectSilence(samples, from, to) {
  assert(loudness(samples, from, to) < silence, `There's sound between ${from} and ${to} s`);
}

const play = [".transport button", "Play"];
const stop = [".transport button", "Stop"];
const note = (index) => [`[data-note='${index}']`];
const lit = (index) => [`.lit[data-note='${index}']`];

// A quarter lasts half a second, and sound begins 30 ms after its click.
await withSite(process.env.SITE, async (inPage) => {
  const listen = (text, seconds, steps) =>
    inPage(record, { text, steps, seconds, sampleRate }, { uses: [fakeAudio] });

  // This tune has a repeated note, a rest, a tie and both ends of the range.
  const { samples: tune } = await listen("A A R/ F#'2 C,, Bb/ B''/", 5, [
    { at: 1, click: play, waitFor: [stop, play] },
  ]);
  expectSilence(tune, 0, 1.02);
  expectTone(tune, 440, 1.03, 1.53);
  expectTone(tune, 440, 1.53, 2.03);
  expectSilence(tune, 2.08, 2.27);
  expectTone(tune, 739.99, 2.28, 3.28);
  expectTone(tune, 65.41, 3.28, 3.78);
  expectTone(tune, 466.16, 3.78, 4.03);
  expectTone(tune, 1975.53, 4.03, 4.28);
  expectSilence(tune, 4.33, 5);
  assert(loudness(tune, 0, 5) < 1, "The sound is loud enough to distort");

  // The speaker already has the later notes when Stop is pressed.
  const { samples: stopped } = await listen("C3 D/ E/ F64 G", 3, [
    { at: 1, click: play, waitFor: [stop] },
    { at: 2, click: stop, waitFor: [play] },
  ]);
  expectTone(stopped, 261.63, 1.03, 2);
  expectSilence(stopped, 2.1, 3);

  // A second click cuts the first note off.
  const { samples: clicked, wakes } = await listen("E8 G/", 3, [
    { at: 1, click: note(0), waitFor: [lit(0)] },
    { at: 1.5, click: note(1), waitFor: [lit(1)] },
  ]);
  expectTone(clicked, 329.63, 1.03, 1.5);
  expectTone(clicked, 392, 1.53, 1.78);
  expectSilence(clicked, 1.83, 3);
  assert.equal(wakes, 2, "Each click should wake audio that a phone has suspended");
});
