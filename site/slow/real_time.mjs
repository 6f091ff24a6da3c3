#!/usr/bin/env node
// Plays long, quick tunes in real time, and records the browser's own audio thread. It takes about
// nine minutes, and needs a machine that's doing nothing else.
//
//     stet build && SITE=site/tmp/site site/slow/real_time.mjs
import assert from "node:assert/strict";
import { withSite } from "../test/support/browser.mjs";
import { missedNotes, sampleRate, samplesIn, scales } from "../test/support/scales.mjs";
import { silence } from "../test/support/sound.mjs";

// This runs in the page. It presses Play, listens for `seconds`, and presses Stop if that's there.
async function record({ notes, seconds, sampleRate }) {
  const sleep = (time) => new Promise((resolve) => setTimeout(resolve, 1000 * time));
  while (document.querySelectorAll(".note").length !== notes) await sleep(0.1);
  const context = new AudioContext({ sampleRate: 6 * sampleRate });
  const recorder = `registerProcessor("recorder", class extends AudioWorkletProcessor {
    kept = new Float32Array(${Math.ceil(seconds + 20) * sampleRate});
    constructor() { super(); this.port.onmessage = () => this.port.postMessage(this.kept); }
    process([[heard = []]]) {
      for (let i = 0; i < heard.length; i += 1) this.kept[((currentFrame + i) / 6) | 0] = heard[i];
      return true;
    }
  })`;
  await context.audioWorklet.addModule(
    URL.createObjectURL(new Blob([recorder], { type: "text/javascript" })),
  );
  const ear = new AudioWorkletNode(context, "recorder");
  ear.connect(context.destination);
  Object.defineProperty(context, "destination", { value: ear });
  window.AudioContext = function () {
    return context;
  };

  document.querySelector("textarea").focus();
  await sleep(2);
  const button = document.querySelector(".transport button");
  const [began, pressed] = [performance.now(), context.currentTime];
  const elapsed = () => (performance.now() - began) / 1000;
  button.click();

  // Each of these is a time, and the note that was lit then.
  const highlights = [];
  while (elapsed() < seconds) {
    await sleep(Math.min(0.25, seconds - elapsed()));
    const lit = document.querySelector(".note.lit");
    if (lit) highlights.push([elapsed(), Number(lit.dataset.note)]);
  }

  const wasPlaying = button.textContent.includes("Stop");
  if (wasPlaying) button.click();
  await sleep(2);
  const drift = elapsed() - (context.currentTime - pressed);
  ear.port.postMessage(null);
  const { data } = await new Promise((resolve) => (ear.port.onmessage = resolve));
  const recording = new Uint8Array(data.buffer).toBase64();
  return { recording, pressed, drift, highlights, wasPlaying };
}

async function listen(lines, tempo, slowdown, stopAt) {
  const tune = scales(lines, tempo);
  const length = tune.notes * tune.noteSeconds;
  const seconds = stopAt ?? length + 2;
  const [width, height] = slowdown === 1 ? [1440, 900] : [390, 800];
  const setUp = {
    "Emulation.setDeviceMetricsOverride": { width, height, deviceScaleFactor: 0, mobile: false },
    "Page.setBypassCSP": { enabled: true },
    "Emulation.setCPUThrottlingRate": { rate: slowdown },
  };

  await withSite(process.env.SITE, async (inPage) => {
    const { recording, pressed, drift, highlights, wasPlaying } = await inPage(
      record,
      { notes: tune.notes, seconds, sampleRate },
      { link: tune.link, setUp },
    );
    const samples = samplesIn(recording);
    const start = samples.findIndex((sample) => Math.abs(sample) > silence) / sampleRate;
    const due = stopAt ? Math.floor((stopAt - 0.5) / tune.noteSeconds) : tune.notes;
    const missed = missedNotes(samples, start, { ...tune, notes: due });
    const lag = Math.max(...highlights.map(([at, note]) => Math.abs(at - note * tune.noteSeconds)));
    const end = samples.findLastIndex((sample) => Math.abs(sample) > silence) / sampleRate;
    const overrun = end - (stopAt ? pressed + stopAt : start + length);
    const figures = Object.entries({ wait: start - pressed, lag, overrun, drift });
    console.log(
      `${lines} lines at ${tempo}, ${slowdown}x slower: heard ${due - missed.length} of ${due},`,
      figures.map(([name, time]) => `${name} ${time.toFixed(2)} s`).join(", "),
    );

    assert.deepEqual(missed.slice(0, 10), [], "These notes weren't heard on time");
    assert(start - pressed < 0.5 && Math.abs(drift) < 0.5, "The sound is behind the clock");
    assert(highlights.length > seconds && lag < 1, "The highlight is behind the sound");
    assert.equal(wasPlaying, stopAt !== undefined);
    assert(overrun < 0.5, "The sound goes on after its end");
  });
}

await listen(250, 220, 4, 30);
await listen(250, 220, 1, 30);
await listen(64, 140, 4, 30);
await listen(250, 220, 1);
await listen(64, 140, 4);
