#!/usr/bin/env node
// However long the page takes to draw, every note sounds on time, and the highlight catches up.
import assert from "node:assert/strict";
import { withSite } from "./support/browser.mjs";
import { missedNotes, sampleRate, samplesIn, scales } from "./support/scales.mjs";
import { fakeAudio, measuresAt, silence } from "./support/sound.mjs";

const { loudness } = measuresAt(sampleRate);

// This runs in the page. The sound is rendered into memory as fast as it can be, so the page gets no
// time to add to what it handed over when Play was pressed.
async function recordAtOnce({ notes, seconds, sampleRate }) {
  const { context } = fakeAudio(seconds, sampleRate);
  while (document.querySelectorAll(".note").length !== notes) {
    await new Promise((resolve) => setTimeout(resolve, 20));
  }
  document.querySelector(".transport button").click();
  const samples = (await context.startRendering()).getChannelData(0);
  return new Uint8Array(samples.buffer).toBase64();
}

// So does this. It holds the page up for each of `stalls`, in seconds, and gives the next note to be
// lit, along with the least and the most time that the tune can have been playing by then.
async function lightsAfter({ notes, stalls }) {
  const now = () => performance.now() / 1000;
  const lit = () => Number(document.querySelector(".note.lit")?.dataset.note ?? -1);
  const pause = () => new Promise((resolve) => setTimeout(resolve, 5));
  while (document.querySelectorAll(".note").length !== notes) await pause();
  const beforePlay = now();
  document.querySelector(".transport button").click();
  const afterPlay = now();

  const seen = [];
  for (const stall of stalls) {
    await pause();
    const [last, end] = [lit(), now() + stall];
    while (now() < end);
    const note = await new Promise((resolve) => {
      const watched = { subtree: true, attributeFilter: ["class"] };
      new MutationObserver(() => lit() !== last && resolve(lit())).observe(document.body, watched);
    });
    seen.push({ note, least: end - afterPlay, most: now() - beforePlay });
  }
  return seen;
}

await withSite(process.env.SITE, async (inPage) => {
  for (const tune of [scales(250, 220), scales(64, 140), scales(3, 40)]) {
    // Sound begins 30 ms after its click.
    const end = 0.03 + tune.notes * tune.noteSeconds;
    const wanted = { notes: tune.notes, seconds: Math.ceil(end + 1), sampleRate };
    const options = { link: tune.link, uses: [fakeAudio] };
    const samples = samplesIn(await inPage(recordAtOnce, wanted, options));
    assert.equal(missedNotes(samples, 0.03, tune).length, 0, "Notes weren't heard on time");
    assert(loudness(samples, end + 0.05, end + 1) < silence, "The sound goes on after its end");
  }

  const { link, notes, noteSeconds } = scales(128, 220);
  const stalls = [0.2, 3, 0.5, 1];
  for (const { note, least, most } of await inPage(lightsAfter, { notes, stalls }, { link })) {
    assert(least < (note + 1) * noteSeconds, `Note ${note} is lit after it has ended`);
    assert(note * noteSeconds < most + 0.002, `Note ${note} is lit before it begins`);
  }
});
