#!/usr/bin/env node
// Types in the built site, kills the browser, and looks for that typing again, with and without
// a link to open.
import assert from "node:assert/strict";
import { setTimeout as sleep } from "node:timers/promises";
import { linkTo, withSite } from "./support/browser.mjs";

// This runs in the page.
async function typeTitle(title) {
  let field;
  while (!(field = document.querySelector(".settings input"))) {
    await new Promise((resolve) => setTimeout(resolve, 20));
  }
  field.value = title;
  field.dispatchEvent(new InputEvent("input", { bubbles: true }));
}

// So does this. What a crash took comes back a moment after the page opens.
async function tunesListedWith(title) {
  let titles = [];
  for (let tries = 0; tries < 1000 && !titles.includes(title); tries += 1) {
    await new Promise((resolve) => setTimeout(resolve, 20));
    document.querySelector("[aria-label=Tunes][aria-expanded=false]")?.click();
    titles = [...document.querySelectorAll("[role=menuitemradio]")].map((item) => item.textContent);
  }
  return titles;
}

async function afterCrash(steps) {
  await withSite(process.env.SITE, async (inPage, crash) => {
    await inPage(typeTitle, "Mine", { staysOpen: true });

    // Left to itself, Chromium waits at least five seconds before it writes local storage to disk.
    await sleep(3500);
    await crash();
    await steps(inPage);
  });
}

await afterCrash(async (inPage) => {
  assert.deepEqual(await inPage(tunesListedWith, "Mine"), ["Mine"]);
});

await afterCrash(async (inPage) => {
  const link = linkTo({ title: "Sent", text: "C D" });
  await inPage(tunesListedWith, "Mine", { link, staysOpen: true });
  assert.deepEqual(await inPage(tunesListedWith, "Sent"), ["Sent", "Mine"]);
});
