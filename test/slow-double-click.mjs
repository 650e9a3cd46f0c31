#!/usr/bin/env node
// A player can set the system to take two slow clicks as a double click, which no page test can.
import assert from "node:assert/strict";
import { sleep, startBrowser } from "./support/chromium.mjs";
import { secondAnswer as twigs } from "./support/twigs.mjs";

const backToTheCellar = { x: 1244, y: 713 };

const browser = startBrowser("player");
const tab = await browser.openTab("/?cellar=2", { width: 1920, height: 950 });
await tab.lay(...twigs);
await tab.press("How to play");
for (const clickCount of [1, 2, 3]) {
  await tab.click(backToTheCellar, clickCount);
  await sleep(800);
  assert.equal(await tab.has("dialog, .draft"), false);
  assert.deepEqual(await tab.twigs(), twigs);
  assert.equal(await tab.has(`[aria-label="How to play"]:focus`), true);
}

// Both halves of a double click that begins on the cellar count.
await tab.click(backToTheCellar, 1);
assert.deepEqual(await tab.twigs(), twigs.slice(0, 2));
await tab.press("Undo");
await tab.click(backToTheCellar, 2);
assert.deepEqual(await tab.twigs(), twigs.slice(0, 2));
await browser.kill();
