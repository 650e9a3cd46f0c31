#!/usr/bin/env node
// A player can set the system to take two slow clicks as a double click, and can click three times
// in a row. No page test can do either.
import assert from "node:assert/strict";
import { sleep, startBrowser } from "./support/chromium.mjs";
import { secondAnswer as twigs } from "./support/twigs.mjs";

const backToTheCellar = { x: 1244, y: 713 };

const browser = startBrowser("player");
const tab = await browser.openTab("/?cellar=2", { width: 1920, height: 950 });
await tab.lay(...twigs);
await tab.press("How to play");
for (const clickCount of [1, 2, 3]) {
  await tab.click(backToTheCellar, clickCount);
  await sleep(800);
  assert.equal(await tab.has("dialog, .draft"), false);
  assert.deepEqual(await tab.twigs(), twigs);
  assert.equal(await tab.has(`[aria-label="How to play"]:focus`), true);
}

// Both halves of a double click that begins on the cellar count.
await tab.click(backToTheCellar, 1);
assert.deepEqual(await tab.twigs(), twigs.slice(0, 2));
await tab.press("Undo");
await tab.click(backToTheCellar, 2);
assert.deepEqual(await tab.twigs(), twigs.slice(0, 2));

// Clicks the button that has this label, as one of a run of quick clicks.
async function clickButton(label, clickCount) {
  const middle = await tab.run(label => {
    const button = [...document.querySelectorAll("button")].find(it => it.textContent === label);
    const { x, y, width, height } = button.getBoundingClientRect();
    return { x: x + width / 2, y: y + height / 2 };
  }, label);
  await tab.click(middle, clickCount);
}

// Only the second click of a run is kept from Do it, but the main button takes none after the first.
for (const _ of ["counts", "rings a peg"]) await tab.press("Hint");
await clickButton("Hint", 1);
await clickButton("Do it", 2);
assert.deepEqual(await tab.twigs(), twigs.slice(0, 2));
await clickButton("Do it", 3);
assert.equal((await tab.twigs()).length, 3);

await clickButton("Let her walk", 1);
for (const clickCount of [2, 3]) await clickButton("Skip to the end", clickCount);
assert.deepEqual(await tab.texts(".report strong"), ["She's on her way…"]);
await browser.kill();
