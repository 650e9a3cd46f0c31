#!/usr/bin/env node
// What's five seconds old outlasts a browser that's killed.
import assert from "node:assert/strict";
import { sleep, startBrowser, until } from "./support/chromium.mjs";
import { asSaved, secondAnswer as twigs } from "./support/twigs.mjs";

async function crash(browser, profile) {
  await sleep(5000);
  await browser.kill();
  return startBrowser(profile);
}

// The floor comes to have these twigs, as if it had opened with them.
async function expectRecovered(tab, wanted) {
  await until(async () => (await tab.twigs()).join() === wanted.join());
  assert.deepEqual(await tab.twigs(), wanted);
  assert.deepEqual(await tab.texts(".report span"), ["Drag between two pegs, or tap each in turn."]);
  assert.deepEqual((await tab.texts(".tools :disabled")).slice(0, 2), ["Undo", "Redo"]);
}

async function solved(tab) {
  await tab.press("Cellars");
  return tab.texts("a.solved .name");
}

// Chromium writes its first change after five seconds, and then waits a minute.
async function twigsAndAWin() {
  let browser = startBrowser("winner");
  let tab = await browser.openTab("/?cellar=2");
  await tab.lay(twigs[0]);
  for (const twig of twigs.slice(1)) {
    await sleep(6000);
    await tab.lay(twig);
  }

  await tab.press("Let her walk");
  await tab.press("Skip to the end");
  browser = await crash(browser, "winner");
  tab = await browser.openTab("/?cellar=2");
  await expectRecovered(tab, twigs);
  assert.deepEqual(await solved(tab), ["2. Stepping stones"]);
  await browser.kill();
}

// A browser that's restarted may open several tabs at once.
async function aClearInTwoTabs() {
  let browser = startBrowser("tidier");
  const tab = await browser.openTab("/?cellar=2");
  await tab.lay(...twigs);
  await sleep(6000);
  await tab.press("Clear");
  browser = await crash(browser, "tidier");
  const tabs = await Promise.all([1, 2].map(() => browser.openTab("/?cellar=2")));
  for (const tab of tabs) await expectRecovered(tab, []);

  await tabs[1].lay(twigs[0]);
  await until(() => tabs[0].has(".twig"));
  assert.deepEqual(await tabs[0].texts(".report span"), ["The twigs were moved in another tab."]);
  await browser.kill();
}

// The earlier page's first save reaches the disk, but its second hasn't when this page opens.
async function justAfterTheEarlierPage(profile, added) {
  let browser = startBrowser(profile);
  let tab = await browser.openTab("/elsewhere");
  const save = visits =>
    tab.run(text => localStorage.setItem("one-feeler", text), JSON.stringify({ visits }));
  const [first, second] = twigs.map(asSaved);
  await save([{ depth: 2, twigs: [first] }]);
  await sleep(6000);
  await save([{ depth: 1, is_solved: true }, { depth: 2, twigs: [first, second] }]);
  tab = await browser.openTab("/?cellar=2");
  await tab.lay(...added);
  for (const _ of ["once", "again"]) {
    browser = await crash(browser, profile);
    tab = await browser.openTab("/?cellar=2");
    await expectRecovered(tab, [...twigs.slice(0, 2), ...added]);
    assert.deepEqual(await solved(tab), ["1. The jam jar"]);
  }

  await browser.kill();
}

await Promise.all([twigsAndAWin(), aClearInTwoTabs()]);
await Promise.all([justAfterTheEarlierPage("idle", []), justAfterTheEarlierPage("busy", [twigs[2]])]);
