#!/usr/bin/env node
// All that a tab missed, while it was frozen or kept for the Back button, is one step for Undo.
import assert from "node:assert/strict";
import { otherSite, sleep, startBrowser, until } from "./support/chromium.mjs";
import { secondAnswer as twigs } from "./support/twigs.mjs";

async function undoAfter(profile, { leave, comeBack, left }) {
  const browser = startBrowser(profile);
  const first = await browser.openTab("/?cellar=2");
  await first.lay(twigs[0]);

  // Chromium doesn't keep a page for Back while it's still writing to disk.
  await sleep(3000);
  await leave(first);
  const second = await browser.openTab("/?cellar=2");
  for (const twig of twigs.slice(1)) {
    await second.lay(twig);
    await sleep(1000);
  }

  await comeBack(first);
  await first.send("Page.bringToFront");
  await until(async () => (await first.twigs()).length === 3);
  await first.press("Undo");
  assert.deepEqual(await first.twigs(), twigs.slice(0, left), profile);
  await first.press("Redo");
  assert.deepEqual(await first.twigs(), twigs, profile);
  await browser.kill();
}

await undoAfter("back", {
  leave: tab => tab.send("Page.navigate", { url: otherSite }),
  async comeBack(tab) {
    const { currentIndex, entries } = await tab.send("Page.getNavigationHistory");
    await tab.send("Page.navigateToHistoryEntry", { entryId: entries[currentIndex - 1].id });
    await sleep(1000);
  },
  left: 1,
});

await undoAfter("frozen", {
  leave: tab => tab.send("Page.setWebLifecycleState", { state: "frozen" }),
  comeBack: tab => tab.send("Page.setWebLifecycleState", { state: "active" }),
  left: 1,
});

await undoAfter("hidden", { leave() {}, comeBack() {}, left: 2 });
