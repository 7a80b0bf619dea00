#!/usr/bin/env node
// The browser's Back and Forward bring a page back from a cache, with its vars as they were.
import assert from "node:assert/strict";
import { runTests } from "./lib/chromium.mjs";

// The card's moves and crossings, and the hint's fraction.
async function roundOn(tab) {
  if ((await tab.texts(".hint")).length === 0) await tab.click("Hint");
  const figures = (await tab.texts(".ticket dd")).map(Number);
  const label = await tab.run(() => document.querySelector(".fraction").ariaLabel);
  return [label.replace("The fraction is ", ""), figures[0], figures.at(-1)];
}

await runTests({
  async "Back finds the workshop as it was last left, and a move adds to that"(tab) {
    await tab.visit("/");
    await tab.click("Tie your own");
    await tab.play("TT");
    await tab.visit("/?tangle=TTT");
    await tab.click("Tie your own");
    await tab.play("RTTTRT");
    await tab.back();
    assert(await tab.isFromCache());
    assert.deepEqual(await roundOn(tab), ["3/5", 8, 6]);
    await tab.play("T");
    await tab.reload();
    assert.deepEqual(await roundOn(tab), ["8/5", 9, 7]);
  },

  async "Back and Forward find an order as it was last left, and the scores as they are"(tab) {
    await tab.visit("/");
    await tab.click("Mandu");
    await tab.play("R");
    await tab.visit("/?tangle=TTT");
    await tab.click("Mandu");
    await tab.play("TRT");
    await tab.back();
    assert.deepEqual(await roundOn(tab), ["−1", 4, 4]);
    await tab.click("Undo");
    await tab.forward();
    assert.deepEqual(await roundOn(tab), ["−2", 3, 3]);
    await tab.play("TT");
    assert.deepEqual(await roundOn(tab), ["0", 5, 5]);
    await tab.back();
    assert(await tab.isFromCache());
    assert.deepEqual(await tab.texts(".total"), ["3 of 36 dumplings"]);
    await tab.click("Mandu");
    assert.deepEqual(await roundOn(tab), ["2", 0, 2]);
  },
});
