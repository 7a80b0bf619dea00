#!/usr/bin/env node
// The page has to fit a narrow screen, even when the browser's font size is large.
import assert from "node:assert/strict";
import { runTests } from "./lib/chromium.mjs";

// The text of each match that isn't all within the screen's width.
function offScreen(tab, selector) {
  return tab.run((selector) => [...document.querySelectorAll(selector)].filter((element) => {
    const { left, right } = element.getBoundingClientRect();
    return left < 0 || right > document.documentElement.clientWidth;
  }).map((element) => element.textContent), selector);
}

await runTests({
  async "Zongzi's figures, the moves and Play on from here fit a phone with large text"(tab) {
    for (const [fontSize, width] of [[24, 390], [24, 360], [16, 280]]) {
      await tab.visit("/");
      await tab.setScreen(fontSize, width, 700);
      assert.equal(await tab.run(() => getComputedStyle(document.documentElement).fontSize), `${fontSize}px`);
      await tab.click("Zongzi");
      assert.deepEqual(await tab.texts(".ticket dd"), ["0", "15", "9"]);
      assert.deepEqual(await offScreen(tab, ".ticket dt, .ticket dd, .move"), []);
      await tab.play("TT");
      await tab.click("Look back");
      assert.deepEqual(await offScreen(tab, ".look-back button"), []);
      await tab.click("Play on from here");
      await tab.click("Start over");
    }
  },
});
