#!/usr/bin/env node
// The browser's Back and Forward bring a page back from a cache, with its vars as they were.
import assert from "node:assert/strict";
import { runTests } from "./lib/chromium.mjs";

// The ticket's moves and crossings, and the hint's fraction.
async function roundOn(tab) {
  if ((await tab.texts(".hint")).length === 0) await tab.click("Hint");
  const figures = (await tab.texts(".ticket dd")).map(Number);
  const label = await tab.run(() => document.querySelector(".fraction").ariaLabel);
  return [label.replace("The fraction is ", ""), figures[0], figures.at(-1)];
}

// A plain model of one tab. It has the moves that each round was last left with, as T and R.
const setups = { Shumai: "TTRTRT", Jiaozi: "T", Gyoza: "RTT", Momo: "TTRT", Mandu: "TT", "Your own recipe": "" };
const choices = ["Shumai", "Jiaozi", "Momo", "Tie your own"];
const resume = "Resume the special";
const links = ["/", "/?tangle=T", "/?tangle=TTR"];

class Model {
  left = new Map();
  best = {};

  open(title, link) {
    this.isSpecial = !(title in setups);
    this.name = this.isSpecial ? link : title;
    this.setup = setups[title] ?? link.replace("?tangle=", "");
    this.moves = this.left.get(this.name) ?? "";
  }

  fraction() {
    let [top, bottom] = [0, 1];
    for (const letter of this.setup + this.moves) {
      [top, bottom] = letter === "T" ? [top + bottom, bottom] : [-bottom, top];
    }

    if (bottom === 0) return "1/0";
    const sign = top * bottom < 0 ? "−" : "";
    return sign + Math.abs(top) + (Math.abs(bottom) === 1 ? "" : `/${Math.abs(bottom)}`);
  }

  isFinished() { return this.setup !== "" && this.fraction() === "0"; }
  hasSpecial() { return links.some((link) => this.left.get(link.slice(1))); }
  round() { return [this.fraction(), this.moves.length, (this.setup + this.moves).split("T").length - 1]; }

  leaveWith(moves) {
    this.moves = moves;
    if (this.isSpecial) for (const link of links) this.left.delete(link.slice(1));
    this.left.set(this.name, this.isFinished() ? "" : moves);
    if (this.isFinished() && !this.isSpecial) {
      const dish = this.name.toLowerCase();
      this.best[dish] = Math.min(moves.length, this.best[dish] ?? Infinity);
    }
  }
}

async function wander(tab, seed) {
  const pick = (list) => list[(seed = seed * 48271 % 0x7fffffff) % list.length];
  const model = new Model();
  const arrive = async () => model.open((await tab.texts(".ticket h2"))[0], await tab.run(() => location.search));
  let returnsFromCache = 0;

  await tab.visit("/");
  await arrive();
  for (let step = 0; step < 120; step++) {
    const act = pick(["T", "R", "T", "R", "Undo", "choose", "visit", "reload", "travel", "travel"]);
    if (act === "T" || act === "R") {
      if (model.isFinished()) continue;
      await tab.play(act);
      model.leaveWith(model.moves + act);
    } else if (act === "Undo") {
      if (model.moves === "") continue;
      await tab.click(act);
      model.leaveWith(model.moves.slice(0, -1));
    } else {
      if (act === "choose") await tab.click(pick(model.hasSpecial() ? [...choices, resume] : choices));
      if (act === "visit") await tab.visit(pick(links));
      if (act === "reload") await tab.reload();
      if (act === "travel") {
        const ways = await tab.run(() => [navigation.canGoBack && -1, navigation.canGoForward && 1].filter(Boolean));
        if (ways.length === 0) continue;
        if (model.moves !== "" && model.setup !== "" && pick([false, true])) await tab.click("Look back");
        await tab.travel(pick(ways));
        if (await tab.isFromCache()) returnsFromCache++;
      }

      await arrive();
    }

    const where = `at step ${step}, after ${act}, in ${model.name}`;
    assert.deepEqual(await roundOn(tab), model.round(), `the round is wrong ${where}`);
    assert.equal((await tab.texts("button")).includes(resume), model.hasSpecial(), `the menu is wrong ${where}`);
    const saved = await tab.run(() => JSON.parse(localStorage["dumpling-lines.scores"] ?? "{}").fewest_moves ?? {});
    assert.deepEqual(saved, model.best, `the saved scores are wrong ${where}`);
    const earned = await tab.texts(".board li button:has(.is_earned)");
    assert.equal(earned.length, Object.keys(model.best).length, `the menu's scores are wrong ${where}`);
  }

  assert(returnsFromCache > 0, "Back and Forward never used the cache");
}

await runTests({
  async "Back finds the workshop as it was last left, and a move adds to that"(tab) {
    await tab.visit("/");
    await tab.click("Tie your own");
    await tab.play("TT");
    await tab.visit("/?tangle=TTT");
    await tab.click("Tie your own");
    await tab.play("RTTTRT");
    await tab.back();
    assert(await tab.isFromCache());
    assert.deepEqual(await roundOn(tab), ["3/5", 8, 6]);
    await tab.play("T");
    await tab.reload();
    assert.deepEqual(await roundOn(tab), ["8/5", 9, 7]);
  },

  async "Back and Forward find an order as it was last left, and the scores as they are"(tab) {
    await tab.visit("/");
    await tab.click("Mandu");
    await tab.play("R");
    await tab.visit("/?tangle=TTT");
    await tab.click("Mandu");
    await tab.play("TRT");
    await tab.back();
    assert.deepEqual(await roundOn(tab), ["−1", 4, 4]);
    await tab.click("Undo");
    await tab.forward();
    assert.deepEqual(await roundOn(tab), ["−2", 3, 3]);
    await tab.play("TT");
    assert.deepEqual(await roundOn(tab), ["0", 5, 5]);
    await tab.back();
    assert(await tab.isFromCache());
    assert.deepEqual(await tab.texts(".total"), ["3 of 36 dumplings"]);
    await tab.click("Mandu");
    assert.deepEqual(await roundOn(tab), ["2", 0, 2]);
  },

  async "after a win in a later page, Back opens the first order that's left, as a reload would"(tab) {
    await tab.visit("/");
    await tab.play("R");
    await tab.visit("/?tangle=TTT");
    await tab.click("Shumai");
    await tab.play("RT");
    await tab.back();
    assert.deepEqual(await tab.texts(".ticket h2, .total"), ["Jiaozi", "2 of 36 dumplings"]);
  },

  async "Start over can't be undone over the moves of a later page"(tab) {
    await tab.visit("/");
    await tab.play("RR");
    await tab.click("Start over");
    await tab.visit("/?tangle=TTT");
    await tab.click("Shumai");
    await tab.play("RTT");
    await tab.back();
    await tab.click("Undo");
    assert.deepEqual(await roundOn(tab), ["2", 2, 5]);
  },

  async "Back doesn't lose moves or a score that the browser wouldn't store"(tab) {
    await tab.visit("/");
    await tab.run(() => { Storage.prototype.setItem = () => { throw new DOMException("", "QuotaExceededError"); }; });
    await tab.play("T");
    await tab.click("Mandu");
    await tab.play("RT");
    await tab.visit("/?tangle=TTT");
    await tab.back();
    assert.deepEqual(await tab.texts(".total"), ["3 of 36 dumplings"]);
    await tab.click("Mandu");
    assert.deepEqual(await roundOn(tab), ["1/2", 2, 3]);
  },

  ...Object.fromEntries([1, 2, 3, 4].map((seed) => [
    `however a tab comes back to a round, it's as it was last left (seed ${seed})`,
    (tab) => wander(tab, seed),
  ])),
});
