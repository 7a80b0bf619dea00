#!/usr/bin/env node
// The page has to fit a narrow screen, even when the browser's font size is large.
import assert from "node:assert/strict";
import { runTests } from "./lib/chromium.mjs";

// The text of each match that isn't all within the screen's width.
function offScreen(tab, selector) {
  return tab.run((selector) => [...document.querySelectorAll(selector)].filter((element) => {
    const { left, right } = element.getBoundingClientRect();
    return left < 0 || right > document.documentElement.clientWidth;
  }).map((element) => element.textContent), selector);
}

// Runs in the page. It lists each text, control and picture that's wider than the screen or than a
// box or a button that it's in, each text that's too tall for its button, and whatever could be
// scrolled sideways.
function misfits() {
  const found = [];
  const isBox = (style) =>
    style.overflowX !== "visible" || style.backgroundColor !== "rgba(0, 0, 0, 0)" || style.borderRightWidth !== "0px";
  const check = (name, place, holder) => {
    if (place.width === 0 || holder.closest(".sr-only, .is_looking_back > header")) return;
    if (place.left < -0.5 || place.right > document.documentElement.clientWidth + 0.5) found.push(`${name} is off the screen`);
    for (; holder !== document.body; holder = holder.parentElement) {
      const box = holder.getBoundingClientRect(), style = getComputedStyle(holder);
      const isTooWide = isBox(style) && (place.left < box.left - 0.5 || place.right > box.right + 0.5);
      const isTooTall = holder.matches("button:not(.link)") && (place.top < box.top - 1 || place.bottom > box.bottom + 1);
      if (isTooWide || isTooTall) found.push(`${name} spills out of ${holder.localName}.${holder.className}`);
      if (style.position === "fixed") break;
    }
  };

  for (const element of document.querySelectorAll("html, body *:not(svg *, script)")) {
    const name = `${element.localName}.${element.classList}`;
    const scrolls = element.matches("html") || /auto|scroll/.test(getComputedStyle(element).overflowX);
    if (scrolls && element.scrollWidth > element.clientWidth) found.push(`${name} scrolls sideways`);
    if (element.matches("button, input, svg, dialog")) check(name, element.getBoundingClientRect(), element.parentElement);
    for (const text of [...element.childNodes].filter((node) => node instanceof Text && node.data.trim())) {
      const range = new Range();
      range.selectNode(text);
      check(`"${text.data}"`, range.getBoundingClientRect(), element);
    }
  }

  return [...new Set(found)];
}

// The narrowest screens, and those on each side of a change in the layout.
const screens = [
  [16, 280, 650], [16, 320, 568],
  ...[16, 20, 24].flatMap((fontSize) =>
    [[360, 640], [412, 780], [500, 700], [639, 360], [640, 360], [640, 900], [844, 390], [1100, 800]]
      .map((size) => [fontSize, ...size])),
];

async function expectToFit(tab) {
  const found = [];
  for (const [fontSize, width, height] of screens) {
    await tab.setScreen(fontSize, width, height);
    found.push(...(await tab.run(misfits)).map((misfit) => `${fontSize} px, ${width} by ${height}: ${misfit}`));
  }

  assert(found.length === 0, found.join("\n"));
}

// Opens an order that has these moves kept, written as T and R.
async function openWith(tab, name, start, letters) {
  const moves = [...letters].map((letter) => letter === "T" ? "twist" : "rotate");
  await tab.run((name, text) => {
    localStorage[`dumpling-lines.kept.${name}`] = text;
    localStorage["dumpling-lines.kept.last-open"] = name;
  }, name, JSON.stringify({ start, moves }));
  await tab.reload();
}

async function tie(tab, text) {
  await tab.run(() => document.querySelector("#number").select());
  await tab.send("Input.insertText", { text });
  await tab.click("Tie it");
}

// Between them these show every part of the page, with its longest words and figures.
const scenes = {
  async "each order"(tab) {
    for (const label of await tab.run(() => [...document.querySelectorAll(".board li button")].map((it) => it.ariaLabel))) {
      await tab.click(label);
      await expectToFit(tab);
    }
  },

  async "a special and the notices about links"(tab) {
    await tab.visit("/?tangle=soup");
    await expectToFit(tab);
    await tab.visit("/?tangle=TTTRTTTTRTTR");
    await tab.play("T");
    await tab.click("Copy the link");
    await expectToFit(tab);
  },

  async "a win and a pull"(tab) {
    await openWith(tab, "shumai", "TTRTRT", "R".repeat(1000));
    await tab.play("T");
    await expectToFit(tab);
    await tab.visit("/?tangle=T");
    await tab.play("RT");
    await expectToFit(tab);
    await tab.click("Pull them tight");
    await expectToFit(tab);
  },

  async "the workshop"(tab) {
    await tab.click("Tie your own");
    await tab.play("TRT");
    await expectToFit(tab);
    await tab.click("Hint");
    for (const text of ["22/7", "three", "31", "-10946/6765"]) {
      await tie(tab, text);
      await expectToFit(tab);
    }
  },

  async "a lost round, its hint, its look back and the help"(tab) {
    await openWith(tab, "zongzi", "TTTRTTTTRTTR", "R".repeat(101) + "TRTTT" + "RTTT".repeat(5) + "RTT");
    await tab.click("Hint");
    await expectToFit(tab);
    for (const button of ["Which move is best?", "Look back"]) {
      await tab.click(button);
      await expectToFit(tab);
    }

    await tab.run(() => document.querySelector("#listing li:nth-last-child(2) button").click());
    await expectToFit(tab);
    await tab.click("Help");
    await expectToFit(tab);
  },
};

await runTests({
  ...Object.fromEntries(Object.entries(scenes).map(([title, scene]) => [`every screen fits ${title}`, async (tab) => {
    await tab.send("Emulation.setEmulatedMedia", { features: [{ name: "prefers-reduced-motion", value: "reduce" }] });
    await tab.visit("/");
    await scene(tab);
  }])),

  async "a look back's list follows the step when large text makes its rows uneven"(tab) {
    await tab.visit("/");
    await tab.setScreen(24, 360, 700);

    // The first slip is far enough down that the list has to scroll as it opens.
    await openWith(tab, "zongzi", "TTTRTTTTRTTR", "TRTTTRTTR" + "R".repeat(12));
    await tab.click("Look back");
    for (let step = 9; step <= 21; step++) {
      assert.deepEqual(await tab.run(() => {
        const row = document.querySelector("[aria-current=step]");
        const [place, list] = [row, document.querySelector("#listing")].map((it) => it.getBoundingClientRect());
        return [parseInt(row.textContent), place.top > list.top - 1 && place.bottom < list.bottom + 1];
      }), [step, true]);
      await tab.click("Forward");
    }
  },

  async "Zongzi's figures, the moves and Play on from here fit a phone with large text"(tab) {
    for (const [fontSize, width] of [[24, 390], [24, 360], [16, 280]]) {
      await tab.visit("/");
      await tab.setScreen(fontSize, width, 700);
      assert.equal(await tab.run(() => getComputedStyle(document.documentElement).fontSize), `${fontSize}px`);
      await tab.click("Zongzi");
      assert.deepEqual(await tab.texts(".ticket dd"), ["0", "15", "9"]);
      assert.deepEqual(await offScreen(tab, ".ticket dt, .ticket dd, .move"), []);
      await tab.play("TT");
      await tab.click("Look back");
      assert.deepEqual(await offScreen(tab, ".look-back button"), []);
      await tab.click("Play on from here");
      await tab.click("Start over");
    }
  },
});
