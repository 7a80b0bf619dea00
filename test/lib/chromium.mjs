// Drives the built site in Chromium, for the two things that a page test's tab doesn't have: the
// cache that Back and Forward restore a page from, and a setting for the font size.
import { spawn } from "node:child_process";
import { once } from "node:events";
import { mkdtemp, readFile, rm } from "node:fs/promises";
import { createServer } from "node:http";
import { tmpdir } from "node:os";
import { extname, join } from "node:path";
import { setTimeout as sleep } from "node:timers/promises";

const patienceMs = 60_000;
const contentTypes = {
  ".css": "text/css",
  ".html": "text/html",
  ".js": "text/javascript",
  ".svg": "image/svg+xml",
  ".wasm": "application/wasm",
};

async function serveSite() {
  const server = createServer(async (request, response) => {
    const path = new URL(request.url, "http://localhost").pathname.replace(/\/$/, "/index.html");
    const body = await readFile(join(process.env.SITE, path)).catch(() => null);
    response.writeHead(body ? 200 : 404, { "content-type": contentTypes[extname(path)] ?? "" });
    response.end(body);
  });
  await once(server.listen(0, "127.0.0.1"), "listening");
  return server;
}

// Gives a function that sends a command of the DevTools protocol, and waits for its result.
function connect(browser) {
  const waiting = new Map();
  let lastId = 0, unread = "";
  browser.stdio[4].setEncoding("utf8").on("data", (text) => {
    const messages = (unread + text).split("\0");
    unread = messages.pop();
    for (const message of messages.map((json) => JSON.parse(json))) waiting.get(message.id)?.(message);
  });

  return (method, params = {}, sessionId) => new Promise((resolve, reject) => {
    setTimeout(() => reject(new Error(`${method} got no answer`)), patienceMs).unref();
    waiting.set(++lastId, ({ result, error }) => error ? reject(new Error(error.message)) : resolve(result));
    browser.stdio[3].write(JSON.stringify({ id: lastId, method, params, sessionId }) + "\0");
  });
}

class Tab {
  constructor(send, origin) { Object.assign(this, { send, origin }); }

  // Runs a function in the page.
  async run(action, ...values) {
    const expression = `(${action})(...${JSON.stringify(values)})`;
    const { result, exceptionDetails } =
      await this.send("Runtime.evaluate", { expression, returnByValue: true, awaitPromise: true });
    if (exceptionDetails) throw new Error(exceptionDetails.exception.description);
    return result.value;
  }

  // Sends a command that leaves the page, and waits until the next one shows the game.
  async go(method, params) {
    await this.run(() => { window.shownFrom = null; });
    await this.send(method, params);
    const hasArrived = () => Boolean(window.shownFrom && document.querySelector(".ticket"));
    const deadline = Date.now() + patienceMs;

    // A question fails if it's asked just as the page goes.
    while (!await this.run(hasArrived).catch(() => false)) {
      if (Date.now() > deadline) throw new Error(`no page came after ${method}`);
      await sleep(10);
    }
  }

  visit(address) { return this.go("Page.navigate", { url: this.origin + address }); }
  reload() { return this.go("Page.reload"); }
  back() { return this.travel(-1); }
  forward() { return this.travel(1); }

  async travel(steps) {
    const { currentIndex, entries } = await this.send("Page.getNavigationHistory");
    await this.go("Page.navigateToHistoryEntry", { entryId: entries[currentIndex + steps].id });
  }

  isFromCache() { return this.run(() => window.shownFrom === "cache"); }

  // `fontSize` is the browser's own setting, which is 16 unless a person has changed it.
  async setScreen(fontSize, width, height) {
    await this.send("Page.setFontSizes", { fontSizes: { standard: fontSize } });
    await this.send("Emulation.setDeviceMetricsOverride", { width, height, deviceScaleFactor: 1, mobile: false });
    await this.run(() => new Promise(requestAnimationFrame));
  }

  // Presses the button that has this text, or whose label begins with it.
  click(name) {
    return this.run(async (name) => {
      const button = [...document.querySelectorAll("button:enabled")]
        .find((button) => button.textContent === name || button.ariaLabel?.startsWith(name));
      if (!button) throw new Error(`there's no ${name} to press`);
      button.click();
      await new Promise(requestAnimationFrame);
    }, name);
  }

  // Presses Twist for each T and Rotate for each R.
  async play(moves) {
    for (const letter of moves) await this.click(letter === "T" ? "Twist" : "Rotate");
  }

  texts(selector) {
    return this.run((selector) => [...document.querySelectorAll(selector)].map((it) => it.textContent), selector);
  }
}

// Runs each test in a new tab, with nothing saved, and fails the script if any of them throws.
export async function runTests(tests) {
  const server = await serveSite();
  const profile = await mkdtemp(join(tmpdir(), "dumplings-"));

  // Chromium has no sandbox for root. Anyone else can do without it as they would for a page test.
  const lacksSandbox = process.getuid() === 0 || process.env.STET_NO_BROWSER_SANDBOX === "1";
  const flags = ["--headless", "--remote-debugging-pipe", `--user-data-dir=${profile}`];
  const browser = spawn(
    process.env.CHROME ?? process.env.CHROME_PATH ?? "chromium",
    lacksSandbox ? [...flags, "--no-sandbox"] : flags,
    { stdio: ["ignore", "ignore", "ignore", "pipe", "pipe"] },
  );
  const send = connect(browser);

  for (const [title, test] of Object.entries(tests)) {
    const { browserContextId } = await send("Target.createBrowserContext");
    const { targetId } = await send("Target.createTarget", { url: "about:blank", browserContextId });
    const { sessionId } = await send("Target.attachToTarget", { targetId, flatten: true });
    const tab = new Tab((method, params) => send(method, params, sessionId), `http://127.0.0.1:${server.address().port}`);
    await tab.send("Page.enable");
    await tab.send("Page.addScriptToEvaluateOnNewDocument", {
      source: `addEventListener("pageshow", (event) => { window.shownFrom = event.persisted ? "cache" : "load"; })`,
    });
    await test(tab).catch((error) => {
      console.error(`failed: ${title}\n${error.stack}\n`);
      process.exitCode = 1;
    });
    await send("Target.disposeBrowserContext", { browserContextId });
  }

  await Promise.all([once(browser, "exit"), send("Browser.close")]);
  server.close();
  await rm(profile, { recursive: true, maxRetries: 10 });
}
