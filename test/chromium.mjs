// Drives the built site in Chromium, for what Stet's page tests can't do to a browser.
import { spawn, spawnSync } from "node:child_process";
import { once } from "node:events";
import { mkdtempSync, readFileSync, rmSync, writeFileSync } from "node:fs";
import { createServer } from "node:http";
import { tmpdir } from "node:os";
import { extname, join } from "node:path";
import { setTimeout as sleep } from "node:timers/promises";

const { CHROME, CHROME_PATH, SITE, SKIP_FILE, STET_NO_BROWSER_SANDBOX } = process.env;

const chromium = [CHROME, CHROME_PATH, "chromium", "chromium-browser", "google-chrome"]
  .find(name => name && spawnSync(name, ["--version"]).status === 0);

if (!chromium) {
  writeFileSync(SKIP_FILE, "Chromium wasn't found");
  process.exit(0);
}

const types = { ".html": "text/html", ".js": "text/javascript", ".svg": "image/svg+xml" };

const server = createServer((request, response) => {
  const path = request.url === "/" ? "/index.html" : new URL(request.url, "http://site").pathname;
  try {
    const body = readFileSync(join(SITE, path));
    response.writeHead(200, { "content-type": types[extname(path)] ?? "text/plain" }).end(body);
  } catch {
    response.writeHead(404).end();
  }
});

await once(server.listen(0, "127.0.0.1").unref(), "listening");
const origin = `http://127.0.0.1:${server.address().port}`;

// Every browser that a script starts has this profile, and so finds what the last one saved.
const profile = mkdtempSync(join(tmpdir(), "doughnuts-"));
let running = null;

process.on("exit", () => {
  if (running) process.kill(-running.pid, "SIGKILL");
  rmSync(profile, { recursive: true, force: true, maxRetries: 10 });
});

// Ends every process of the browser at once, as a crash would.
export async function killBrowser() {
  process.kill(-running.pid, "SIGKILL");
  await once(running, "exit");
  running = null;
  await sleep(500);
}

// Starts the browser, and returns a function that sends a DevTools command to its tab.
async function start() {
  const flags = ["--headless", "--remote-debugging-pipe", `--user-data-dir=${profile}`];
  if (STET_NO_BROWSER_SANDBOX === "1") flags.push("--no-sandbox");
  running = spawn(chromium, flags, { detached: true, stdio: ["ignore", "ignore", "ignore", "pipe", "pipe"] });
  const [commands, replies] = running.stdio.slice(3);
  const waiting = [];
  let unread = "";
  for (const pipe of [commands, replies]) pipe.on("error", () => {});  // A kill breaks them.
  replies.setEncoding("utf8").on("data", chunk => {
    const messages = (unread + chunk).split("\0");
    unread = messages.pop();
    for (const message of messages.map(text => JSON.parse(text))) waiting[message.id]?.(message);
  });

  const send = (method, params, sessionId) => new Promise((resolve, reject) => {
    const id = waiting.push(({ error, result }) => error ? reject(Error(error.message)) : resolve(result)) - 1;
    commands.write(JSON.stringify({ id, method, params, sessionId }) + "\0");
  });

  const { targetId } = await send("Target.createTarget", { url: "about:blank" });
  const { sessionId } = await send("Target.attachToTarget", { targetId, flatten: true });
  return (method, params) => send(method, params, sessionId);
}

// Starts the browser, and opens the page. `prepare` runs there before the page's own script.
export async function openPage(prepare = () => {}) {
  const page = new Page(await start());
  await page.send("Page.enable");
  await page.send("Page.addScriptToEvaluateOnNewDocument", { source: `(${prepare})()` });
  await page.load();
  return page;
}

// The master's recipe for batch 1, which takes $10.00 in 22 sales.
export const richGame = [[1, 4], [4, 5], [5, 5], [3, 6], [1, 5], [4, 4], [1, 4], [6, 6], [5, 6], [3, 6]];

class Page {
  constructor(send) { this.send = send; }

  async load() {
    await this.send("Page.navigate", { url: origin });
    await this.until(() => document.querySelector(".till"));
  }

  // Erases all that's saved, and opens the page on this batch, with these records if any.
  async startAfresh(pick, records = {}) {
    await this.send("Page.navigate", { url: `${origin}/icon.svg` });
    await this.until(() => location.pathname === "/icon.svg");
    await this.send("Storage.clearDataForOrigin", { origin, storageTypes: "all" });
    const saved = { session: JSON.stringify({ pick }), records: JSON.stringify(records) };
    await this.run(saved => { Object.assign(localStorage, saved); }, saved);
    await this.load();
  }

  // Calls a function in the page, and lets the page draw what that changed.
  async run(code, ...args) {
    const { result, exceptionDetails } = await this.send("Runtime.evaluate", {
      expression: `new Promise(drawn => setTimeout(drawn)).then(() => (${code})(...${JSON.stringify(args)}))`,
      awaitPromise: true,
      returnByValue: true,
    });

    if (exceptionDetails) throw Error(exceptionDetails.exception.description);
    return result.value;
  }

  // An error counts as not yet, since the page may still be loading.
  async until(condition, ...args) {
    for (let tries = 0; tries < 300; tries++) {
      if (await this.run(`(...args) => !!(${condition})(...args)`, ...args).catch(() => false)) return;
      await sleep(100);
    }

    throw Error(`the page never met ${condition} ${args}`);
  }

  // Sets the window's size, and the size of text that's chosen in the browser's settings.
  async resize(width, height, textSize) {
    await this.send("Emulation.setDeviceMetricsOverride", { width, height, deviceScaleFactor: 1, mobile: false });
    await this.send("Page.setFontSizes", { fontSizes: { standard: textSize } });
    await this.until(size => getComputedStyle(document.documentElement).fontSize === `${size}px`, textSize);
  }

  // The text of each match that's wholly in the window, and isn't covered or scrolled out of a box.
  inSight(selector) {
    return this.run(selector => {
      for (const animation of document.getAnimations()) {
        if (animation.effect.getTiming().iterations === 1) animation.finish();
      }

      return [...document.querySelectorAll(selector)].filter(element => {
        const { left, right, top, bottom } = element.getBoundingClientRect();
        const corners = [[left + 1, top + 1], [right - 1, bottom - 1]];
        return corners.every(corner => element.contains(document.elementFromPoint(...corner)));
      }).map(element => element.innerText.replace(/\s+/g, " "));
    }, selector);
  }

  click(label) {
    return this.run(label => {
      const buttons = [...document.querySelectorAll("button")];
      buttons.findLast(button => (button.ariaLabel ?? button.textContent) === label).click();
    }, label);
  }

  texts(selector) {
    return this.run(selector => {
      return [...document.querySelectorAll(selector)].map(it => it.innerText.replace(/\s+/g, " "));
    }, selector);
  }

  async choose(batch) {
    await this.click("Menu");
    await this.click(batch);
  }

  // Makes these flips, and sells all after each.
  async cook(flips) {
    for (const ends of flips) {
      for (const end of ends) await this.click(`Doughnut ${end}`);
      await this.run(() => document.querySelector(".tag")?.click());
    }
  }

  async giveUpGold() {
    await this.click("Watch the master");
    await this.click("Watch, and give up gold");
    await this.click("Return to my batch");
  }
}
