// Drives the built page in Chromium, for what a page test can't give it: a browser that holds back
// sound, forced colors, and clicks and taps that the browser itself counts.
import { spawn } from "node:child_process";
import { once } from "node:events";
import { mkdtempSync, rmSync } from "node:fs";
import { readFile } from "node:fs/promises";
import { createServer } from "node:http";
import { tmpdir } from "node:os";
import { extname, join } from "node:path";
import { after } from "node:test";
import { setTimeout as sleep } from "node:timers/promises";

export { sleep };

const types = { ".html": "text/html", ".js": "text/javascript", ".css": "text/css" };

const server = createServer(async (request, response) => {
  const path = request.url === "/" ? "/index.html" : request.url;
  const body = await readFile(join(process.env.SITE, path)).catch(() => null);
  response.writeHead(body ? 200 : 404, { "content-type": types[extname(path)] ?? "" }).end(body);
}).listen(0, "127.0.0.1");
await once(server, "listening");

const profile = mkdtempSync(join(tmpdir(), "cassette-pet-"));
const chromium = spawn(
  process.env.CHROME_PATH ?? process.env.CHROME ?? "chromium",
  ["--headless", "--no-sandbox", "--hide-scrollbars", "--remote-debugging-pipe", `--user-data-dir=${profile}`],
  { stdio: ["ignore", "ignore", "ignore", "pipe", "pipe"], timeout: 300_000 },
);

const waiting = new Map();
let unread = "", lastId = 0;
chromium.stdio[4].setEncoding("utf8").on("data", (text) => {
  const messages = (unread + text).split("\0");
  unread = messages.pop();
  for (const message of messages.map((it) => JSON.parse(it))) waiting.get(message.id)?.(message);
});

async function send(method, params = {}, sessionId) {
  const id = ++lastId;
  chromium.stdio[3].write(JSON.stringify({ id, method, params, sessionId }) + "\0");
  const { result, error } = await new Promise((resolve) => waiting.set(id, resolve));
  if (error) throw new Error(`${method}: ${error.message}`);
  return result;
}

after(async () => {
  server.close();
  send("Browser.close");
  await once(chromium, "exit");
  rmSync(profile, { recursive: true, force: true, maxRetries: 10 });
});

// Opens the page on a new pet, for the length of one test. `prepare` runs before the page does.
export async function openPage(test, { width = 1280, height = 800, touch = false, media = {}, prepare } = {}) {
  const { browserContextId } = await send("Target.createBrowserContext");
  test.after(() => send("Target.disposeBrowserContext", { browserContextId }));
  const { targetId } = await send("Target.createTarget", { url: "about:blank", browserContextId });
  const { sessionId } = await send("Target.attachToTarget", { targetId, flatten: true });
  const page = new Page(sessionId);
  await page.send("Page.enable");
  await page.send("Emulation.setDeviceMetricsOverride", { width, height, deviceScaleFactor: 1, mobile: touch });
  await page.send("Emulation.setTouchEmulationEnabled", { enabled: touch });
  await page.send("Emulation.setEmulatedMedia", {
    features: Object.entries(media).map(([name, value]) => ({ name, value })),
  });
  if (prepare) await page.send("Page.addScriptToEvaluateOnNewDocument", { source: `(${prepare})()` });
  await page.send("Page.navigate", { url: `http://127.0.0.1:${server.address().port}/` });
  await page.until(() => document.querySelector(".offer") !== null);
  return page;
}

class Page {
  constructor(sessionId) {
    this.send = (method, params) => send(method, params, sessionId);
  }

  // Calls a function in the page. That doesn't count as a gesture, so it doesn't allow sound.
  async run(code, ...values) {
    const { result, exceptionDetails } = await this.send("Runtime.evaluate", {
      expression: `(${code})(...${JSON.stringify(values)})`,
      awaitPromise: true,
      returnByValue: true,
    });
    if (exceptionDetails) throw new Error(exceptionDetails.exception.description);
    return result.value;
  }

  async until(condition) {
    for (let tries = 0; !(await this.run(condition)); tries++) {
      if (tries === 600) throw new Error(`this never came true: ${condition}`);
      await sleep(50);
    }
  }

  // Scrolls to the button that has this label, or else to a selector's match, and gives its middle.
  middleOf(target) {
    return this.run(async (target) => {
      const label = (button) => button.ariaLabel ?? button.textContent;
      const element = [...document.querySelectorAll("button")].find((it) => label(it) === target)
        ?? document.querySelector(target);
      element.scrollIntoView({ block: "nearest", behavior: "instant" });
      for (const _ of [1, 2]) await new Promise(requestAnimationFrame);
      const { x, y, width, height } = element.getBoundingClientRect();
      return { x: x + width / 2, y: y + height / 2 };
    }, target);
  }

  touch(type, point, timestamp) {
    return this.send("Input.dispatchTouchEvent", { type, touchPoints: point ? [point] : [], timestamp });
  }

  // A time is in seconds. It's what the browser and the page go by, however slow the machine is.
  async tapAt(point, time = Date.now() / 1000) {
    await this.touch("touchStart", point, time);
    await this.touch("touchEnd", null, time + 0.03);
  }

  async tap(target) {
    await this.tapAt(await this.middleOf(target));
  }

  // It's the system that counts a mouse's clicks, so the test has to.
  async clickAt(point, timestamp = Date.now() / 1000, clickCount = 1) {
    for (const type of ["mousePressed", "mouseReleased"]) {
      await this.send("Input.dispatchMouseEvent", { type, ...point, button: "left", clickCount, timestamp });
    }
  }

  async click(target) {
    await this.clickAt(await this.middleOf(target));
  }
}
