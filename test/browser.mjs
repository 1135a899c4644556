// Shared by the scripts here. It opens the built site in Chromium, on the real clock, because a
// page test can't read pixels, computed styles or sounds.
import { spawn } from "node:child_process";
import { once } from "node:events";
import { mkdtemp, readFile, rm } from "node:fs/promises";
import { createServer } from "node:http";
import { tmpdir } from "node:os";
import { extname, join } from "node:path";
import { setTimeout as sleep } from "node:timers/promises";

const patienceMs = 60_000;
const contentTypes = { ".html": "text/html", ".js": "text/javascript", ".svg": "image/svg+xml" };

// A fair trio. The first two start and end on opposite sides, so that a hint of either would show.
export const routes = { tidy: [2, 11, 6, 14], tangled: [1, 10, 6, 13], leaping: [1, 13, 3, 14] };

// A trio of each length.
export const routesOf = {
  4: routes,
  5: { tidy: [0, 4, 13, 11, 14], tangled: [3, 6, 13, 9, 14], leaping: [2, 14, 1, 9, 12] },
  6: { tidy: [3, 10, 7, 14, 13, 12], tangled: [0, 2, 6, 1, 4, 12], leaping: [1, 5, 8, 14, 2, 15] },
  7: { tidy: [2, 6, 3, 7, 10, 12, 14], tangled: [1, 5, 8, 9, 4, 6, 14], leaping: [3, 14, 6, 8, 9, 10, 12] },
  8: {
    tidy: [3, 10, 6, 1, 8, 9, 14, 13],
    tangled: [1, 4, 12, 9, 0, 8, 13, 15],
    leaping: [0, 11, 4, 10, 9, 14, 8, 12],
  },
  9: {
    tidy: [3, 11, 5, 8, 13, 14, 9, 10, 15],
    tangled: [3, 6, 5, 13, 10, 11, 7, 9, 15],
    leaping: [1, 7, 6, 10, 0, 14, 8, 13, 12],
  },
  10: {
    tidy: [0, 5, 3, 10, 4, 8, 13, 11, 14, 15],
    tangled: [0, 4, 9, 6, 11, 3, 10, 2, 7, 15],
    leaping: [0, 12, 11, 5, 10, 9, 1, 3, 15, 14],
  },
};

// A saved outing in which this route is due. She has climbed all the shorter ones this way cleanly,
// and to be going down, she has fallen from a whole round.
function outingAt(kind, direction, length) {
  const round = (way, size, order, answers) => {
    const trio = Object.entries(routesOf[size]).map(([name, ledges]) => [name, { ledges }]);
    return { direction: way, routes: Object.fromEntries(trio), order, answers };
  };

  const isUp = direction === "up";
  const kinds = isUp ? Object.keys(routes) : ["tidy", "tangled"];
  const rounds = isUp ? [] : [round("up", 4, Object.keys(routes), [[0], [0], [0]])];
  for (let size = 4; size < length; size++) {
    const answers = kinds.map((it) => (isUp ? routesOf[size][it] : routesOf[size][it].toReversed()));
    rounds.push(round(direction, size, kinds, answers));
  }

  return { rounds, underway: round(direction, length, [kind, ...kinds.filter((it) => it !== kind)], []) };
}

async function serveSite() {
  const server = createServer(async (request, response) => {
    const { pathname } = new URL(request.url, "http://site");
    const file = join(process.env.SITE, pathname === "/" ? "index.html" : pathname);
    const body = await readFile(file).catch(() => null);
    response.writeHead(body ? 200 : 404, { "content-type": contentTypes[extname(file)] ?? "text/plain" });
    response.end(body);
  });

  await once(server.listen(0, "127.0.0.1"), "listening");
  return server;
}

function startChromium(profile) {
  const flags = [
    "--headless",
    "--remote-debugging-pipe",
    `--user-data-dir=${profile}`,
    "--disable-background-networking",
    "--disable-gpu",
    "--mute-audio",
    // Otherwise a shape's edges can differ by a shade, according to what was repainted last.
    "--disable-partial-raster",
    // A machine with no mouse would turn the hover styles off.
    "--blink-settings=primaryHoverType=2,availableHoverTypes=2,primaryPointerType=4,availablePointerTypes=4",
    ...(process.env.STET_NO_BROWSER_SANDBOX ? ["--no-sandbox"] : []),
  ];

  const program = process.env.CHROME_PATH ?? process.env.CHROME ?? "chromium";
  return spawn(program, flags, { stdio: ["ignore", "ignore", "ignore", "pipe", "pipe"] });
}

// Gives a function that sends a DevTools command, and waits for its result.
function connect(chromium) {
  const waiting = new Map();
  let lastId = 0;
  let unread = "";

  chromium.stdio[4].setEncoding("utf8").on("data", (text) => {
    const messages = (unread + text).split("\0");
    unread = messages.pop();
    for (const message of messages.map((it) => JSON.parse(it))) waiting.get(message.id)?.(message);
  });

  return async (method, params = {}, sessionId) => {
    const id = ++lastId;
    chromium.stdio[3].write(`${JSON.stringify({ id, method, params, sessionId })}\0`);
    const reply = await new Promise((resolve) => {
      waiting.set(id, resolve);
      setTimeout(resolve, patienceMs, { error: { message: "Chromium didn't answer" } }).unref();
    });

    waiting.delete(id);
    if (reply.error) throw new Error(`${method}: ${reply.error.message}`);
    return reply.result;
  };
}

class Page {
  constructor(send) {
    this.send = send;
  }

  // Runs the function in the page. It can't use anything from here but its arguments.
  async run(code, ...args) {
    const expression = `(${code})(...${JSON.stringify(args)})`;
    const reply = await this.send("Runtime.evaluate", { expression, awaitPromise: true, returnByValue: true });
    if (reply.exceptionDetails) throw new Error(reply.exceptionDetails.exception.description);
    return reply.result.value;
  }

  async waitForHeading(start, meanwhile = () => sleep(50)) {
    const deadline = Date.now() + patienceMs;
    const heading = () => this.run(() => document.querySelector(".guide h2")?.textContent ?? "");
    while (!(await heading()).startsWith(start)) {
      if (Date.now() > deadline) throw new Error(`expected "${start}", and found "${await heading()}"`);
      await meanwhile();
    }
  }

  middleOf(selector) {
    return this.run((it) => {
      const box = document.querySelector(it).getBoundingClientRect();
      return { x: box.x + box.width / 2, y: box.y + box.height / 2 };
    }, selector);
  }

  async hover(selector) {
    await this.send("Input.dispatchMouseEvent", { type: "mouseMoved", ...(await this.middleOf(selector)) });
  }

  async click(selector) {
    await this.hover(selector);
    const press = { ...(await this.middleOf(selector)), button: "left", clickCount: 1 };
    await this.send("Input.dispatchMouseEvent", { type: "mousePressed", ...press });
    await this.send("Input.dispatchMouseEvent", { type: "mouseReleased", ...press });
  }

  async touch(selector) {
    const touchPoints = [await this.middleOf(selector)];
    await this.send("Input.dispatchTouchEvent", { type: "touchStart", touchPoints });
    await this.send("Input.dispatchTouchEvent", { type: "touchEnd", touchPoints: [] });
  }

  // `modifiers` adds up the keys that are held: 1 for Alt, 2 for Ctrl, 4 for Meta and 8 for Shift.
  async press(key, modifiers = 0) {
    const text = key === "Enter" ? "\r" : undefined;
    await this.send("Input.dispatchKeyEvent", { type: "keyDown", key, modifiers, text });
    await this.send("Input.dispatchKeyEvent", { type: "keyUp", key, modifiers });
  }

  async waitUntil(condition) {
    const deadline = Date.now() + patienceMs;
    while (!(await this.run(condition))) {
      if (Date.now() > deadline) throw new Error(`gave up waiting for ${condition}`);
      await sleep(20);
    }
  }

  // `fontSize` is the browser's own setting, which is usually 16.
  async resize({ width, height, fontSize = 16 }, isPhone = true) {
    await this.send("Page.setFontSizes", { fontSizes: { standard: fontSize } });
    await this.send("Emulation.setDeviceMetricsOverride", { width, height, deviceScaleFactor: 1, mobile: isPhone });
  }

  async visitAnotherTab() {
    const { targetId } = await this.send("Target.createTarget", { url: "about:blank" });
    await this.waitUntil(() => document.hidden);
    await this.send("Page.bringToFront");
    await this.send("Target.closeTarget", { targetId });
    await this.waitUntil(() => !document.hidden && document.hasFocus());
  }
}

// Calls `use` with a page on whose first screen a route of this kind is due, and gives its result.
export async function withPage({ kind, direction, length = 4, isPhone = false }, use) {
  const server = await serveSite();
  const profile = await mkdtemp(join(tmpdir(), "ibex-"));
  const chromium = startChromium(profile);
  const exited = once(chromium, "exit");

  try {
    const send = connect(chromium);
    const { targetId } = await send("Target.createTarget", { url: "about:blank" });
    const { sessionId } = await send("Target.attachToTarget", { targetId, flatten: true });
    const page = new Page((method, params) => send(method, params, sessionId));

    await page.resize(isPhone ? { width: 390, height: 760 } : { width: 1000, height: 640 }, isPhone);
    if (isPhone) await page.send("Emulation.setTouchEmulationEnabled", { enabled: true });

    const saved = JSON.stringify({ outing: outingAt(kind, direction, length) });
    await page.send("Page.enable");
    await page.send("Page.addScriptToEvaluateOnNewDocument", {
      source: `localStorage.setItem("outing", ${JSON.stringify(saved)})`,
    });

    await page.send("Page.navigate", { url: `http://127.0.0.1:${server.address().port}/` });
    await page.waitForHeading(direction === "up" ? "What makes you fall?" : "Now for the way down");
    return await use(page);
  } finally {
    // Chromium quits when its pipe is closed.
    chromium.stdio[3].end();
    await exited;
    server.close();
    await rm(profile, { recursive: true, force: true, maxRetries: 5 });
  }
}
